// Splits a program into words that remember where they were written.

// A word as it was typed, with its quotes if it has any. `start` is its byte offset in its line.
pub data Word { text: Text, line: Int, start: Size }

pub fn Word.is_quoted(self) -> Bool { @text.starts_with("\"") }

pub spec fn Word.stands_on(self, line: Str) -> Bool {
  @text.size > 0 and line.is_boundary(@start) and appears_at(line, @text, @start)
}

// The word really is at the line and the offset that it gives.
pub spec fn Word.stands_in(self, source: Str) -> Bool {
  1 <= @line <= source.lines().size and @stands_on(source.lines()[@line - 1])
}

// Where the word that begins at `start` ends. A quote that's never closed runs to the line's end.
fn word_end(line: [u8], start: Size) -> Size {
  require start < line.size
  claim start < result <= line.size

  if line[start] == '"' {
    closing = line[start + 1..].find('"') else return line.size
    return start + closing + 2
  }

  length =
    line[start + 1..].find_where(byte => byte is ' ' | '\t' | '#' | '"') else return line.size
  start + 1 + length
}

// A line's words, without their places. Spaces part them, a quoted name is one word, and a #
// outside quotes begins a comment.
pub spec fn spellings(line: [u8]) -> List<List<u8>> {
  decreases line.size

  first = line.first() else return []
  if first == '#' { return [] }
  if first is ' ' | '\t' { return spellings(line[1..]) }
  rest = line[1..]
  more = if first == '"' {
    if rest.find('"') is some(closing) { closing + 1 } else { rest.size }
  } else {
    rest.find_where(byte => byte is ' ' | '\t' | '#' | '"') else rest.size
  }

  [line[..1 + more]] + spellings(line[1 + more..])
}

pub spec fn texts_of(words: [Word]) -> List<List<u8>> { words.map(word => word.text.bytes) }

// The words of one line, up to any comment.
pub fn of_line(line: Str, number: Int) -> List<Word> {
  claim texts_of(result) == spellings(line)
  claim every word in result { word.line == number and word.stands_on(line) }

  // Nothing but spaces and a comment is passed over.
  claim every at in 0..line.size {
    line[at] is ' ' | '\t'
      or line[..at + 1].has('#')
      or any word in result { word.start <= at < word.start + word.text.size }
  }

  var words = List<Word>(), at: Size = 0
  while at < line.size and line[at] != '#' {
    invariant texts_of(words) + spellings(line.bytes[at..]) == spellings(line)

    if line[at] is ' ' | '\t' {
      at += 1
    } else {
      end = word_end(line.bytes, at)
      words.push(Word { text: line[at..end], line: number, start: at })
      at = end
    }
  }

  words
}

fn texts(line: Str) -> List<Text> { of_line(line, 1).map(word => word.text) }

expect texts("\tvia \"Upper # Föhn\"  turns 5# why") == ["via", "\"Upper # Föhn\"", "turns", "5"]
expect texts("via\"open end") == ["via", "\"open end"]
expect texts("  # only a comment").is_empty()

test "each word is found where it says it is" (line: Text) {
  for word in of_line(line, 1) { expect line[word.start..].starts_with(word.text) }
}
