// Splits a program into words that remember where they were written.

// A word as it was typed, with its quotes if it has any. `start` is its byte offset in its line.
pub data Word { text: Text, line: Int, start: Size }

pub fn Word.is_quoted(self) -> Bool { @text.starts_with("\"") }

pub fn Word.is_before(self, other: Word) -> Bool { (@line, @start) < (other.line, other.start) }

pub spec fn Word.stands_on(self, line: Str) -> Bool {
  @text.size > 0 and line.is_boundary(@start) and appears_at(line, @text, @start)
}

// The word really is at the line and the offset that it gives.
pub spec fn Word.stands_in(self, source: Str) -> Bool {
  1 <= @line <= source.lines().size and @stands_on(source.lines()[@line - 1])
}

// The tab, and Unicode's category Zs.
const spaces: List<Text> = [
  "\t",
  " ",
  "\u{a0}",
  "\u{1680}",
  "\u{2000}",
  "\u{2001}",
  "\u{2002}",
  "\u{2003}",
  "\u{2004}",
  "\u{2005}",
  "\u{2006}",
  "\u{2007}",
  "\u{2008}",
  "\u{2009}",
  "\u{200a}",
  "\u{202f}",
  "\u{205f}",
  "\u{3000}",
]

spec fn leading_space(text: [u8]) -> Int {
  spaces.first_where(space => text.starts_with(space))?.size else 0
}

// How many bytes the space at the start of `text` takes, or 0 if there's none.
fn space_size(text: [u8]) -> Size {
  claim result == leading_space(text)
  claim if result > 0 {
    result == utf8_width(text[0]) and not is_continuation_byte(text, 0)
  }

  match text {
    [' ' | '\t', ..] => 1
    [0xc2, 0xa0, ..] => 2
    [0xe1, 0x9a, 0x80, ..] | [0xe3, 0x80, 0x80, ..] => 3
    [0xe2, 0x80, 0x80..=0x8a | 0xaf, ..] | [0xe2, 0x81, 0x9f, ..] => 3
    else => 0
  }
}

// Where the word that begins at `start` ends. A quote that's never closed runs to the line's end.
fn word_end(line: Str, start: Size) -> Size {
  require start < line.size
  claim start < result <= line.size and line.is_boundary(result)
  claim result == start + word_size(line.bytes[start..])

  if line[start] == '"' {
    closing = line.bytes[start + 1..].find('"') else return line.size
    return start + closing + 2
  }

  for at in start + 1..line.size {
    invariant start + 1 + unquoted_size(line.bytes[start + 1..])
      == at + unquoted_size(line.bytes[at..])

    if line[at] is '#' | '"' or space_size(line.bytes[at..]) > 0 { return at }
  }

  line.size
}

// How many bytes come before the first space, comment or quote.
spec fn unquoted_size(text: [u8]) -> Int {
  decreases text.size
  claim 0 <= result <= text.size

  first = text.first() else return 0
  if first is '#' | '"' or leading_space(text) > 0 { 0 } else { 1 + unquoted_size(text[1..]) }
}

spec fn word_size(text: [u8]) -> Int {
  require text.size > 0
  claim 0 < result <= text.size

  if text[0] != '"' { return 1 + unquoted_size(text[1..]) }
  if text[1..].find('"') is some(closing) { closing + 2 } else { text.size }
}

// A line's words, without their places. Spaces part them, a quoted name is one word, and a #
// outside quotes begins a comment.
pub spec fn spellings(line: [u8]) -> List<List<u8>> {
  decreases line.size

  first = line.first() else return []
  if first == '#' { return [] }
  if leading_space(line) > 0 { return spellings(line[leading_space(line)..]) }
  [line[..word_size(line)]] + spellings(line[word_size(line)..])
}

pub spec fn texts_of(words: [Word]) -> List<List<u8>> { words.map(word => word.text.bytes) }

// The words of one line, up to any comment.
pub fn of_line(line: Str, number: Int) -> List<Word> {
  claim texts_of(result) == spellings(line)
  claim every word in result { word.line == number and word.stands_on(line) }

  // Nothing but spaces and a comment is passed over.
  claim every at in 0..line.size {
    (any start in 0..=at { at < start + leading_space(line.bytes[start..]) })
      or line[..at + 1].has('#')
      or any word in result { word.start <= at < word.start + word.text.size }
  }

  var words = List<Word>(), at: Size = 0
  while at < line.size and line[at] != '#' {
    invariant texts_of(words) + spellings(line.bytes[at..]) == spellings(line)
    invariant line.is_boundary(at)

    gap = space_size(line.bytes[at..])
    if gap > 0 {
      proof utf8_match(line.bytes, line.bytes[at..][..gap], at)
      at += gap
    } else {
      end = word_end(line, at)
      words.push(Word { text: line[at..end], line: number, start: at })
      at = end
    }
  }

  words
}

fn texts(line: Str) -> List<Text> { of_line(line, 1).map(word => word.text) }

expect texts("\tvia \"Upper # Föhn\"  turns 5# why") == ["via", "\"Upper # Föhn\"", "turns", "5"]
expect texts("via\"open end") == ["via", "\"open end"]
expect texts("  # only a comment").is_empty()

test "each word is found where it says it is" (line: Text) {
  for word in of_line(line, 1) { expect line[word.start..].starts_with(word.text) }
}
