// Reads `like`, and finds those of its mistakes that only show against the whole train.
part of parser

// The name that follows `like`, and the word that it's written as.
data Lender { name: Text, word: Word }

fn read_lender(like: Word, rest: [Word]) -> Lender {
  word = rest.first() else fail mistake(like, :missing_lender)
  if not word.is_quoted() { fail mistake(like, :missing_lender) }
  Lender { name: read_name(word), word }
}

// These two make out what they can of a carriage's line, which may have mistakes of its own.
fn name_among(words: [Word]) -> Text? {
  word = try words.first()
  if not word.is_quoted() { return none }
  read_name(word) catch _ { return none }
}

fn lender_among(words: [Word]) -> Lender? {
  at = try words.find_where(word => word.text == "like")
  read_lender(words[at], words[at + 1..]) catch _ { return none }
}

// `links` has the place of each carriage's lender. A circle that's longer than any train is left to
// the note on the train's length.
fn is_like_itself(links: [Size?], start: Size) -> Bool {
  proved require start < links.size
  proved require every link in links {
    if link is some(next) { next < links.size }
  }

  var place = start
  for _ in 0..longest_train {
    place = links[place] else return false
    if place == start { return true }
  }

  false
}

// Fails at the first name after `like` that no carriage has, or that leads back to its own line.
// If another word has been `blamed`, only the names before that count.
fn check_lenders(source: Str, blamed: Word?) {
  claim if fails Mistake(found) { found.word.stands_in(source) and found.problem != :too_long }

  if not source.contains("like") { return }
  var places = Map<Text, Size>(), lenders = List<Lender?>()
  for index, line in source.lines() {
    invariant every _, place in places { place < lenders.size }
    invariant every each in lenders {
      if each is some(lender) { lender.word.stands_in(source) }
    }

    on_line = words.of_line(line, index + 1)
    head = on_line.first() else continue
    if Stock.from_name(head.text) is none { continue }
    if name_among(on_line[1..]) is some(name) and not places.has(name) {
      places[name] = lenders.size
    }

    lenders.push(lender_among(on_line[1..]))
  }

  links: List<Size?> = lenders.map(lender => places.get(try lender?.name))
  for place, lender in lenders {
    word = lender?.word else continue
    if blamed is some(other) and (other.line, other.start) <= (word.line, word.start) { return }
    if links[place] is none { fail mistake(word, :unknown_lender) }
    if is_like_itself(links, place) { fail mistake(word, :like_itself) }
  }
}
