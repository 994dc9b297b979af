// Reads a program, or finds its first mistake and the word that's to blame.
part grammar, lenders, lines

import ./journey { Act, Carriage, Country, Departure, Journey, Stock, longest_train }
import ./travel
import ./words { Word, spellings, texts_of }

pub data Mistake { word: Word, problem: Problem }

pub type Problem =
  | unknown_line(keywords: List<Text>)
  | unknown_setting(Slot)
  | after_title
  | said_twice
  | missing_number
  | not_a_number
  | out_of_range(setting: Text, low: F64, high: F64)
  | missing_name
  | unclosed_name
  | smudged_name
  | missing_lender
  | unknown_lender
  | like_itself
  | lender_behind
  | no_train
  | engine_not_first
  | second_engine
  | too_long
  | no_route
  | never_reached(country_count: Size)
  | overgrown

// A place on a line where a setting was expected.
pub data Slot {
  keyword: Text,         // The line's first word.
  settings: List<Text>,  // Those that the line may have.
  could_be_name: Bool,   // A name whose quotes were left off could stand here.
  is_before_name: Bool,  // The next word is in quotes.
}

// The word that's blamed is in the program, unless the program has no words at all.
pub spec fn Mistake.points_into(self, source: Str) -> Bool {
  @word.stands_in(source) or (@word == no_word and @problem == :no_train and has_no_words(source))
}

const no_word = Word { text: "", line: 1, start: 0 }

spec fn has_no_words(source: Str) -> Bool {
  every line in source.lines() { spellings(line).is_empty() }
}

fn mistake(word: Word, problem: Problem) -> Mistake { Mistake { word, problem } }

// What has been read so far.
data Draft {
  title: Text? = none,
  departure: Departure? = none,
  train: List<Carriage> = [],
  last_carriage: Word? = none,
  unmet_lender: Word? = none,  // The first that was needed, and wasn't ahead of its borrower.
  stops: List<Stop> = [],
}

// Every word that's been kept for a later note is in the program.
spec fn Draft.quotes(self, source: Str) -> Bool {
  (if @last_carriage is some(word) { word.stands_in(source) })
    and (if @unmet_lender is some(word) { word.stands_in(source) })
    and every stop in @stops { stop.stands_in(source) }
}

fn Draft.add_line(edit self, head: Word, rest: [Word]) {
  claim if fails Mistake(found) { found.word == head or rest.has(found.word) }
  claim if fails Mistake(found) {
    if found.problem == :too_long {
      found.word == head and Stock.from_name(head.text) is not none and old @train.size == 1000
    }
  }

  claim if succeeds { @adds_to(old self, head.text, texts_of(rest)) }
  claim if succeeds and old @train.is_empty() { head.text is "train" | "from" | "via" | "engine" }
  claim if succeeds {
    @train.map(carriage => carriage.line)
      == (old @train).map(carriage => carriage.line)
        + if Stock.from_name(head.text) is none { [] } else { [head.line] }
  }

  if Stock.from_name(head.text) is some(stock) {
    if @train.size == longest_train { fail mistake(head, :too_long) }
    if @train.is_empty() and stock != :engine { fail mistake(head, :engine_not_first) }
    if not @train.is_empty() and stock == :engine { fail mistake(head, :second_engine) }
    (carriage, unmet) = read_carriage(stock, head, rest, @train)
    @train.push(carriage)
    if @unmet_lender is none { @unmet_lender = unmet }
    @last_carriage = head
  } else if head.text == "via" {
    @stops.push(read_stop(head, rest))
  } else if head.text == "train" {
    if @title is not none { fail mistake(head, :said_twice) }
    @title = read_title(head, rest)
  } else if head.text == "from" {
    if @departure is not none { fail mistake(head, :said_twice) }
    @departure = read_departure(head, rest)
  } else {
    keywords = Stock.all.map(stock => "{stock.name}") + ["via", "train", "from"]
    fail mistake(head, :unknown_line(keywords))
  }
}

// Drawing squares its distances, which would overflow not far past this much growth.
const greatest_zoom = 1e100

fn check_route(stops: [Stop], legs: Size) {
  require stops.size > 0
  claim if fails Mistake(found) {
    found.problem != :too_long
      and any stop in stops { found.word == stop.name or stop.growth == found.word }
  }

  if stops.get(legs) is some(stop) { fail mistake(stop.name, :never_reached(legs)) }

  // Growth counts from the smallest that the train has been. A size that's almost 0 loses its
  // digits, so it must never grow back far enough to be seen.
  var growth = 1.0
  for leg in 0..legs {
    stop = stops[leg % stops.size]
    growth = max(growth * stop.country.zoom, 1)
    if growth > greatest_zoom and stop.growth is some(word) { fail mistake(word, :overgrown) }
  }
}

// A route's mistakes only show against the whole of it and the whole train. So this reads on past
// the vehicle that's one too many, keeping no carriages, in case one is on a line above it.
fn check_route_above(source: Str, surplus: Word) {
  claim if fails Mistake(found) { found.word.stands_in(source) and found.problem != :too_long }

  var stops = List<Stop>(), legs: Size = 0
  for index, line in source.lines() {
    invariant legs <= index and every stop in stops { stop.stands_in(source) }

    on_line = words.of_line(line, index + 1)
    head = on_line.first() else continue
    if Stock.from_name(head.text) is not none { legs += 1 }
    if head.text == "via" {
      stops.push(read_stop(head, on_line[1..]) catch _ { return })
    }
  }

  if stops.is_empty() { return }
  check_route(stops, legs) catch found {
    if found.word.line < surplus.line { fail found }
  }
}

pub fn parse(source: Str) -> Journey {
  claim terminates
  claim if fails Mistake(found) { found.points_into(source) }
  claim if succeeds { describes(source.lines(), result) }

  claim if succeeds { is_numbered(source.lines(), result.train) }
  claim if succeeds {
    not has_no_words(source)
      and every at in 0..source.lines().size { opens_well(source.lines(), at) }
  }

  // A train is refused for its length at its 1,001st vehicle, and nowhere else.
  claim if carriage_lines(source.lines()).size > 1000 { fails }
  claim if fails Mistake(found) {
    if found.problem == :too_long {
      is_carriage_line(source.lines()[found.word.line - 1])
        and carriage_lines(source.lines()[..found.word.line - 1]).size == 1000
    }
  }

  var draft = Draft {}, first_word: Word? = none
  for index, line in source.lines() {
    invariant draft.is_read_from(source.lines()[..index])
    invariant is_numbered(source.lines()[..index], draft.train)
    invariant draft.quotes(source)
    invariant every at in 0..index { opens_well(source.lines(), at) }
    invariant draft.train.is_empty()
      or any above in source.lines()[..index] { not spellings(above).is_empty() }
    invariant match first_word {
      some(word) => word.stands_in(source)
      none => every blank in source.lines()[..index] { spellings(blank).is_empty() }
    }

    on_line = words.of_line(line, index + 1)
    head = on_line.first() else continue
    if first_word is none { first_word = head }
    draft.add_line(head, on_line[1..]) catch found {
      check_lenders(source, found.word)
      if found.problem == :too_long {
        prove is_carriage_line(line) and carriage_lines(source.lines()[..index]).size == 1000
        check_route_above(source, head)
      }

      fail found
    }

    prove texts_of(on_line[1..]) == spellings(line)[1..]
  }

  check_lenders(source, none)
  last_carriage = draft.last_carriage else fail mistake(first_word else no_word, :no_train)
  if draft.stops.is_empty() { fail mistake(last_carriage, :no_route) }
  check_route(draft.stops, draft.train.size)
  if draft.unmet_lender is some(word) { fail mistake(word, :lender_behind) }
  Journey {
    title: draft.title else "The Night Train",
    departure: draft.departure else Departure {},
    train: draft.train,
    route: draft.stops.map(stop => stop.country),
  }
}
