// Reads a program, or finds its first mistake and the word that's to blame.
part grammar, lenders

import ./journey { Act, Carriage, Country, Departure, Journey, Stock, longest_train }
import ./travel
import ./words { Word, spellings, texts_of }

pub data Mistake { word: Word, problem: Problem }

pub type Problem =
  | unknown_line(keywords: List<Text>)
  | unknown_setting(Slot)
  | after_title
  | said_twice
  | missing_number
  | not_a_number
  | out_of_range(setting: Text, low: F64, high: F64)
  | missing_name
  | unclosed_name
  | smudged_name
  | missing_lender
  | unknown_lender
  | like_itself
  | lender_behind
  | no_train
  | engine_not_first
  | second_engine
  | too_long
  | no_route
  | never_reached(country_count: Size)
  | overgrown

// A place on a line where a setting was expected.
pub data Slot {
  keyword: Text,         // The line's first word.
  settings: List<Text>,  // Those that the line may have.
  could_be_name: Bool,   // A name whose quotes were left off could stand here.
  is_before_name: Bool,  // The next word is in quotes.
}

// The word that's blamed is in the program, unless the program has no words at all.
pub spec fn Mistake.points_into(self, source: Str) -> Bool {
  @word.stands_in(source) or (@word == no_word and @problem == :no_train and has_no_words(source))
}

const no_word = Word { text: "", line: 1, start: 0 }

spec fn has_no_words(source: Str) -> Bool {
  every line in source.lines() { spellings(line).is_empty() }
}

fn mistake(word: Word, problem: Problem) -> Mistake { Mistake { word, problem } }

// What a setting is followed by.
type Operand = number(low: F64, high: F64) | name | nothing

// The words that may follow the start of a line.
table Setting | operand: Operand {
  long        | :number(0, 1_000_000)
  bend        | :number(-360, 360)
  size        | :number(0, 1_000_000)
  ink         | :number(0, 100)
  like        | :name
  mirrors     | :nothing
  shrinks     | :number(0, 100)
  grows       | :number(0, 1_000_000)
  turns       | :number(-360, 360)
  rattles     | :number(0, 100)
  x           | :number(-1_000_000, 1_000_000)
  y           | :number(-1_000_000, 1_000_000)
  facing      | :number(-360, 360)
  scale       | :number(0, 1_000_000)
}

// The engine's stroke is always straight, and in full ink.
const engine_settings: List<Setting> = [:long, :size]
const carriage_settings: List<Setting> = [:long, :bend, :size, :ink, :like]
const customs: List<Setting> = [:mirrors, :shrinks, :grows, :turns, :rattles]
const departure_settings: List<Setting> = [:x, :y, :facing, :scale]

// Drawing squares its distances, which would overflow not far past this much growth.
const greatest_zoom = 1e100

// A setting that a line has. `number` is none if the setting doesn't take one.
data Given { setting: Setting, word: Word, number: F64? = none, lender: Lender? = none }

fn word_for(given: [Given], setting: Setting) -> Word? {
  given.first_where(each => each.setting == setting)?.word
}

fn is_given(given: [Given], setting: Setting) -> Bool { given.any(each => each.setting == setting) }

fn number_for(given: [Given], setting: Setting) -> F64? {
  given.first_where(each => each.setting == setting)?.number
}

fn lender_of(given: [Given]) -> Lender? { given.first_where(each => each.setting == :like)?.lender }

fn read_number(word: Word, setting: Setting, low: F64, high: F64) -> F64 {
  value = word.text.to_float() else fail mistake(word, :not_a_number)
  if value.is_nan() { fail mistake(word, :not_a_number) }
  if not (low <= value <= high) { fail mistake(word, :out_of_range(setting.name, low, high)) }
  value
}

// With `could_start_with_name`, the first word stands where a name's quotes may have been left off.
fn read_settings(
  head: Word,
  words: [Word],
  allowed: [Setting],
  could_start_with_name: Bool,
) -> List<Given> {
  claim if fails Mistake(found) { words.has(found.word) and found.problem != :too_long }
  claim if succeeds {
    every each in result {
      words.has(each.word) and if each.lender is some(lender) { words.has(lender.word) }
    }
  }

  claim if succeeds {
    every setting: Setting { is_read(result, texts_of(words), setting) }
  }

  var given = List<Given>(), at: Size = 0
  while at < words.size {
    invariant at <= words.size
    invariant every setting: Setting { is_read(given, texts_of(words)[..at], setting) }

    word = words[at]
    setting = allowed.first_where(each => each.name == word.text) else {
      slot = Slot {
        keyword: head.text,
        settings: allowed.map(each => "{each.name}"),
        could_be_name: could_start_with_name and at == 0,
        is_before_name: words.get(at + 1) is some(next) and next.is_quoted(),
      }

      fail mistake(word, :unknown_setting(slot))
    }

    if is_given(given, setting) { fail mistake(word, :said_twice) }
    match setting.operand {
      :nothing => {
        given.push(Given { setting, word })
        at += 1
      }
      :name => {
        given.push(Given { setting, word, lender: read_lender(word, words[at + 1..]) })
        at += 2
      }
      :number(low, high) => {
        number = words.get(at + 1) else fail mistake(word, :missing_number)

        // On a line that can't have it, `like` is a word like any other.
        if Setting.from_name(number.text) is some(next) and (next != :like or allowed.has(next)) {
          fail mistake(word, :missing_number)
        }

        given.push(Given { setting, word, number: read_number(number, setting, low, high) })
        at += 2
      }
    }
  }

  given
}

// U+FFFD stands where the file wasn't UTF-8.
pub fn is_smudge(character: Char) -> Bool {
  character.is_unsafe_to_print() or character is '\t' | '\u{fffd}'
}

fn read_name(word: Word) -> Text {
  claim if succeeds { result.bytes == name_in(word.text) }

  name = if word.is_quoted() {
    word.text.trim_prefix("\"").strip_suffix("\"") else fail mistake(word, :unclosed_name)
  } else {
    word.text[..]
  }

  if name.is_blank() { fail mistake(word, :missing_name) }
  if name.char_list().any(is_smudge) { fail mistake(word, :smudged_name) }
  name.trim()
}

// A country, with the words that a later note about it would point to.
data Stop { country: Country, name: Word, growth: Word? }

spec fn Stop.stands_in(self, source: Str) -> Bool {
  @name.stands_in(source) and if @growth is some(word) { word.stands_in(source) }
}

fn read_stop(via: Word, words: [Word]) -> Stop {
  claim if succeeds { describes_country(texts_of(words), result.country) }
  claim if fails Mistake(found) { found.word == via or words.has(found.word) }
  claim if succeeds {
    words.has(result.name) and if result.growth is some(word) { words.has(word) }
  }

  name_word = words.first() else fail mistake(via, :missing_name)
  if customs.any(custom => custom.name == name_word.text) { fail mistake(via, :missing_name) }
  name = read_name(name_word)
  given = read_settings(via, words[1..], customs, not name_word.is_quoted())
  shrinking = 1 - (number_for(given, :shrinks) else 0) / 100
  growing = 1 + (number_for(given, :grows) else 0) / 100
  country = Country {
    name,
    mirrors: is_given(given, :mirrors),
    zoom: shrinking * growing,
    turn: number_for(given, :turns) else 0,
    rattle: (number_for(given, :rattles) else 0) / 100,
  }

  Stop { country, name: name_word, growth: word_for(given, :grows) }
}

// Only a carriage that's `ahead` may lend, or changing it would alter what was drawn before it. If
// the line needs a setting from any other, the name after `like` is returned too, to be blamed.
fn read_carriage(stock: Stock, head: Word, words: [Word], ahead: [Carriage]) -> (Carriage, Word?) {
  claim if succeeds {
    result.0.act.stock == stock and match result.1 {
      some(unmet) => words.has(unmet)
      none => describes_carriage(texts_of(words), ahead, result.0)
    }
  }

  is_named = words.first() is some(first) and first.is_quoted()
  name: Text? = if is_named { read_name(words[0]) } else { none }
  allowed = if stock == :engine { engine_settings[..] } else { carriage_settings[..] }
  given = read_settings(head, if is_named { words[1..] } else { words }, allowed, not is_named)

  // Each value is the number that follows its setting's name.
  spec settings = if is_named { texts_of(words)[1..] } else { texts_of(words) }
  prove every setting: Setting { is_read(given, settings, setting) }
  prove identical(number_for(given, :long), number_after(settings, "long"))
  prove identical(number_for(given, :bend), number_after(settings, "bend"))
  prove identical(number_for(given, :size), number_after(settings, "size"))
  prove identical(number_for(given, :ink), number_after(settings, "ink"))

  lender = lender_of(given)
  lent = if lender is some(named) {
    ahead.first_where(each => each.name == named.name)?.act
  } else {
    none
  }

  usual = lent else Act.standard(stock)
  act = Act {
    stock,
    long: number_for(given, :long) else usual.long,
    bend: number_for(given, :bend) else usual.bend,
    size: number_for(given, :size) else usual.size,
    ink: number_for(given, :ink) else usual.ink,
  }

  borrows = [Setting.long, :bend, :size, :ink].any(setting => not is_given(given, setting))
  unmet = if borrows and lent is none { lender?.word } else { none }
  (Carriage { act, name, line: head.line }, unmet)
}

fn read_departure(head: Word, words: [Word]) -> Departure {
  claim if succeeds { describes_departure(texts_of(words), result) }

  given = read_settings(head, words, departure_settings, could_start_with_name: false)
  usual = Departure {}
  Departure {
    x: number_for(given, :x) else usual.x,
    y: number_for(given, :y) else usual.y,
    facing: number_for(given, :facing) else usual.facing,
    scale: number_for(given, :scale) else usual.scale,
  }
}

fn read_title(head: Word, words: [Word]) -> Text {
  title = read_name(words.first() else fail mistake(head, :missing_name))
  if words.get(1) is some(extra) { fail mistake(extra, :after_title) }
  title
}

// What has been read so far.
data Draft {
  title: Text? = none,
  departure: Departure? = none,
  train: List<Carriage> = [],
  last_carriage: Word? = none,
  unmet_lender: Word? = none,  // The first that was needed, and wasn't ahead of its borrower.
  stops: List<Stop> = [],
}

// Every word that's been kept for a later note is in the program.
spec fn Draft.quotes(self, source: Str) -> Bool {
  (if @last_carriage is some(word) { word.stands_in(source) })
    and (if @unmet_lender is some(word) { word.stands_in(source) })
    and every stop in @stops { stop.stands_in(source) }
}

fn Draft.add_line(edit self, head: Word, rest: [Word]) {
  claim if fails Mistake(found) { found.word == head or rest.has(found.word) }
  claim if fails Mistake(found) {
    if found.problem == :too_long {
      found.word == head and Stock.from_name(head.text) is not none and old @train.size == 1000
    }
  }

  claim if succeeds { @adds_to(old self, head.text, texts_of(rest)) }
  claim if succeeds and old @train.is_empty() { head.text is "train" | "from" | "via" | "engine" }
  claim if succeeds {
    @train.map(carriage => carriage.line)
      == (old @train).map(carriage => carriage.line)
        + if Stock.from_name(head.text) is none { [] } else { [head.line] }
  }

  if Stock.from_name(head.text) is some(stock) {
    if @train.size == longest_train { fail mistake(head, :too_long) }
    if @train.is_empty() and stock != :engine { fail mistake(head, :engine_not_first) }
    if not @train.is_empty() and stock == :engine { fail mistake(head, :second_engine) }
    (carriage, unmet) = read_carriage(stock, head, rest, @train)
    @train.push(carriage)
    if @unmet_lender is none { @unmet_lender = unmet }
    @last_carriage = head
  } else if head.text == "via" {
    @stops.push(read_stop(head, rest))
  } else if head.text == "train" {
    if @title is not none { fail mistake(head, :said_twice) }
    @title = read_title(head, rest)
  } else if head.text == "from" {
    if @departure is not none { fail mistake(head, :said_twice) }
    @departure = read_departure(head, rest)
  } else {
    keywords = Stock.all.map(stock => "{stock.name}") + ["via", "train", "from"]
    fail mistake(head, :unknown_line(keywords))
  }
}

fn check_route(stops: [Stop], legs: Size) {
  require stops.size > 0
  claim if fails Mistake(found) {
    found.problem != :too_long
      and any stop in stops { found.word == stop.name or stop.growth == found.word }
  }

  if stops.get(legs) is some(stop) { fail mistake(stop.name, :never_reached(legs)) }

  // Growth counts from the smallest that the train has been. A size that's almost 0 loses its
  // digits, so it must never grow back far enough to be seen.
  var growth = 1.0
  for leg in 0..legs {
    stop = stops[leg % stops.size]
    growth = max(growth * stop.country.zoom, 1)
    if growth > greatest_zoom and stop.growth is some(word) { fail mistake(word, :overgrown) }
  }
}

// A route's mistakes only show against the whole of it and the whole train. So this reads on past
// the vehicle that's one too many, keeping no carriages, in case one is on a line above it.
fn check_route_above(source: Str, surplus: Word) {
  claim if fails Mistake(found) { found.word.stands_in(source) and found.problem != :too_long }

  var stops = List<Stop>(), legs: Size = 0
  for index, line in source.lines() {
    invariant legs <= index and every stop in stops { stop.stands_in(source) }

    on_line = words.of_line(line, index + 1)
    head = on_line.first() else continue
    if Stock.from_name(head.text) is not none { legs += 1 }
    if head.text == "via" {
      stops.push(read_stop(head, on_line[1..]) catch _ { return })
    }
  }

  if stops.is_empty() { return }
  check_route(stops, legs) catch found {
    if found.word.line < surplus.line { fail found }
  }
}

pub fn parse(source: Str) -> Journey {
  claim terminates
  claim if fails Mistake(found) { found.points_into(source) }
  claim if succeeds { describes(source.lines(), result) }

  claim if succeeds { is_numbered(source.lines(), result.train) }
  claim if succeeds {
    not has_no_words(source)
      and every at in 0..source.lines().size { opens_well(source.lines(), at) }
  }

  // A train is refused for its length at its 1,001st vehicle, and nowhere else.
  claim if carriage_lines(source.lines()).size > 1000 { fails }
  claim if fails Mistake(found) {
    if found.problem == :too_long {
      is_carriage_line(source.lines()[found.word.line - 1])
        and carriage_lines(source.lines()[..found.word.line - 1]).size == 1000
    }
  }

  var draft = Draft {}, first_word: Word? = none
  for index, line in source.lines() {
    invariant draft.is_read_from(source.lines()[..index])
    invariant is_numbered(source.lines()[..index], draft.train)
    invariant draft.quotes(source)
    invariant every at in 0..index { opens_well(source.lines(), at) }
    invariant draft.train.is_empty()
      or any above in source.lines()[..index] { not spellings(above).is_empty() }
    invariant match first_word {
      some(word) => word.stands_in(source)
      none => every blank in source.lines()[..index] { spellings(blank).is_empty() }
    }

    on_line = words.of_line(line, index + 1)
    head = on_line.first() else continue
    if first_word is none { first_word = head }
    draft.add_line(head, on_line[1..]) catch found {
      check_lenders(source, found.word)
      if found.problem == :too_long {
        prove is_carriage_line(line) and carriage_lines(source.lines()[..index]).size == 1000
        check_route_above(source, head)
      }

      fail found
    }

    prove texts_of(on_line[1..]) == spellings(line)[1..]
  }

  check_lenders(source, none)
  last_carriage = draft.last_carriage else fail mistake(first_word else no_word, :no_train)
  if draft.stops.is_empty() { fail mistake(last_carriage, :no_route) }
  check_route(draft.stops, draft.train.size)
  if draft.unmet_lender is some(word) { fail mistake(word, :lender_behind) }
  Journey {
    title: draft.title else "The Night Train",
    departure: draft.departure else Departure {},
    train: draft.train,
    route: draft.stops.map(stop => stop.country),
  }
}
