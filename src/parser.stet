// Reads a program, or finds its first mistake and the word that's to blame. `parse` has the order
// in which mistakes are looked for.
part grammar, lenders, lines

import ./journey { Act, Carriage, Country, Departure, Journey, Stock, longest_train }
import ./travel
import ./words { Word, spellings, texts_of }

pub data Mistake { word: Word, problem: Problem }

pub type Problem =
  | unknown_line(keywords: List<Text>)
  | unknown_setting(Slot)
  | after_title
  | said_twice
  | missing_number
  | not_a_number
  | out_of_range(setting: Text, low: F64, high: F64)
  | missing_name
  | unclosed_name
  | smudged_name
  | missing_lender
  | unknown_lender
  | like_itself
  | lender_behind
  | no_train
  | engine_not_first
  | second_engine
  | too_long
  | no_route
  | never_reached(country_count: Size)
  | overgrown

// A place on a line where a setting was expected.
pub data Slot {
  keyword: Text,         // The line's first word.
  settings: List<Text>,  // Those that the line may have.
  could_be_name: Bool,   // A name whose quotes were left off could stand here.
  is_before_name: Bool,  // The next word is in quotes.
}

// The word that's blamed is in the program, unless the program has no words at all.
pub spec fn Mistake.points_into(self, source: Str) -> Bool {
  @word.stands_in(source) or (@word == no_word and @problem == :no_train and has_no_words(source))
}

const no_word = Word { text: "", line: 1, start: 0 }

spec fn has_no_words(source: Str) -> Bool {
  every line in source.lines() { spellings(line).is_empty() }
}

fn mistake(word: Word, problem: Problem) -> Mistake { Mistake { word, problem } }

fn keep_earlier(edit earliest: Mistake?, take found: Mistake) {
  if earliest is some(kept) and not found.word.is_before(kept.word) { return }
  earliest = found
}

// What has been read so far.
data Draft {
  first_word: Word? = none,
  title: Text? = none,
  departure: Departure? = none,
  vehicles: List<Vehicle> = [],  // Only those above any mistake.
  length: Size = 0,              // This counts those below it too.
  last_vehicle: Word? = none,
  roll: Roll = Roll {},
  stops: List<Stop> = [],
  mistake: Mistake? = none,  // The earliest that shows on its own line.
}

// Every word that's been kept for a later note is in the program.
spec fn Draft.quotes(self, source: Str) -> Bool {
  (if @first_word is some(word) { word.stands_in(source) })
    and (if @last_vehicle is some(word) { word.stands_in(source) })
    and (if @mistake is some(found) { found.word.stands_in(source) })
    and (every vehicle in @vehicles { vehicle.stands_in(source) })
    and @roll.stands_in(source)
    and every stop in @stops { stop.stands_in(source) }
}

spec fn Draft.has_sound_train(self) -> Bool {
  @length == @vehicles.size <= 1000
    and (@last_vehicle is none) == @vehicles.is_empty()
    and if @vehicles.first() is some(first) { first.stock == :engine }
}

// A program may be of any size, so past a mistake we only keep what could show up an earlier one.
// A `like` above it needs the rest of the train's names.
fn Draft.needs_names(self) -> Bool { @mistake is none or @roll.has_lender }

// A route that begins above the vehicle that's one too many needs the rest of its stops.
fn Draft.needs_stops(self) -> Bool {
  found = @mistake else return true
  found.problem == :too_long and not @stops.is_empty()
}

// What's wrong with putting this stock behind `length` vehicles.
fn coupling_problem(stock: Stock, length: Size) -> Problem? {
  if length == longest_train { return :too_long }
  if length == 0 and stock != :engine { return :engine_not_first }
  if length > 0 and stock == :engine { return :second_engine }
  none
}

fn Draft.add_vehicle(edit self, stock: Stock, head: Word, rest: [Word]) {
  if @mistake is none and coupling_problem(stock, @length) is some(problem) {
    @mistake = mistake(head, problem)
  }

  @length += 1
  if not @needs_names() { return }
  vehicle = read_vehicle(stock, head, rest, edit @mistake)
  @roll.add(vehicle)
  if @mistake is not none { return }
  @vehicles.push(vehicle)
  @last_vehicle = head
}

fn Draft.add_stop(edit self, head: Word, rest: [Word]) {
  if not @needs_stops() { return }
  stop = read_stop(head, rest) catch found {
    keep_earlier(edit @mistake, found)
    @stops.clear()  // A route with a gap in it can't be judged.
    return
  }

  @stops.push(stop)
}

fn Draft.add_heading(edit self, head: Word, rest: [Word]) {
  if head.text == "train" {
    if @title is not none { fail mistake(head, :said_twice) }
    @title = read_title(head, rest)
  } else if head.text == "from" {
    if @departure is not none { fail mistake(head, :said_twice) }
    @departure = read_departure(head, rest)
  } else {
    keywords = Stock.all.map(stock => "{stock.name}") + ["via", "train", "from"]
    fail mistake(head, :unknown_line(keywords))
  }
}

fn Draft.add_line(edit self, head: Word, rest: [Word]) {
  proved require @length < Size.max_items()
  claim @length <= old @length + 1 and @first_word == (old @first_word else head)
  claim every source: Str {
    if (old self).quotes(source)
        and head.stands_in(source)
        and every word in rest { word.stands_in(source) } {
      @quotes(source)
    }
  }

  claim if @mistake is some(found)
      and found.problem == :too_long
      and not identical(@mistake, old @mistake) {
    found.word == head
      and Stock.from_name(head.text) is not none
      and old @mistake is none
      and old @length == 1000
  }

  claim if @mistake is none {
    old @mistake is none and @adds_to(old self, head.text, texts_of(rest))
  }

  claim if @mistake is none and (old self).has_sound_train() { @has_sound_train() }
  claim if @mistake is none and old @length == 0 {
    head.text is "train" | "from" | "via" | "engine"
  }

  claim if @mistake is none {
    @vehicles.map(vehicle => vehicle.line)
      == (old @vehicles).map(vehicle => vehicle.line)
        + if Stock.from_name(head.text) is none { [] } else { [head.line] }
  }

  if @first_word is none { @first_word = head }
  if Stock.from_name(head.text) is some(stock) {
    @add_vehicle(stock, head, rest)
  } else if head.text == "via" {
    @add_stop(head, rest)
  } else if @mistake is none {
    @add_heading(head, rest) catch found { @mistake = found }
  }
}

fn read_lines(source: Str) -> Draft {
  claim result.quotes(source)
  claim if result.first_word is none { has_no_words(source) }
  claim match result.mistake {
    some(found) => if found.problem == :too_long {
      is_surplus_line(source.lines(), found.word.line)
    }
    none => result.is_read_from(source.lines())
      and result.has_sound_train()
      and are_numbered(source.lines(), result.vehicles)
      and (result.vehicles.is_empty() or not has_no_words(source))
      and every at in 0..source.lines().size { opens_well(source.lines(), at) }
  }

  var draft = Draft {}
  for index, line in source.lines() {
    invariant draft.quotes(source) and draft.length <= index
    invariant if draft.first_word is none {
      draft.length == 0 and every blank in source.lines()[..index] { spellings(blank).is_empty() }
    } else {
      any above in source.lines()[..index] { not spellings(above).is_empty() }
    }

    invariant if draft.mistake is some(found) and found.problem == :too_long {
      is_surplus_line(source.lines(), found.word.line)
    }

    invariant if draft.mistake is none { draft.is_read_from(source.lines()[..index]) }
    invariant if draft.mistake is none { draft.has_sound_train() }
    invariant if draft.mistake is none { are_numbered(source.lines()[..index], draft.vehicles) }
    invariant if draft.mistake is none {
      every at in 0..index { opens_well(source.lines(), at) }
    }

    if line.is_empty() { continue }  // This is quicker than splitting it.
    on_line = words.of_line(line, index + 1)
    head = on_line.first() else continue
    prove texts_of(on_line[1..]) == spellings(line)[1..]
    draft.add_line(head, on_line[1..])
    if not draft.needs_names() and not draft.needs_stops() { break }
  }

  draft
}

// Drawing squares its distances, which would overflow not far past this much growth.
const greatest_zoom = 1e100

fn check_route(stops: [Stop], legs: Size) {
  require stops.size > 0
  claim if fails Mistake(found) {
    found.problem != :too_long
      and any stop in stops { found.word == stop.name or stop.growth == found.word }
  }

  if stops.get(legs) is some(stop) { fail mistake(stop.name, :never_reached(legs)) }

  // Growth counts from the smallest that the train has been. A size that's almost 0 loses its
  // digits, so it must never grow back far enough to be seen.
  var growth = 1.0
  for leg in 0..legs {
    stop = stops[leg % stops.size]
    growth = max(growth * stop.country.zoom, 1)
    if growth > greatest_zoom and stop.growth is some(word) { fail mistake(word, :overgrown) }
  }
}

pub fn parse(source: Str) -> Journey {
  claim terminates
  claim if fails Mistake(found) { found.points_into(source) }
  claim if succeeds { describes(source.lines(), result) }

  claim if succeeds { is_numbered(source.lines(), result.train) }
  claim if succeeds {
    not has_no_words(source)
      and every at in 0..source.lines().size { opens_well(source.lines(), at) }
  }

  // A train is refused for its length at its 1,001st vehicle, and nowhere else.
  claim if carriage_lines(source.lines()).size > 1000 { fails }
  claim if fails Mistake(found) {
    if found.problem == :too_long {
      is_carriage_line(source.lines()[found.word.line - 1])
        and carriage_lines(source.lines()[..found.word.line - 1]).size == 1000
    }
  }

  draft = read_lines(source)

  // First comes the earlier of a mistake on a line, and a `like` that names nobody or itself.
  draft.roll.check(blamed: draft.mistake?.word)
  if draft.mistake is some(found) {
    // A train that's too long gives way to a mistake in the route above it.
    if found.problem == :too_long and not draft.stops.is_empty() {
      check_route(draft.stops, draft.length) catch in_route {
        if in_route.word.is_before(found.word) { fail in_route }
      }
    }

    fail found
  }

  // Then a missing train or route, a route that doesn't suit the train, and borrowing from behind.
  last = draft.last_vehicle else fail mistake(draft.first_word else no_word, :no_train)
  if draft.stops.is_empty() { fail mistake(last, :no_route) }
  check_route(draft.stops, draft.length)
  train = couple(draft.vehicles)

  Journey {
    title: draft.title else "The Night Train",
    departure: draft.departure else Departure {},
    train,
    route: draft.stops.map(stop => stop.country),
  }
}
