// What `like` means for the whole train: what each carriage borrows, and the three mistakes that
// no line shows by itself.
part of parser

// The names in the whole train as written, even on lines that have mistakes.
type Roll {
  places: Map<Text, Size> = Map(),  // Where the first vehicle with each name is.
  lenders: List<Lender?> = [],      // What each vehicle is like.
  has_lender: Bool = false,
}
  claim every _, place in @places { place < @lenders.size }

spec fn Roll.stands_in(self, source: Str) -> Bool {
  every each in @lenders {
    if each is some(lender) { lender.word.stands_in(source) }
  }
}

fn Roll.add(edit self, vehicle: Vehicle) {
  claim @lenders == old @lenders + [vehicle.lender]

  if vehicle.name is some(name) and not @places.has(name) { @places[name] = @lenders.size }
  if vehicle.lender is not none { @has_lender = true }
  @lenders.push(vehicle.lender)
}

// `links` has the place of each carriage's lender. A circle that's longer than any train is left to
// the note on the train's length.
fn is_like_itself(links: [Size?], start: Size) -> Bool {
  proved require start < links.size
  proved require every link in links {
    if link is some(next) { next < links.size }
  }

  var place = start
  for _ in 0..longest_train {
    place = links[place] else return false
    if place == start { return true }
  }

  false
}

// Fails at the first name after `like` that no carriage has, or that leads back to its own line.
// If another word has been `blamed`, only the names before that count.
fn Roll.check(self, blamed: Word?) {
  claim if fails Mistake(found) {
    found.problem != :too_long and any lender in @lenders { lender?.word == found.word }
  }

  links: List<Size?> = @lenders.map(lender => @places.get(try lender?.name))
  for place, lender in @lenders {
    word = lender?.word else continue
    if blamed is some(other) and not word.is_before(other) { return }
    if links[place] is none { fail mistake(word, :unknown_lender) }
    if is_like_itself(links, place) { fail mistake(word, :like_itself) }
  }
}

fn Vehicle.gives_every_number(self) -> Bool {
  [Setting.long, :bend, :size, :ink].all(setting => number_for(@given, setting) is not none)
}

// Where the numbers that a line leaves out come from. Only a carriage that's `ahead` may lend, or
// changing it would alter what was drawn before it.
fn Vehicle.fallback(self, ahead: [Carriage]) -> Act {
  claim if fails Mistake(found) {
    found.problem == :lender_behind and @lender?.word == found.word
  }

  claim if succeeds {
    match @lender {
      some(lender) => identical(lent_by(ahead, lender.name), result) or @gives_every_number()
      none => identical(result, Act.standard(@stock))
    }
  }

  lender = @lender else return Act.standard(@stock)
  if ahead.first_where(each => each.name == lender.name) is some(found) { return found.act }
  if not @gives_every_number() { fail mistake(lender.word, :lender_behind) }
  Act.standard(@stock)
}

fn Vehicle.coupled_behind(self, ahead: [Carriage]) -> Carriage {
  claim if fails Mistake(found) {
    found.problem == :lender_behind and @lender?.word == found.word
  }

  claim if succeeds { result.act.stock == @stock and result.line == @line }
  claim if succeeds {
    every line: Str {
      if is_vehicle_on(line, self) { is_carriage_on(line, ahead, result) }
    }
  }

  usual = @fallback(ahead)
  act = Act {
    stock: @stock,
    long: number_for(@given, :long) else usual.long,
    bend: number_for(@given, :bend) else usual.bend,
    size: number_for(@given, :size) else usual.size,
    ink: number_for(@given, :ink) else usual.ink,
  }

  Carriage { act, name: @name, line: @line }
}

// Gives each vehicle all its numbers, or fails at the first that would borrow from behind.
fn couple(vehicles: [Vehicle]) -> List<Carriage> {
  claim if fails Mistake(found) {
    found.problem == :lender_behind
      and any vehicle in vehicles { vehicle.lender?.word == found.word }
  }

  claim if succeeds { is_coupled_from(vehicles, result) }

  var train = List<Carriage>()
  for vehicle in vehicles { train.push(vehicle.coupled_behind(train)) }

  train
}
