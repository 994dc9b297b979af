// What a program's text means, as the README tells it. Each line is read by itself, but for what a
// carriage borrows from those ahead of it.
part of parser

spec fn number_after(texts: [List<u8>], name: Str) -> F64? {
  at = try texts.find(name.bytes)
  number = try texts.get(at + 1)
  if number.size > Size.max_items() { return none }  // Only a proof's lists can be this long.
  number.to_float()
}

spec fn name_after_like(texts: [List<u8>]) -> List<u8>? {
  at = try texts.find("like".bytes)
  name_in(try texts.get(at + 1))
}

spec fn has_name_after_like(texts: [List<u8>]) -> Bool {
  texts.find("like".bytes) is some(at)
    and texts.get(at + 1) is some(name)
    and name.starts_with("\"")
}

// `given` has the setting just if `texts` names it, and then has any number that follows it.
spec fn is_read(given: [Given], texts: [List<u8>], setting: Setting) -> Bool {
  match given.first_where(each => each.setting == setting) {
    some(found) => texts.has(setting.name.bytes) and match setting {
      :mirrors => true
      :like => has_name_after_like(texts)
      else => found.number is some(number) and identical(number_after(texts, setting.name), number)
    }
    none => not texts.has(setting.name.bytes)
  }
}

spec fn name_in(text: [u8]) -> [u8] {
  if text.size >= 2 and text[0] == '"' { text[1..text.size - 1].trim() } else { text.trim() }
}

spec fn lent_by(ahead: [Carriage], name: [u8]) -> Act? {
  ahead.first_where(carriage => carriage.name is some(own) and own.bytes == name)?.act
}

// Each number is the line's own, or else `usual`'s. If there's no `usual`, the line gives them all.
spec fn has_settings(settings: [List<u8>], usual: Act?, act: Act) -> Bool {
  identical(number_after(settings, "long") else usual?.long, act.long)
    and identical(number_after(settings, "bend") else usual?.bend, act.bend)
    and identical(number_after(settings, "size") else usual?.size, act.size)
    and identical(number_after(settings, "ink") else usual?.ink, act.ink)
}

// In the next four, `texts` is the words after the line's first.
spec fn describes_carriage(texts: [List<u8>], ahead: [Carriage], carriage: Carriage) -> Bool {
  opaque

  is_named = texts.size > 0 and texts[0].starts_with("\"")
  settings = if is_named { texts[1..] } else { texts }
  stock = carriage.act.stock
  usual: Act? = match name_after_like(settings) {
    some(lender) => lent_by(ahead, lender)
    none => Act { stock, long: stock.long, bend: stock.bend, size: stock.size, ink: 100 }
  }

  (if is_named {
    carriage.name is some(name) and name.bytes == name_in(texts[0])
  } else {
    carriage.name is none
  }) and has_settings(settings, usual, carriage.act)
}

spec fn describes_vehicle(texts: [List<u8>], vehicle: Vehicle) -> Bool {
  opaque

  is_named = texts.size > 0 and texts[0].starts_with("\"")
  settings = if is_named { texts[1..] } else { texts }
  (if is_named {
    vehicle.name is some(name) and name.bytes == name_in(texts[0])
  } else {
    vehicle.name is none
  })
    and (match vehicle.lender {
      some(lender) => name_after_like(settings) == lender.name.bytes
      none => name_after_like(settings) is none
    })
    and identical(number_for(vehicle.given, :long), number_after(settings, "long"))
    and identical(number_for(vehicle.given, :bend), number_after(settings, "bend"))
    and identical(number_for(vehicle.given, :size), number_after(settings, "size"))
    and identical(number_for(vehicle.given, :ink), number_after(settings, "ink"))
}

spec fn describes_country(texts: [List<u8>], country: Country) -> Bool {
  opaque

  if texts.is_empty() { return false }
  settings = texts[1..]
  shrinks = number_after(settings, "shrinks") else 0
  grows = number_after(settings, "grows") else 0
  country.name.bytes == name_in(texts[0])
    and country.mirrors == settings.has("mirrors".bytes)
    and identical(country.zoom, (1 - shrinks / 100) * (1 + grows / 100))
    and identical(country.turn, number_after(settings, "turns") else 0)
    and identical(country.rattle, (number_after(settings, "rattles") else 0) / 100)
}

spec fn describes_departure(texts: [List<u8>], departure: Departure) -> Bool {
  opaque

  identical(departure.x, number_after(texts, "x") else 600)
    and identical(departure.y, number_after(texts, "y") else 450)
    and identical(departure.facing, number_after(texts, "facing") else 90)
    and identical(departure.scale, number_after(texts, "scale") else 100)
}

spec fn begins_with(line: Str, keyword: Str) -> Bool {
  spellings(line).size > 0 and spellings(line)[0] == keyword.bytes
}

// If the line at `at` has the program's first word, that's one that may come first.
pub spec fn opens_well(lines: [Str], at: Int) -> Bool {
  require 0 <= at < lines.size

  if not spellings(lines[at]).is_empty()
      and every above in lines[..at] { spellings(above).is_empty() } {
    any keyword in ["train", "from", "via", "engine"] { begins_with(lines[at], keyword) }
  }
}

spec fn after_keyword(line: Str) -> List<List<u8>> {
  if spellings(line).is_empty() { [] } else { spellings(line)[1..] }
}

pub spec fn is_carriage_line(line: Str) -> Bool {
  any stock: Stock { begins_with(line, stock.name) }
}

pub spec fn carriage_lines(lines: [Str]) -> List<Str> {
  lines.filter(line => is_carriage_line(line))
}

spec fn lines_of(lines: [Str], keyword: Str) -> List<Str> {
  lines.filter(line => begins_with(line, keyword))
}

spec fn is_carriage_on(line: Str, ahead: [Carriage], carriage: Carriage) -> Bool {
  begins_with(line, carriage.act.stock.name)
    and describes_carriage(after_keyword(line), ahead, carriage)
}

spec fn is_country_on(line: Str, country: Country) -> Bool {
  describes_country(after_keyword(line), country)
}

spec fn is_departure_on(line: Str, departure: Departure) -> Bool {
  describes_departure(after_keyword(line), departure)
}

spec fn lists_train(lines: [Str], train: [Carriage]) -> Bool {
  train.size == lines.size
    and every at, carriage in train { is_carriage_on(lines[at], train[..at], carriage) }
}

spec fn carriage_line_numbers(lines: [Str]) -> List<Int> {
  last = lines.last() else return []
  carriage_line_numbers(lines[..lines.size - 1])
    + if is_carriage_line(last) { [lines.size] } else { [] }
}

// Each carriage has the number of its own line, where every line counts.
spec fn is_numbered(lines: [Str], train: [Carriage]) -> Bool {
  train.map(carriage => carriage.line) == carriage_line_numbers(lines)
}

spec fn are_numbered(lines: [Str], vehicles: [Vehicle]) -> Bool {
  vehicles.map(vehicle => vehicle.line) == carriage_line_numbers(lines)
}

// The line with this number has the 1,001st vehicle.
spec fn is_surplus_line(lines: [Str], number: Int) -> Bool {
  1 <= number <= lines.size
    and is_carriage_line(lines[number - 1])
    and carriage_lines(lines[..number - 1]).size == 1000
}

// The train and the route are the carriages' lines and the `via` lines, all of them and in order.
pub spec fn describes(lines: [Str], journey: Journey) -> Bool {
  vias = lines_of(lines, "via")
  lists_train(carriage_lines(lines), journey.train)
    and journey.route.size == vias.size
    and (every at, country in journey.route { is_country_on(vias[at], country) })
    and match lines_of(lines, "from") {
      [] => identical(journey.departure, Departure {})
      [line] => is_departure_on(line, journey.departure)
      else => false
    }
}

spec fn is_vehicle_on(line: Str, vehicle: Vehicle) -> Bool {
  begins_with(line, vehicle.stock.name) and describes_vehicle(after_keyword(line), vehicle)
}

spec fn lists_vehicles(lines: [Str], vehicles: [Vehicle]) -> Bool {
  vehicles.size == lines.size
    and every at, vehicle in vehicles { is_vehicle_on(lines[at], vehicle) }
}

// Whatever line a vehicle was read from, its carriage is what that line means.
spec fn is_coupled_from(vehicles: [Vehicle], train: [Carriage]) -> Bool {
  train.size == vehicles.size and every at, carriage in train {
    carriage.act.stock == vehicles[at].stock
      and carriage.line == vehicles[at].line
      and every line: Str {
        if is_vehicle_on(line, vehicles[at]) { is_carriage_on(line, train[..at], carriage) }
      }
  }
}

spec fn Draft.is_read_from(self, lines: [Str]) -> Bool {
  opaque

  vias = lines_of(lines, "via")
  froms = lines_of(lines, "from")
  lists_vehicles(carriage_lines(lines), @vehicles)
    and @stops.size == vias.size
    and (every at, stop in @stops { is_country_on(vias[at], stop.country) })
    and match @departure {
      some(departure) => froms.size == 1 and is_departure_on(froms[0], departure)
      none => froms.is_empty()
    }
}

// The draft is `before` with one more line in it, which is `keyword` and then `texts`.
spec fn Draft.adds_to(self, before: Draft, keyword: [u8], texts: [List<u8>]) -> Bool {
  opaque

  has_train = if any stock: Stock { stock.name.bytes == keyword } {
    @vehicles.last() is some(last)
      and identical(@vehicles, before.vehicles + [last])
      and last.stock.name.bytes == keyword
      and describes_vehicle(texts, last)
  } else {
    identical(@vehicles, before.vehicles)
  }

  has_route = if keyword == "via".bytes {
    @stops.last() is some(last)
      and identical(@stops, before.stops + [last])
      and describes_country(texts, last.country)
  } else {
    identical(@stops, before.stops)
  }

  has_departure = if keyword == "from".bytes {
    before.departure is none
      and @departure is some(departure)
      and describes_departure(texts, departure)
  } else {
    identical(@departure, before.departure)
  }

  has_train and has_route and has_departure
}

// `after` is `before` with the carriage lines `removed` swapped for `added`, just below `ahead`.
// Either may be empty, so this covers changing, adding and removing carriages.
pub spec fn swaps_carriages(
  before: Str,
  after: Str,
  ahead: [Str],
  removed: [Str],
  added: [Str],
  behind: [Str],
) -> Bool {
  before.lines() == ahead + removed + behind
    and after.lines() == ahead + added + behind
    and (every line in removed { is_carriage_line(line) })
    and every line in added { is_carriage_line(line) }
}

// Nothing is borrowed from behind, so a train's first lines alone decide its first carriages.
proof fn same_lines_same_carriages(lines: [Str], a: [Carriage], b: [Carriage]) {
  require lists_train(lines, a), lists_train(lines, b)
  decreases lines.size
  claim every at in 0..lines.size { identical(a[at].act, b[at].act) and a[at].name == b[at].name }

  if lines.size > 0 {
    spec last = lines.size - 1
    same_lines_same_carriages(lines[..last], a[..last], b[..last])
    prove every name: List<u8> {
      identical(lent_by(a[..last], name), lent_by(b[..last], name))
    }

    prove a[last].act.stock == b[last].act.stock
  }
}

// Such an edit changes nothing that the carriages above it depend on.
pub proof fn edits_stay_behind(
  before: Str,
  after: Str,
  ahead: [Str],
  removed: [Str],
  added: [Str],
  behind: [Str],
) {
  require swaps_carriages(before, after, ahead, removed, added, behind)
  claim if parse(before) returns a {
    if parse(after) returns b { travel.begin_alike(a, b, carriage_lines(ahead).size) }
  }

  prove lines_of(removed, "via").is_empty() and lines_of(added, "via").is_empty()
  prove lines_of(removed, "from").is_empty() and lines_of(added, "from").is_empty()
  prove lines_of(before.lines(), "via") == lines_of(after.lines(), "via")
  prove lines_of(before.lines(), "from") == lines_of(after.lines(), "from")
  prove carriage_lines(ahead).is_prefix_of(carriage_lines(before.lines()))
  prove carriage_lines(ahead).is_prefix_of(carriage_lines(after.lines()))

  if parse(before) returns a {
    if parse(after) returns b {
      spec count = carriage_lines(ahead).size
      same_lines_same_carriages(carriage_lines(ahead), a.train[..count], b.train[..count])
    }
  }
}
