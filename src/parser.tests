import ./programs { Car, Cars, Lands }

const sample = """
  train "The Owl"  # A comment.
  from x 100 y 200.5 facing -45 scale 80

  engine long 30 size 2
  sleeper "Morpheus" bend -20 ink 50
  dining
  via "Upper Föhn" mirrors shrinks 50 turns 12
  via Dunes grows 25 rattles 50
  """

test "every kind of line is read" {
  expect parse(sample) == Journey {
    title: "The Owl",
    departure: Departure { x: 100, y: 200.5, facing: -45, scale: 80 },
    train: [
      Carriage { act: Act { stock: :engine, long: 30, bend: 0, size: 2 }, line: 4 },
      Carriage {
        act: Act { ..Act.standard(:sleeper), bend: -20, ink: 50 },
        name: "Morpheus",
        line: 5,
      },
      Carriage { act: Act.standard(:dining), line: 6 },
    ],
    route: [
      Country { name: "Upper Föhn", mirrors: true, zoom: 0.5, turn: 12 },
      Country { name: "Dunes", zoom: 1.25, rattle: 0.5 },
    ],
  }

  expect parse(sample.replace("\n", "\r\n")) == parse(sample)
}

test "a no-break space doesn't make a custom part of a country's name" {
  expect parse("engine\nvia Bohemia\u{a0}mirrors").route
    == [Country { name: "Bohemia", mirrors: true }]
}

// The source with brackets around the word that's blamed, and the problem.
fn blame(source: Str) -> (Text, Problem?) {
  _ = parse(source) catch e {
    var lines = source.split('\n').map(line => "{line}")
    edit line = lines[e.word.line - 1]
    line.insert(e.word.start + e.word.text.size, "]")
    line.insert(e.word.start, "[")
    return (lines.join("\n"), e.problem)
  }

  (source, none)
}

fn is_blamed(marked: Str, problem: Problem) -> Bool {
  blame(marked.replace("[", "").replace("]", "")) == ("{marked}", problem)
}

// The problem with an unknown word that comes straight after `engine`.
fn unknown_to_engine(is_before_name: Bool) -> Problem {
  :unknown_setting(Slot {
    keyword: "engine",
    settings: ["long", "size"],
    could_be_name: true,
    is_before_name,
  })
}

expect is_blamed("engine [bend] 5", unknown_to_engine(is_before_name: false))
expect is_blamed("train Night [Owl]", :after_title)
expect is_blamed("engine long 1 [long] 2", :said_twice)
expect is_blamed("train A\n[train] B", :said_twice)
expect is_blamed("from\n[from]", :said_twice)
expect is_blamed("engine [long]", :missing_number)
expect is_blamed("engine [long] size 5", :missing_number)
expect is_blamed("engine long [far]", :not_a_number)
expect is_blamed("engine long [NaN]", :not_a_number)
expect is_blamed("engine long [-1]", :out_of_range("long", 0, 1_000_000))
expect is_blamed("via Ærø shrinks [100.5]", :out_of_range("shrinks", 0, 100))
expect is_blamed("[via]", :missing_name)
expect is_blamed("[via] shrinks 5", :missing_name)
expect is_blamed("via [\" \"]", :missing_name)
expect is_blamed("via [\"Far Away mirrors]", :unclosed_name)
expect is_blamed("via [\"]", :unclosed_name)
expect is_blamed("via [A\u{1b}B]", :smudged_name)
expect is_blamed("[]", :no_train)
expect is_blamed("# nothing yet\n [via] A", :no_train)
expect is_blamed("[mail]\nengine", :engine_not_first)
expect is_blamed("engine\n[engine]", :second_engine)
expect is_blamed("engine\n[mail] size 3", :no_route)
expect is_blamed("engine\nmail\nvia A\nvia B\nvia [C]\nvia D", :never_reached(2))
expect is_blamed("engine\n{"mail\n".repeat(400)}via A turns 1 [grows] 100", :overgrown)

// An engine and 999 carriages, with lines between them that aren't vehicles.
fn full_train() -> Text {
  "train T\nengine\n\n# mail\nfrom x 5\n{"mail\n".repeat(999)}"
}

test "the 1,001st vehicle is blamed, whatever it is and whatever follows it" {
  vehicle = each(Stock.all).name
  after = each("", " oops", "\noops", "\nmail\nvia A", "\nvia A turns 400")
  expect is_blamed("{full_train()}  [{vehicle}]{after}", :too_long)
}

expect blame("via A\n{full_train()}via B").1 is none
expect is_blamed("[via]\n{full_train()}mail", :missing_name)
expect is_blamed("engine\n{"mail\n".repeat(998)}mail [ink]\nmail\nvia A", :missing_number)

test "a route's mistake comes before a train's length just if it's on an earlier line" {
  expect is_blamed("via A [grows] 100\n{full_train()}mail", :overgrown)
  expect is_blamed("{full_train()}[mail]\nvia A grows 100", :too_long)
  expect is_blamed(
    "{"via A\n".repeat(1002)}via [B]\n{full_train()}mail\nmail",
    :never_reached(1002),
  )
  expect is_blamed("{full_train()}[mail]\n{"via A\n".repeat(1002)}", :too_long)

  // A route can't be judged if one of its lines can't be read, but other lines don't matter.
  expect is_blamed("via A grows 100\n{full_train()}[mail]\nvia\nvia B grows 100", :too_long)
  expect is_blamed("via A [grows] 100\n{full_train()}mail oops\noops\nfrom", :overgrown)

  // These routes are sound, though they wouldn't be if the program ended at the 1,001st vehicle.
  expect is_blamed("via A grows 100\n{full_train()}[mail]\nvia B shrinks 50", :too_long)
  expect is_blamed("{"via A\n".repeat(1002)}{full_train()}[mail]\nmail", :too_long)
}

test "whichever word is misspelled, that's the one that's blamed" {
  source = "from x 1 facing 2\nengine long 3\n  mail\tsize 4  ink 5\nvia \"É è\" mirrors turns 6"
  lines = source.lines().map(line => "{line}")
  for index, line in lines {
    for word in words.of_line(line, index + 1).filter(word => not word.is_quoted()) {
      var marked = copy lines
      marked[index].insert(word.start + word.text.size, "q]")
      marked[index].insert(word.start, "[")
      expected = marked.join("\n")
      expect blame(expected.replace("[", "").replace("]", "")).0 == expected
    }
  }
}

test "a damaged program is read or blamed on a word that's there" (position: u16, byte: u8?) {
  var damaged = copy sample.bytes
  at = Int(position) % damaged.size
  if byte is some(new_byte) { damaged[at] = new_byte } else { damaged.truncate(at) }
  source = damaged.utf8_lossy()
  _ = parse(source) catch e {
    if e.word.text.is_empty() {
      expect e.problem == :no_train
      return
    }

    expect source.lines()[e.word.line - 1][e.word.start..].starts_with(e.word.text)
    return
  }
}

// The claims say what an accepted program means, and a parser that refused them all would meet
// them.
test "a well-formed program is accepted, whichever comes first of its train and its route" (
  cars: Cars,
  lands: Lands,
) {
  train = "engine\n{programs.train(cars)}"
  route = programs.route(lands, cars)
  journey = parse(train + route)
  expect journey.train.size == cars.size + 1

  lower = journey.train.map(each => Carriage { ..each, line: each.line + route.count("\n") })
  expect parse(route + train) == Journey { ..journey, train: lower }
}

test "a carriage knows its line, counting comments, blank lines and all others" {
  source =
    "# Why\n\nengine\n  \nvia A\n# mail\nmail\nfrom x 1\nmail".replace("\n", each("\n", "\r\n"))
  expect parse(source).train.map(carriage => carriage.line) == [3, 7, 9]
}

test "each kind of carriage has the README's defaults, and its own title" {
  (word, title, long, bend, size) = each(
    ("engine", "Engine", 60.0, 0.0, 5.0),
    ("sleeper", "Sleeper", 120.0, 60.0, 12.0),
    ("dining", "Dining car", 0.0, 0.0, 24.0),
    ("mail", "Mail van", 0.0, 0.0, 50.0),
    ("tank", "Tank wagon", 0.0, 0.0, 40.0),
    ("guard", "Guard's van", 0.0, 0.0, 40.0),
    ("observation", "Observation car", 30.0, 0.0, 50.0),
    ("coal", "Coal wagon", 110.0, 0.0, 100.0),
    ("shunter", "Shunter", 50.0, 60.0, 6.0),
  )

  journey = parse("engine\n{if word == "engine" { "" } else { word }}\nvia A")
  act = journey.train[journey.train.size - 1].act
  expect (act.stock.title, act.long, act.bend, act.size, act.ink)
    == (title, long, bend, size, 100.0)
  expect journey.title == "The Night Train"
  expect journey.departure == Departure { x: 600, y: 450, facing: 90, scale: 100 }
}

test "each number is accepted at the ends of its range, and blamed just past them" {
  (head, setting, low, high) = each(
    ("mail", "long", 0.0, 1e6),
    ("mail", "bend", -360.0, 360.0),
    ("mail", "size", 0.0, 1e6),
    ("mail", "ink", 0.0, 100.0),
    ("via B", "shrinks", 0.0, 100.0),
    ("via B", "grows", 0.0, 1e6),
    ("via B", "turns", -360.0, 360.0),
    ("via B", "rattles", 0.0, 100.0),
    ("from", "x", -1e6, 1e6),
    ("from", "y", -1e6, 1e6),
    ("from", "facing", -360.0, 360.0),
    ("from", "scale", 0.0, 1e6),
  )

  start = "engine\nmail\nvia A\n{head} {setting}"
  expect blame("{start} {each(low, high)}").1 is none
  expect is_blamed("{start} [{each(low - 0.01, high + 0.01)}]", :out_of_range(setting, low, high))
}

test "a carriage borrows what its own line doesn't give, and keeps its kind and its lack of a name" {
  line = each(`like "A" size 9 ink 8`, `size 9 like "A" ink 8`, `size 9 ink 8 like" A "`)
  journey = parse("engine\nsleeper \"A\" long 7 size 1\ntank {line}\nvia B")
  expect journey.train[2]
    == Carriage { act: Act { stock: :tank, long: 7, bend: 60, size: 9, ink: 8 }, line: 3 }
}

test "a named engine lends its length and size, with no bend and full ink" {
  expect parse("engine \"A\" long 7\nsleeper like \"A\"\nvia B").train[1].act
    == Act { stock: :sleeper, long: 7, bend: 0, size: 5, ink: 100 }
}

test "a badly written `like` is blamed on the exact word" {
  (line, problem) = each(
    (`[like]`, Problem.missing_lender),
    (`[like] A`, Problem.missing_lender),
    (`[like] size 5`, Problem.missing_lender),
    (`[like] like "A"`, Problem.missing_lender),
    (`[like] # "A"`, Problem.missing_lender),
    (`like "A" size 5 [like] "A"`, Problem.said_twice),
    (`like "A" [like]`, Problem.said_twice),
    (`like ["a"]`, Problem.unknown_lender),
    (`like ["1"]`, Problem.unknown_lender),
    (`like ["Kent"]`, Problem.unknown_lender),
    (`like ["A]`, Problem.unclosed_name),
    (`like [""]`, Problem.missing_name),
    (`[size] like "A"`, Problem.missing_number),
  )

  expect is_blamed("engine \"A\"\ntank {line}\nvia \"Kent\"", problem)
}

test "`like` means nothing to the engine, a country or the departure" {
  expect is_blamed(`engine [like] "A"`, unknown_to_engine(is_before_name: true))
  expect is_blamed("{each("engine long", "via A turns", "from x")} [like]", :not_a_number)
  expect blame("train like\nengine \"like\"\nvia like").1 is none
}

// A program with these lines between its engine and its route.
fn coupled(lines: [Str]) -> Text { "engine\n{lines.join("\n")}\nvia Kent" }

test "a carriage that's like itself is blamed on the circle's first line, and not on the way in" {
  lines: List<Str> = each(
    [`mail "A" like ["A"]`],
    [`mail "A" like ["A"]`, `mail "A"`],
    [`mail "A" like ["A"] long 1 bend 2 size 3 ink 4`],
    [`mail "A" like ["C"]`, `mail "B" like "A"`, `mail "C" like "B"`],
    [`tank like "B"`, `mail "A" like ["B"]`, `mail "B" like "A"`],
    [`mail "A" like ["C"]`, `mail "B" like "B"`, `mail "C" like "A"`],
  )

  expect is_blamed(coupled(lines), :like_itself)
}

expect blame(coupled([`mail "A"`, `tank "A" like "A"`])).1 is none

test "a carriage may name one behind it just if it borrows nothing" {
  own = [each("long 1", ""), each("bend 2", ""), each("size 3", ""), each("ink 4", "")]
  line = "tank {own.join(" ")}"
  if own.has("") {
    expect is_blamed(coupled(["{line} like [\"A\"]", `coal like "A"`, `mail "A"`]), :lender_behind)
  } else {
    expect parse(coupled(["{line} like \"A\"", `mail "A"`])) == parse(coupled([line, `mail "A"`]))
  }
}

test "a missing lender or a circle takes its turn among other mistakes" {
  (name, problem) = each(("Nobody", Problem.unknown_lender), ("A", Problem.like_itself))
  after = each(" size far", "\noops", "\nvia B\nvia C", "\nmail".repeat(1000))
  expect is_blamed(coupled(["mail \"A\" like [\"{name}\"]{after}"]), problem)
  expect is_blamed(coupled(["mail \"A\" size [far] like \"{name}\""]), :not_a_number)
  expect is_blamed(coupled(["mail size [far]", "mail \"A\" like \"{name}\""]), :not_a_number)
}

test "a lender isn't called missing because a mistake comes before it, or is on its line" {
  expect is_blamed(coupled([`tank like "A"`, "mail [size]", `mail "A"`]), :missing_number)
  expect is_blamed(coupled([`tank like "A"`, `mail "A" [like]`]), :missing_lender)
  expect is_blamed(coupled([`tank like "A"`, "mail\n".repeat(998), `[mail] "A"`]), :too_long)
}

test "a circle is followed through lines that have mistakes of their own" {
  closing = each(`mail "B" oops like "A"`, `mail "B" size like "A"`, `engine "B" like "A"`)
  expect is_blamed(coupled([`mail "A" like ["B"]`, "oops", closing]), :like_itself)
}

test "a name that's smudged or left open isn't one that `like` can find" {
  expect is_blamed(coupled([`tank like ["A"]`, each(`mail "A`, "mail \"A\t\"")]), :unknown_lender)
}

test "a missing lender comes before a route's mistake, even one on an earlier line" {
  train = "engine\nmail like [\"A\"]\n{"mail\n".repeat(each(400, 1000))}"
  expect is_blamed("via A grows 100\n{train}", :unknown_lender)
}

// With so few names, twins, chains and circles are common.
type Tag = ash | elm | oak
data Borrower { car: Car, name: Tag?, like: Tag?, is_like_first: Bool }
type Borrowers = List<Borrower> where it.size <= 6

fn Borrower.line(self, is_marked: Bool = false) -> Text {
  kind = @car.kind().name
  own = Car { ..@car, is_named: false }.line()
  settings = own.trim_end().trim_prefix(kind)
  name = @name.map(tag => " \"{tag}\"") else ""
  like = @like.map(tag => if is_marked { " like [\"{tag}\"]" } else { " like \"{tag}\"" }) else ""
  if @is_like_first { "{kind}{name}{like}{settings}" } else { "{kind}{name}{settings}{like}" }
}

// A plain model of `like` begins here. A chain is a carriage, then the first in the whole train
// that has the name it asks for, then that one's lender, and so on.
fn chain_from(train: [Borrower], start: Int) -> List<Int> {
  var chain: List<Int> = [start]
  for _ in train {
    wanted = train[chain[chain.size - 1]].like else break
    chain.push(train.find_where(each => each.name == wanted) else break)
  }

  chain
}

fn due_mistake(train: [Borrower]) -> (Int, Problem)? {
  for at, each in train {
    lenders = chain_from(train, at)[1..]
    if each.like is not none and lenders.is_empty() { return (at, :unknown_lender) }
    if lenders.has(at) { return (at, :like_itself) }
  }

  for at, each in train {
    Car { long, bend, size, ink, .. } = each.car
    borrows = long is none or bend is none or size is none or ink is none
    if borrows and chain_from(train, at).get(1) is some(lender) and lender > at {
      return (at, :lender_behind)
    }
  }

  none
}

fn written_out(train: [Borrower], at: Int) -> Text {
  chain = chain_from(train, at).map(place => train[place].car)
  root = chain[chain.size - 1].kind()
  var line = "{train[at].car.kind().name} {train[at].name.map(tag => "\"{tag}\"") else ""}"
  said = chain.map(car => car.line()).join("")
    + "long {root.long} bend {root.bend} size {root.size} ink 100"
  for setting in ["long", "bend", "size", "ink"] {
    nearest = said.cut_text(setting).1?.words().first() else panic("the defaults have it")
    line += " {setting} {nearest}"
  }

  line
}

// Each mistake is mended in turn, so that every generated train runs in the end.
test "a train with `like` is blamed as the model says, or is the train with its numbers written out" (
  borrowers: Borrowers,
) {
  var train = copy borrowers[..]
  while due_mistake(train) is some((wrong, problem)) {
    marked = List.filled_by(train.size, at => train[at].line(is_marked: at == wrong))
    expect is_blamed(coupled([marked.join("\n")]), problem)
    train[wrong].like = none
  }

  short = train.map(each => each.line()).join("\n")
  long = List.filled_by(train.size, at => written_out(train, at)).join("\n")
  expect parse(coupled([short])) == parse(coupled([long]))
}
