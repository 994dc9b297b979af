// Writes valid programs from generated values, for the tests of other modules.
import unicode
import ./journey { Stock }

pub data Car { stock: Stock, long: u8?, bend: i8?, size: u8?, ink: u8?, is_named: Bool }
pub type Cars = List<Car> where it.size <= 5

pub data Land { mirrors: Bool, shrinks: u8?, grows: u8?, turns: i8?, rattles: u8? }
pub type Lands = List<Land> where 1 <= it.size <= 4

fn setting(name: Str, value: Int?) -> Text {
  if value is some(number) { " {name} {number}" } else { "" }
}

fn percent(value: u8?) -> Int? { value.map(number => Int(number) % 101) }

// A train has only one engine, so a generated one stands for a sleeper.
pub fn Car.kind(self) -> Stock {
  if @stock == :engine { :sleeper } else { @stock }
}

pub fn Car.line(self, name: Str = "Nº 1") -> Text {
  "{@kind().name}"
    + (if @is_named { " \"{name}\"" } else { "" })
    + setting("long", @long.map(long => Int(long)))
    + setting("bend", @bend.map(bend => 2 * Int(bend)))
    + setting("size", @size.map(size => Int(size) / 2))
    + setting("ink", percent(@ink))
    + "\n"
}

pub fn train(cars: [Car]) -> Text { cars.map(car => car.line()).join("") }

// As many of the lands as an engine and these cars can reach, called "Land 0", "Land 1" and so on.
pub fn route(lands: [Land], cars: [Car]) -> Text {
  var lines = ""
  for at, land in lands.first_items(cars.size + 1) {
    lines += "via \"Land {at}\""
      + (if land.mirrors { " mirrors" } else { "" })
      + setting("shrinks", percent(land.shrinks))
      + setting("grows", land.grows.map(grows => Int(grows) % 40))
      + setting("turns", land.turns.map(turns => 2 * Int(turns)))
      + setting("rattles", percent(land.rattles))
      + "\n"
  }

  lines
}

pub fn source(cars: [Car], lands: [Land]) -> Text { "engine\n{train(cars)}{route(lands, cars)}" }

// A journey whose pen hardly travels, so that figures pile up. It may start at the sheet's edge.
pub data Huddle { engine: (u8, u8), cars: Cars, lands: Lands, edge: i8? }

// Each carriage moves the pen less than `reach`.
pub fn Huddle.source(self, reach: u8) -> Text {
  x = @edge.map(offset => Int(offset) / 4) else 600
  huddled = @cars.map(car => Car { ..car, long: (car.long else 0) % reach })
  "from x {x}\nengine long {@engine.0 % 24} size {@engine.1 % 12}\n"
    + train(huddled)
    + route(@lands, @cars)
}

pub fn unicode_spaces() -> List<Char> {
  ranges = unicode.category_ranges("Zs") else panic("it's a category")
  var spaces = List<Char>()
  for range in ranges.chunks(2) {
    for code in range[0]..=range[1] { spaces.push(Char.of(u32(code)) else panic("it's a space")) }
  }

  spaces
}

// Changes the plain spaces outside quotes for the kinds that `choices` pick, in turn.
pub fn respaced(source: Str, choices: [u8]) -> Text {
  spaces = unicode_spaces()
  var changed = "", is_quoted = false, count = 0
  for character in source.chars {
    if character == '"' { is_quoted = not is_quoted }
    if character == '\n' { is_quoted = false }
    if character == ' ' and not is_quoted and not choices.is_empty() {
      changed.push_char(spaces[Int(choices[count % choices.size]) % spaces.size])
      count += 1
    } else {
      changed.push_char(character)
    }
  }

  changed
}
