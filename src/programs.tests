// Writes valid programs from generated values, for the tests of other modules.
import ./journey { Stock }

pub data Car { stock: Stock, long: u8?, bend: i8?, size: u8?, ink: u8?, is_named: Bool }
pub type Cars = List<Car> where it.size <= 5

pub data Land { mirrors: Bool, shrinks: u8?, grows: u8?, turns: i8?, rattles: u8? }
pub type Lands = List<Land> where 1 <= it.size <= 4

fn setting(name: Str, value: Int?) -> Text {
  if value is some(number) { " {name} {number}" } else { "" }
}

fn percent(value: u8?) -> Int? { value.map(number => Int(number) % 101) }

// A train has only one engine, so a generated one stands for a sleeper.
pub fn Car.kind(self) -> Stock {
  if @stock == :engine { :sleeper } else { @stock }
}

pub fn Car.line(self, name: Str = "Nº 1") -> Text {
  "{@kind().name}"
    + (if @is_named { " \"{name}\"" } else { "" })
    + setting("long", @long.map(long => Int(long)))
    + setting("bend", @bend.map(bend => 2 * Int(bend)))
    + setting("size", @size.map(size => Int(size) / 2))
    + setting("ink", percent(@ink))
    + "\n"
}

pub fn train(cars: [Car]) -> Text { cars.map(car => car.line()).join("") }

// The countries are called "Land 0", "Land 1" and so on.
pub fn route(lands: [Land]) -> Text {
  var lines = ""
  for at, land in lands {
    lines += "via \"Land {at}\""
      + (if land.mirrors { " mirrors" } else { "" })
      + setting("shrinks", percent(land.shrinks))
      + setting("grows", land.grows.map(grows => Int(grows) % 40))
      + setting("turns", land.turns.map(turns => 2 * Int(turns)))
      + setting("rattles", percent(land.rattles))
      + "\n"
  }

  lines
}
