// What a program says: a train, a list of countries and a place to start.

// The rolling stock, with the settings that a carriage has unless it gives its own.
pub table Stock | title: Str        | long: F64 | bend: F64 | size: F64 {
  engine        | "Engine"          | 60        | 0         | 5
  sleeper       | "Sleeper"         | 120       | 60        | 12
  dining        | "Dining car"      | 0         | 0         | 24
  mail          | "Mail van"        | 0         | 0         | 50
  observation   | "Observation car" | 30        | 0         | 50
  coal          | "Coal wagon"      | 110       | 0         | 100
  tank          | "Tank wagon"      | 0         | 0         | 40
  guard         | "Guard's van"     | 0         | 0         | 40
  shunter       | "Shunter"         | 50        | 60        | 6
}

// One drawing move. The pen travels `long` while it turns `bend` degrees to its right, and the
// stock decides what figure is left on the way. A shunter is the exception: see travel.stet.
pub data Act { stock: Stock, long: F64, bend: F64, size: F64, ink: F64 = 100 }

pub fn Act.standard(stock: Stock) -> Act {
  Act { stock, long: stock.long, bend: stock.bend, size: stock.size }
}

// `line` is where the program has it, counting from 1.
pub data Carriage { act: Act, name: Text? = none, line: Int }

pub data Country {
  name: Text,
  mirrors: Bool = false,
  zoom: F64 = 1,  // Below 1 shrinks, and above 1 grows.
  turn: F64 = 0,  // Degrees clockwise on the sheet, even for a mirrored train.
  // The most that a figure's size strays, as a fraction. It's for this country only.
  rattle: F64 = 0,
}

// `facing` is a compass bearing, and `scale` is a percentage.
pub data Departure { x: F64 = 600, y: F64 = 450, facing: F64 = 90, scale: F64 = 100 }

// The most vehicles in a train, counting the engine. Its moves grow with the square of its length.
pub const longest_train = 1000

pub data Journey { title: Text, departure: Departure, train: List<Carriage>, route: List<Country> }
  where 0 < train.size <= longest_train and train[0].act.stock == :engine and route.size > 0

// A leg is one performance, counted from 0. The route starts again if it's shorter than the train.
pub fn Journey.country(self, leg: Size) -> read Country { @route[leg % @route.size] }
