import ./journey { Carriage }

fn journey_of(acts: [Act], route: List<Country>) -> Journey {
  Journey {
    title: "Test",
    departure: Departure { x: 0, y: 0 },
    train: ([Act.standard(:engine)] + acts).map(act => Carriage { act, line: 1 }),
    route,
  }
}

fn plain() -> Country { Country { name: "Plain" } }

fn ends_at(move: Move, x: F64, y: F64) -> Bool { move.track.end().distance(Point { x, y }) < 0.001 }

// A quarter of a circle whose radius is 100.
const quarter = Act { stock: :sleeper, long: 25 * tau, bend: 90, size: 10 }

test "each border takes the last carriage" {
  made = moves(journey_of([Act.standard(:dining), Act.standard(:mail)], [plain()]))
  expect made.map(move => "{move.leg} {move.stock.name}").join(", ")
    == "0 engine, 0 dining, 0 mail, 1 engine, 1 dining, 2 engine"
}

test "a sleeper bends to its right, or to its left in a mirror" {
  expect ends_at(moves(journey_of([quarter], [plain()]))[1], 160, 100)
  expect ends_at(moves(journey_of([quarter], [Country { ..plain(), mirrors: true }]))[1], 160, -100)
}

test "customs add up, and a short route starts again" {
  route: List<Country> = [Country { ..plain(), zoom: 0.5 }, Country { ..plain(), turn: 90 }]
  made = moves(journey_of([Act.standard(:dining), Act.standard(:mail)], route))
  expect ends_at(made[0], 30, 0) and ends_at(made[3], 30, 30) and ends_at(made[5], 30, 45)
}

test "a second mirror undoes the first, and neither reverses a country's turn" {
  made = moves(journey_of([quarter, quarter], [Country { ..plain(), mirrors: true, turn: 90 }]))
  expect ends_at(made[0], 0, 60)
  expect made.map(move => move.is_mirrored) == [true, true, true, false, false, true]
}

test "rough track varies the sizes in its own country, and leaves the pen's path alone" {
  smooth = moves(journey_of([quarter, quarter], [plain(), plain()]))
  rough = moves(journey_of([quarter, quarter], [Country { ..plain(), rattle: 0.5 }, plain()]))
  expect rough.map(move => move.track) == smooth.map(move => move.track)
  expect rough[1].size != rough[2].size and rough[1..3].all(move => 5 <= move.size <= 15)
  expect rough[4].size == 10
}

test "rough track makes some figures larger and some smaller" {
  rough = moves(journey_of(List.filled(8, quarter), [Country { ..plain(), rattle: 0.5 }]))
  sizes = rough.filter(move => move.stock == :sleeper).map(move => move.size)
  expect sizes.any(size => size < 7) and sizes.any(size => size > 13)
}

test "a shunter extends the main line, and sends the rest of the train down a branch" {
  shunter = Act { stock: :shunter, long: 10, bend: 90, size: 1 }
  branch = Act { ..quarter, long: 100, bend: 0 }
  made = moves(journey_of([shunter, branch], [plain(), Country { ..plain(), turn: -90 }]))
  expect ends_at(made[1], 70, 0) and ends_at(made[2], 70, 100)

  // The engine carries on from the branch's tip, and the country has turned the main line too.
  expect ends_at(made[3], 130, 100) and ends_at(made[4], 70, -10)
}

type Curves = List<(u8, i8)> where it.size < 1000

test "the pen never jumps without a shunter" (settings: Curves, turn: i8, mirrors: Bool) {
  acts = settings.map(((long, bend)) => Act { ..quarter, long: F64(long), bend: F64(bend) })
  made = moves(journey_of(acts, [Country { ..plain(), zoom: 0.9, turn: F64(turn), mirrors }]))
  for at in 1..made.size { expect made[at].track.start == made[at - 1].track.end() }
}

// The claims take it on trust that a track ends where `Arc.end` says. This walker knows no formula
// for an arc, and takes many short steps. Its bearing is in degrees from the x axis.
data Walker { x: F64, y: F64, bearing: F64 }

fn Walker.walk(edit self, length: F64, bend: F64) {
  for _ in 0..500 {
    @bearing += bend / 1000
    @x += length / 500 * @bearing.to_radians().cos()
    @y += length / 500 * @bearing.to_radians().sin()
    @bearing += bend / 1000
  }
}

data Wagon { is_shunter: Bool, long: u8, bend: i8 }
type Wagons = List<Wagon> where it.size <= 12
data Border { mirrors: Bool, growth: i8, turn: i8 }
type Borders = List<Border> where 1 <= it.size <= 4

test "every move ends where a walker who follows the README arrives" (
  wagons: Wagons,
  borders: Borders,
) {
  acts = wagons.map(wagon => Act {
    stock: if wagon.is_shunter { :shunter } else { :sleeper },
    long: F64(wagon.long),
    bend: F64(wagon.bend) * 2.8,
    size: 1,
  })

  route = borders.map(border => Country {
    ..plain(),
    mirrors: border.mirrors,
    zoom: 1 + F64(border.growth) / 1000,
    turn: F64(border.turn) * 2.8,
  })

  journey = journey_of(acts, route)
  made = moves(journey)
  var train = copy journey.train, walker = Walker { x: 0, y: 0, bearing: 0 }
  var main_line: Walker? = none, scale = 1.0, side = 1.0, borders_passed = 0, at = 0
  while not train.is_empty() {
    country = route[borders_passed % route.size]
    scale *= country.zoom
    if country.mirrors { side = -side }
    walker.bearing += country.turn
    if edit main_line is some(line) { line.bearing += country.turn }
    for Carriage { act, .. } in train {
      if act.stock == :shunter {
        walker = main_line else walker
        walker.walk(act.long * scale, 0)
        main_line = copy walker
        walker.bearing += act.bend * side
      } else {
        walker.walk(act.long * scale, act.bend * side)
      }

      expect made[at].track.end().distance(Point { x: walker.x, y: walker.y }) < 0.1
      at += 1
    }

    _ = train.pop()
    borders_passed += 1
  }

  expect made.size == at
}
