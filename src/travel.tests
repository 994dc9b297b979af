import ./journey { Carriage }

fn journey_of(acts: [Act], route: List<Country>) -> Journey {
  Journey {
    title: "Test",
    departure: Departure { x: 0, y: 0 },
    train: ([Act.standard(:engine)] + acts).map(act => Carriage { act }),
    route,
  }
}

fn plain() -> Country { Country { name: "Plain" } }

fn ends_at(move: Move, x: F64, y: F64) -> Bool { move.track.end().distance(Point { x, y }) < 0.001 }

// A quarter of a circle whose radius is 100.
const quarter = Act { stock: :sleeper, long: 25 * tau, bend: 90, size: 10 }

test "each border takes the last carriage" {
  made = moves(journey_of([Act.standard(:dining), Act.standard(:mail)], [plain()]))
  expect made.map(move => "{move.leg} {move.stock.name}").join(", ")
    == "0 engine, 0 dining, 0 mail, 1 engine, 1 dining, 2 engine"
}

test "a sleeper bends to its right, or to its left in a mirror" {
  expect ends_at(moves(journey_of([quarter], [plain()]))[1], 160, 100)
  expect ends_at(moves(journey_of([quarter], [Country { ..plain(), mirrors: true }]))[1], 160, -100)
}

test "customs add up, and a short route starts again" {
  route: List<Country> = [Country { ..plain(), zoom: 0.5 }, Country { ..plain(), turn: 90 }]
  made = moves(journey_of([Act.standard(:dining), Act.standard(:mail)], route))
  expect ends_at(made[0], 30, 0) and ends_at(made[3], 30, 30) and ends_at(made[5], 30, 45)
}

test "a second mirror undoes the first, and neither reverses a country's turn" {
  made = moves(journey_of([quarter, quarter], [Country { ..plain(), mirrors: true, turn: 90 }]))
  expect ends_at(made[0], 0, 60)
  expect made.map(move => move.is_mirrored) == [true, true, true, false, false, true]
}

test "rough track varies the sizes in its own country, and leaves the pen's path alone" {
  smooth = moves(journey_of([quarter, quarter], [plain(), plain()]))
  rough = moves(journey_of([quarter, quarter], [Country { ..plain(), rattle: 0.5 }, plain()]))
  expect rough.map(move => move.track) == smooth.map(move => move.track)
  expect rough[1].size != rough[2].size and rough[1..3].all(move => 5 <= move.size <= 15)
  expect rough[4].size == 10
}

test "a shunter extends the main line, and sends the rest of the train down a branch" {
  shunter = Act { stock: :shunter, long: 10, bend: 90, size: 1 }
  branch = Act { ..quarter, long: 100, bend: 0 }
  made = moves(journey_of([shunter, branch], [plain(), Country { ..plain(), turn: -90 }]))
  expect ends_at(made[1], 70, 0) and ends_at(made[2], 70, 100)

  // The engine carries on from the branch's tip, and the country has turned the main line too.
  expect ends_at(made[3], 130, 100) and ends_at(made[4], 70, -10)
}

test "the pen never jumps without a shunter" (settings: List<(u8, i8)>, turn: i8, mirrors: Bool) {
  acts = settings.map(((long, bend)) => Act { ..quarter, long: F64(long), bend: F64(bend) })
  made = moves(journey_of(acts, [Country { ..plain(), zoom: 0.9, turn: F64(turn), mirrors }]))
  for at in 1..made.size { expect made[at].track.start == made[at - 1].track.end() }
}
