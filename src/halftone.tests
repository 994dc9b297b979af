import ./journey { Act, Carriage, Country, Departure, Journey, Stock }

// Visits the dots that these moves print, each with its x and y on the sheet.
pub fn each_dot(moves: [Move], visit: fn(Int, Int, Dot)) {
  plate = print(moves)
  for row in 0..row_count {
    for column in 0..column_count {
      (x, y) = center(row, column)
      if plate.dot(row, column) is some(dot) { visit(x, y, dot) }
    }
  }
}

data Sketch { stock: Stock, long: u8, bend: i8, size: u8 }

fn Sketch.carriage(self) -> Carriage {
  Carriage {
    act: Act { stock: @stock, long: F64(@long), bend: F64(@bend), size: F64(@size) / 3 },
    line: 1,
  }
}

type Sketches = List<Sketch> where it.size <= 3

fn moves_of(sketches: [Sketch], departure: Departure = Departure {}) -> List<Move> {
  travel.moves(Journey {
    title: "Test",
    departure,
    train: [Carriage { act: Act.standard(:engine), line: 1 }]
      + sketches.map(sketch => sketch.carriage()),
    route: [Country { name: "Bohemia", mirrors: true, zoom: 0.9, turn: 50 }],
  })
}

// The plain version asks every move about every dot of a row, and knows nothing of bounds.
test "each dot belongs to the first move that inks it, even at the sheet's edges" (
  sketches: Sketches,
  is_at_top_left: Bool,
  first_row: u8,
) {
  corner = if is_at_top_left { Departure { x: -5, y: 5 } } else { Departure { x: 1150, y: 895 } }
  moves = moves_of(sketches, corner)
  plate = print(moves)
  for row in Int(first_row) % 11..row_count by 11 {
    for column in 0..column_count {
      expect plate.dot(row, column) == moves.filter_map(move => dot_at(move, row, column)).first()
    }
  }
}

test "changing a carriage leaves the dots of the earlier moves as they were" (
  ahead: Sketches,
  before: Sketch,
  after: Sketch,
) {
  first = print(moves_of(ahead + [before]))
  second = print(moves_of(ahead + [after]))
  var kept = 0
  for row in 0..row_count {
    for column in 0..column_count {
      if first.dot(row, column) is some(dot) and dot.leg == 0 and dot.position <= ahead.size {
        expect second.dot(row, column) == dot
        kept += 1
      }
    }
  }

  expect kept > 0
}

test "dots thin toward dawn" {
  expect List.filled_by(5, leg => dot_radius(100, leg, 5)) == [26, 23, 20, 17, 14]
  expect dot_radius(100, 0, 1) == 26 and dot_radius(faintest_tone, 4, 5) == 2
}

const lines_and_discs: List<Stock> = [:engine, :sleeper, :shunter, :observation, :tank, :dining]

// The places along a figure where a reader would look for it.
fn course(move: Move) -> List<Point> {
  List.filled_by(21, step => match move.stock {
    :dining => move.track.end()
    :tank => move.track.end().plus(geometry.direction(F64(step)).times(move.size))
    else => move.track.point(F64(step) / 20)
  })
}

// The screen's dots are 3√2 apart, so a figure that shows has a dot near each of those places.
fn shows_throughout(move: Move) -> Bool {
  var dots = List<Point>()
  each_dot([move], (x, y, _) => dots.push(Point { x: F64(x), y: F64(y) }))
  reach = match move.stock {
    :dining => move.size + 3.5
    :tank => 0.07 * move.size + 3.5
    else => 3.5
  }

  course(move).all(place => dots.any(dot => dot.distance(place) <= reach))
}

fn lone_move(stock: Stock, track: geometry.Arc, size: F64, ink: Tone) -> Move {
  Move { leg: 0, position: 0, stock, track, size, ink: F64(ink), is_mirrored: false }
}

test "a line or a disc shows, however far it has shrunk and wherever it lies" (
  kind: u8,
  place: (u16, u16),
  heading: u8,
  bend: i8,
  long: u8,
  size: u8,
  halvings: u8,
  ink: Tone,
) {
  scale = 0.5.powi(if halvings < 240 { Int(halvings) % 12 } else { 70 * (Int(halvings) - 239) })
  track = geometry.Arc {
    start: Point { x: 400 + F64(place.0) / 163, y: 400 + F64(place.1) / 655 },
    heading: F64(heading) / 40,
    length: F64(long) * scale,
    bend: F64(bend) / 20.4,
  }

  stock = lines_and_discs[Int(kind) % lines_and_discs.size]
  expect shows_throughout(lone_move(stock, track, F64(size) / 2 * scale, ink))
}

test "a line or a disc shows even midway between four dots, and in the sheet's corners" {
  (x, y) = each((603.0, 450.0), (601.5, 451.5), (3.0, 6.0), (1197.0, 894.0))
  track = geometry.Arc { start: Point { x, y }, heading: 0, length: 0, bend: 0 }
  stock = lines_and_discs[each(0..lines_and_discs.size)]
  expect shows_throughout(lone_move(stock, track, each(0.0, 2.0), each(faintest_tone, 20, 100)))
}
