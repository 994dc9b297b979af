import ./journey { Act, Carriage, Country, Departure, Journey, Stock }

data Sketch { stock: Stock, long: u8, bend: i8, size: u8 }

fn Sketch.carriage(self) -> Carriage {
  Carriage { act: Act { stock: @stock, long: F64(@long), bend: F64(@bend), size: F64(@size) / 3 } }
}

type Sketches = List<Sketch> where it.size <= 3

fn moves_of(sketches: [Sketch], departure: Departure = Departure {}) -> List<Move> {
  travel.moves(Journey {
    title: "Test",
    departure,
    train: [Carriage { act: Act.standard(:engine) }] + sketches.map(sketch => sketch.carriage()),
    route: [Country { name: "Bohemia", mirrors: true, zoom: 0.9, turn: 50 }],
  })
}

// The plain version asks every move about every dot of a row, and knows nothing of bounds.
test "each dot belongs to the first move that inks it, even at the sheet's edges" (
  sketches: Sketches,
  is_at_top_left: Bool,
  first_row: u8,
) {
  corner = if is_at_top_left { Departure { x: -5, y: 5 } } else { Departure { x: 1150, y: 895 } }
  moves = moves_of(sketches, corner)
  plate = print(moves)
  for row in Int(first_row) % 11..row_count by 11 {
    for column in 0..column_count {
      expect plate.dot(row, column) == moves.filter_map(move => dot_at(move, row, column)).first()
    }
  }
}

test "changing a carriage leaves the dots of the earlier moves as they were" (
  ahead: Sketches,
  before: Sketch,
  after: Sketch,
) {
  first = print(moves_of(ahead + [before]))
  second = print(moves_of(ahead + [after]))
  var kept = 0
  for row in 0..row_count {
    for column in 0..column_count {
      if first.dot(row, column) is some(dot) and dot.leg == 0 and dot.position <= ahead.size {
        expect second.dot(row, column) == dot
        kept += 1
      }
    }
  }

  expect kept > 0
}

test "dots thin toward dawn" {
  expect List.filled_by(5, leg => dot_radius(100, leg, 5)) == [26, 23, 20, 17, 14]
  expect dot_radius(100, 0, 1) == 26 and dot_radius(faintest_tone, 4, 5) == 2
}
