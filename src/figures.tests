import ./journey { Stock }

fn move_of(stock: Stock, length: F64, bend: F64, size: F64) -> Move {
  track = Arc { start: Point { x: 0, y: 0 }, heading: 0, length, bend: bend.to_radians() }
  Move { leg: 0, position: 1, stock, track, size, ink: 100, is_mirrored: false }
}

fn tone_at(move: Move, x: F64, y: F64) -> F64 { tone(move, Point { x, y }) }

test "the engine draws one even stroke" {
  move = move_of(:engine, 100, 0, 10)
  for x in [0.0, 50, 100] { expect tone_at(move, x, 3) == 1 and tone_at(move, x, 7) == 0 }
  expect tone_at(move, 107, 0) == 0
}

test "a sleeper follows its curve, and is widest in the middle" {
  move = move_of(:sleeper, 100 * pi, each(180.0, -180.0), 20)
  side = move.track.bend.sign()
  expect tone_at(move, 107, 100 * side) == 1 and tone_at(move, 0, 7) == 0
  expect tone_at(move, 100, -100 * side) == 0 and tone_at(move, -100, 100 * side) == 0
}

test "a dining car blooms where the pen arrives, and is darker away from the light" {
  move = move_of(:dining, 100, 0, 40)
  expect 0 < tone_at(move, 86, -16) < tone_at(move, 120, 20)
  expect tone_at(move, 0, 0) == 0 and tone_at(move, 143, 0) == 0
}

fn speckled(move: Move) -> List<Bool> {
  List.filled_by(10_000, at => tone_at(move, F64(at % 100 - 50), F64(at / 100 - 50)) > 0)
}

test "a mail van scatters a few specks, and different ones in each country" {
  move = move_of(:mail, 0, 0, 50)
  expect 200 < speckled(move).count(is_inked => is_inked) < 800
  expect speckled(move) != speckled(Move { ..move, leg: 1 })
}

test "an observation car has a leaf on each side of its stem" {
  move = move_of(:observation, 100, 0, 60)
  expect tone_at(move, 16, 25) > 0 and tone_at(move, 16, -25) > 0 and tone_at(move, 90, 0) > 0
  expect tone_at(move, 60, 20) == 0
}

test "a coal wagon's peak is on the pen's left, or its right in a mirror" {
  move = move_of(:coal, 100, 0, 100)
  mirrored = Move { ..move, is_mirrored: true }
  expect tone_at(move, 50, -80) > 0 and tone_at(move, 50, 80) == 0
  expect tone_at(mirrored, 50, -80) == 0 and tone_at(mirrored, 50, 80) > 0
}

test "a tank wagon's ring is hollow, and the guard's lamp has rays" {
  tank = move_of(:tank, 0, 0, 50)
  expect tone_at(tank, 47, 0) == 1 and tone_at(tank, 0, 0) == 0
  guard = move_of(:guard, 0, 0, 50)
  expect tone_at(guard, 30, 0) == 1 and tone_at(guard, 10, 10) > 0 and tone_at(guard, 30, 15) == 0
}

test "a figure's tones are in range, and it stays within its bounds" (
  stock: Stock,
  length: u8,
  bend: i8,
  size: u8,
  heading: u8,
  is_mirrored: Bool,
  paleness: u8,
) {
  var move = Move { ..move_of(stock, F64(length), F64(bend) * 2.8, F64(size) / 2), is_mirrored }
  move.track.heading = F64(heading) / 40
  move.ink = F64(100 - Int(paleness) % 101)
  box = bounds(move)
  for row in -40..=40 {
    for column in -40..=40 {
      point = Point { x: F64(column) * 9, y: F64(row) * 9 }
      found = tone(move, point)
      expect 0 <= found <= 1
      if found > 0 { expect box.joined(Bounds.around(point, 0)) == box }
    }
  }
}

test "a hairline is still a hairline when its curve is vast" {
  move = move_of(:sleeper, 1e14, 0.01, 0)
  expect tone_at(move, 300, 0) > 0.5 and tone_at(move, 300, 12) == 0
  expect tone_at(move, -12, 0) == 0
}

type Power = Int where 12 <= it <= 110
type Degrees = Int where -360 <= it <= 360

// The longest move that a program can make is about 10^110.
test "near its start, a vast curve prints as a straight line does" (
  power: Power,
  bend: Degrees,
  ahead: i8,
  aside: i8,
) {
  stock = each(Stock.sleeper, Stock.observation)
  length = F64.from_decimal(1, power)
  point = Point { x: F64(ahead), y: F64(aside) / 16 }
  degrees = F64(bend) / each(1.0, 10_000.0)
  var straight = move_of(stock, length, 0, 0)
  if degrees.abs() == 360 { straight.track.start.x = -200 }  // A full circle comes up from behind.
  expect (tone(move_of(stock, length, degrees, 0), point) - tone(straight, point)).abs() < 0.001
}

test "a curve that's too short to have a radius prints as a point does" {
  move = move_of(:sleeper, each(5e-324, 1e-310, 1e-200), each(360.0, -1.0), 0)
  (x, y) = each((0.0, 0.0), (2.0, 0.0), (-1.0, 2.0))
  expect tone_at(move, x, y) == tone_at(move_of(:sleeper, 0, 0, 0), x, y)
}

// Discs are lit from the sheet's corner, and specks are seeded by the sheet, so neither turns.
test "a figure goes wherever the pen takes it" (
  stock: Stock,
  length: u8,
  bend: i8,
  size: u8,
  heading: u8,
) {
  move = move_of(stock, F64(length), F64(bend) * 2.8, F64(size) / 2)
  track = Arc { ..move.track, start: Point { x: 70, y: -30 }, heading: F64(heading) / 40 }
  at_the_end = Move { ..move, track: Arc { start: track.end(), heading: 0, length: 0, bend: 0 } }
  for row in -15..=15 {
    for column in -15..=15 {
      point =
        track.point(0.75).plus(Point { x: F64(column) * 7.13 + 0.37, y: F64(row) * 7.13 + 0.21 })
      wanted = if stock is :dining | :mail {
        tone(at_the_end, point)
      } else {
        tone(move, point.seen_from(track.start, track.heading))
      }

      expect (tone(Move { ..move, track }, point) - wanted).abs() < 0.001
    }
  }
}

test "half the ink gives half the tone" {
  move = move_of(each(Stock.all), 40, 30, 60)
  var inked = 0
  for at in 0..10_000 {
    (x, y) = (F64(at % 100 - 30), F64(at / 100 - 50))
    full = tone_at(move, x, y)
    if full > 0.1 {
      expect (tone_at(Move { ..move, ink: 50 }, x, y) - full / 2).abs() < 0.001
      inked += 1
    }
  }

  expect inked > 100
}
