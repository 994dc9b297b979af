// Prints moves through a newspaper's screen: a fixed lattice of dots at 45 degrees, whose sizes
// stand for tones. The first move to reach a dot keeps it, so later figures slip behind earlier
// ones.
import ./figures
import ./geometry { Point }
import ./travel { Move }

pub const sheet_width = 1200
pub const sheet_height = 900

// Rows are this far apart. The dots in a row are twice as far, and odd rows are set over by half.
const pitch = 3
const row_count = sheet_height / pitch
const column_count = sheet_width / (2 * pitch)

pub type Row = Int where 0 <= it < row_count
pub type Column = Int where 0 <= it < column_count

fn center(row: Row, column: Column) -> (Int, Int) { ((2 * column + row % 2) * pitch, row * pitch) }

// A tone that's strong enough to print, as a percentage.
const faintest_tone = 4
pub type Tone = Int where faintest_tone <= it <= 100

// In tenths of a unit. The largest dots overlap, but leave pinholes of paper between them.
pub type Radius = Int where 1 <= it <= 26

// How far the night has gone, from 0 in the first country to 100 in the last.
pub fn dawn(leg: Size, legs: Size) -> Int {
  require leg < legs

  if leg == 0 { 0 } else { 100 * leg / (legs - 1) }
}

// A dot's area follows its tone, and by dawn is down to three tenths of what it was at dusk.
pub fn dot_radius(tone: Tone, leg: Size, legs: Size) -> Radius {
  require leg < legs

  darkness = 1000 - 7 * dawn(leg, legs)
  (26 * 26 * tone * darkness / 100_000).isqrt()
}

// A printed dot, and the move that it belongs to.
pub data Dot { leg: Size, position: Size, tone: Tone }

fn dot_at(move: Move, row: Row, column: Column) -> Dot? {
  (x, y) = center(row, column)
  percent = (100 * figures.tone(move, Point { x: F64(x), y: F64(y) })).round()
  tone = try Tone.of(percent.to_int_clamped(0, 100))
  Dot { leg: move.leg, position: move.position, tone }
}

// The rows and columns that a move might ink. The ends are exclusive.
data Window { top: Int, bottom: Int, left: Int, right: Int }

fn window(move: Move) -> Window {
  bounds = figures.bounds(move)
  Window {
    top: (bounds.top / F64(pitch)).to_int_clamped(0, row_count),
    bottom: (bounds.bottom / F64(pitch) + 1).to_int_clamped(0, row_count),
    left: (bounds.left / F64(2 * pitch)).to_int_clamped(0, column_count),
    right: (bounds.right / F64(2 * pitch) + 1).to_int_clamped(0, column_count),
  }
}

pub type Plate { rows: List<List<Dot?>> }

fn Plate.new() -> Plate {
  Plate { rows: List.filled(row_count, List.filled(column_count, none)) }
}

pub fn Plate.dot(self, row: Row, column: Column) -> Dot? { @rows[row][column] }

// Visits the printed dots, each with its x and y on the sheet.
pub fn Plate.each_dot(self, visit: fn(Int, Int, Dot)) {
  for row in 0..row_count {
    for column in 0..column_count {
      (x, y) = center(row, column)
      if @dot(row, column) is some(dot) { visit(x, y, dot) }
    }
  }
}

fn Plate.press(edit self, move: Move) {
  reach = window(move)
  for row in reach.top..reach.bottom {
    edit dots = @rows[row]
    for column in reach.left..reach.right {
      if dots[column] is none { dots[column] = dot_at(move, row, column) }
    }
  }
}

pub fn print(moves: [Move]) -> Plate {
  var plate = Plate.new()
  for move in moves { plate.press(move) }
  plate
}
