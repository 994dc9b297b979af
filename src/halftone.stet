// Prints moves through a newspaper's screen: a fixed lattice of dots at 45 degrees, whose sizes
// stand for tones. The first move to reach a dot keeps it, so later figures slip behind earlier
// ones.
import ./figures { faintest_tone }
import ./geometry { Point }
import ./journey { Journey }
import ./travel { Move, Turn }

pub const sheet_width = 1200
pub const sheet_height = 900

// Rows are this far apart. The dots in a row are twice as far, and odd rows are set over by half.
const pitch = 3
pub const row_count = sheet_height / pitch
pub const column_count = sheet_width / (2 * pitch)

pub type Row = Int where 0 <= it < row_count
pub type Column = Int where 0 <= it < column_count

pub fn center(row: Row, column: Column) -> (Int, Int) {
  ((2 * column + row % 2) * pitch, row * pitch)
}

// A tone that's strong enough to print, as a percentage.
pub type Tone = Int where faintest_tone <= it <= 100

// In tenths of a unit. The largest dots overlap, but leave pinholes of paper between them.
pub type Radius = Int where 1 <= it <= 26

// How far the night has gone, from 0 in the first country to 100 in the last.
pub fn dawn(leg: Size, legs: Size) -> Int {
  require leg < legs

  if leg == 0 { 0 } else { 100 * leg / (legs - 1) }
}

// A dot's area follows its tone, and by dawn is down to three tenths of what it was at dusk.
pub fn dot_radius(tone: Tone, leg: Size, legs: Size) -> Radius {
  require leg < legs

  darkness = 1000 - 7 * dawn(leg, legs)
  (26 * 26 * tone * darkness / 100_000).isqrt()
}

// A printed dot, and the move that it belongs to.
pub data Dot { leg: Size, position: Size, tone: Tone }

pub fn Dot.turn(self) -> Turn { Turn { leg: @leg, position: @position } }

// With a second caller it would no longer be inlined, and printing would be up to a tenth slower.
inline fn dot_at(move: Move, row: Row, column: Column) -> Dot? {
  (x, y) = center(row, column)
  percent = (100 * figures.tone(move, Point { x: F64(x), y: F64(y) })).round()
  tone = try Tone.of(percent.to_int_clamped(0, 100))
  Dot { leg: move.leg, position: move.position, tone }
}

// The rows and columns that a move might ink. The ends are exclusive.
data Window { top: Int, bottom: Int, left: Int, right: Int }

fn window(move: Move) -> Window {
  bounds = figures.bounds(move)
  Window {
    top: (bounds.top / F64(pitch)).to_int_clamped(0, row_count),
    bottom: (bounds.bottom / F64(pitch) + 1).to_int_clamped(0, row_count),
    left: (bounds.left / F64(2 * pitch)).to_int_clamped(0, column_count),
    right: (bounds.right / F64(2 * pitch) + 1).to_int_clamped(0, column_count),
  }
}

pub type Plate { rows: List<List<Dot?>> }
  claim @rows.size == row_count and every dots in @rows { dots.size == column_count }

fn Plate.new() -> Plate {
  Plate { rows: List.filled(row_count, List.filled(column_count, none)) }
}

pub fn Plate.dot(self, row: Row, column: Column) -> Dot? { @rows[row][column] }

// Every dot comes from one of the first `legs` countries.
pub spec fn Plate.is_within(self, legs: Int) -> Bool {
  every row: Row, column: Column {
    if @dot(row, column) is some(dot) { dot.leg < legs }
  }
}

// The move that each printed dot belongs to, with one item for each dot.
pub fn Plate.owners(self) -> List<Turn> {
  claim every turn: Turn {
    result.has(turn) == any row: Row, column: Column { @dot(row, column)?.turn() == turn }
  }

  @rows.flat_map(dots => dots.filter_map(dot => dot?.turn()))
}

// The owners of the dots in the rows above `row`, and in that row to the left of `column`.
pub spec fn Plate.owners_before(self, row: Int, column: Int) -> List<Turn> {
  above = @rows[..row.clamp(0, row_count)].flat_map(dots => dots.filter_map(dot => dot?.turn()))
  if not (0 <= row < row_count and 0 <= column <= column_count) { return above }
  above + @rows[row][..column].filter_map(dot => dot?.turn())
}

// The dot that a move would print here on bare paper.
spec fn impression(move: Move, row: Row, column: Column) -> Dot? {
  reach = window(move)
  if reach.top <= row < reach.bottom and reach.left <= column < reach.right {
    dot_at(move, row, column)
  } else {
    none
  }
}

spec fn first_impression(moves: [Move], row: Row, column: Column) -> Dot? {
  claim if result is some(dot) {
    any move in moves { dot.leg == move.leg and dot.position == move.position }
  }

  last = moves.last() else return none
  first_impression(moves[..moves.size - 1], row, column) else impression(last, row, column)
}

fn press_row(edit dots: [Dot?], move: Move, row: Row, reach: Window) {
  require dots.size == column_count, 0 <= reach.left, reach.right <= column_count
  claim every column in 0..column_count {
    dots[column]
      == if reach.left <= column < reach.right {
        (old dots)[column] else dot_at(move, row, column)
      } else {
        (old dots)[column]
      }
  }

  for column in reach.left..reach.right {
    if dots[column] is none { dots[column] = dot_at(move, row, column) }
  }
}

fn Plate.press(edit self, move: Move) {
  claim every row: Row, column: Column {
    @dot(row, column) == ((old self).dot(row, column) else impression(move, row, column))
  }

  reach = window(move)
  for row in reach.top..reach.bottom { press_row(edit @rows[row], move, row, reach) }
}

pub fn print(moves: [Move]) -> Plate {
  claim terminates
  claim every row: Row, column: Column {
    result.dot(row, column) == first_impression(moves, row, column)
  }

  var plate = Plate.new()
  for move in moves { plate.press(move) }

  plate
}

spec fn Plate.hides(self, move: Move, row: Row, column: Column) -> Bool {
  impression(move, row, column) is not none
    and @dot(row, column) is some(dot)
    and dot.turn() < move.turn()
}

// For each dot that a move would print on bare paper, but that an earlier move has, that move.
pub fn Plate.takers(self, move: Move) -> List<Turn> {
  claim every turn in result { turn < move.turn() }
  claim result.is_empty() == every row: Row, column: Column { not @hides(move, row, column) }

  var found = List<Turn>()
  reach = window(move)
  for row in reach.top..reach.bottom {
    invariant found.is_empty() == every r: Row, c: Column { r >= row or not @hides(move, r, c) }

    for column in reach.left..reach.right {
      invariant found.is_empty()
        == every r: Row, c: Column { (r, c) >= (row, column) or not @hides(move, r, c) }

      // A tone is slow to work out, so this asks only about the dots that `press` passed over.
      dot = @dot(row, column) else continue
      if dot.turn() < move.turn() and dot_at(move, row, column) is not none {
        found.push(dot.turn())
      }
    }
  }

  found
}

proof fn first_impressions_last(moves: [Move], count: Int, row: Row, column: Column) {
  require 0 <= count <= moves.size
  claim if first_impression(moves[..count], row, column) is some(dot) {
    first_impression(moves, row, column) == dot
  }

  if count < moves.size {
    first_impressions_last(moves[..moves.size - 1], count, row, column)
  }
}

// Change the carriage at `position`, and any behind it. Every dot that was printed before its first
// move is still there, just as it was, when the changed journey is over.
pub proof fn earlier_dots_are_kept(
  before: Journey,
  after: Journey,
  position: Size,
  row: Row,
  column: Column,
) {
  require travel.begin_alike(before, after, position)
  claim if print(travel.moves(before)[..position]).dot(row, column) is some(dot) {
    print(travel.moves(after)).dot(row, column) == dot
  }

  travel.earlier_moves_are_kept(before, after, position)
  first_impressions_last(travel.moves(after), position, row, column)
}

// A tone never prints heavier later in the night, and at dawn it prints lighter than at dusk.
pub proof fn dots_thin_toward_dawn(tone: Tone, earlier: Size, later: Size, legs: Size) {
  require earlier < later < legs
  claim dot_radius(tone, later, legs) <= dot_radius(tone, earlier, legs)
  claim dot_radius(tone, legs - 1, legs) < dot_radius(tone, 0, legs)
}
