// The engine's last stroke slips behind earlier figures like any other. This finds what hid it.
import ./halftone { Column, Plate, Row, column_count, row_count }
import ./journey { Journey }
import ./travel { Move }

// Names one move: that of the carriage at `position`, in the country of `leg`.
pub data Turn { leg: Size, position: Size }

spec fn has_dots(plate: Plate) -> Bool {
  any row: Row, column: Column { plate.dot(row, column) is not none }
}

// Whose dot is here, if it's from a country before that of `leg`.
fn taker(plate: Plate, leg: Size, row: Row, column: Column) -> Turn? {
  dot = try plate.dot(row, column)
  if dot.leg < leg { Turn { leg: dot.leg, position: dot.position } } else { none }
}

// If the stroke has dots and earlier countries took them all, returns the move that took the most,
// or the earliest of those that did.
pub fn hider(plate: Plate, stroke: Move) -> Turn? {
  claim terminates

  spec bare = halftone.print([stroke])
  claim (result is not none)
    == (has_dots(bare) and every row: Row, column: Column {
      if bare.dot(row, column) is not none { taker(plate, stroke.leg, row, column) is not none }
    })

  alone = halftone.print([stroke])
  var taken = Map<Turn, Int>()
  for row in 0..row_count {
    invariant taken.is_empty() == every r: Row, c: Column { r >= row or alone.dot(r, c) is none }

    for column in 0..column_count {
      invariant taken.is_empty()
        == every r: Row, c: Column { (r, c) >= (row, column) or alone.dot(r, c) is none }

      invariant every r: Row, c: Column {
        (r, c) >= (row, column)
          or alone.dot(r, c) is none
          or taker(plate, stroke.leg, r, c) is not none
      }

      if alone.dot(row, column) is none { continue }
      taken.increment(try taker(plate, stroke.leg, row, column))
    }
  }

  taken.entry_list().max_by(entry => (entry.value, -entry.key.leg, -entry.key.position))?.key
}

// The last stroke is called hidden just if it would print a dot on a bare sheet, and the moves
// before it have taken every such dot.
pub proof fn hidden_exactly_when_it_is(journey: Journey) {
  spec moves = travel.moves(journey)
  spec stroke = moves[moves.size - 1]
  spec bare = halftone.print([stroke])
  spec earlier = halftone.print(moves[..moves.size - 1])
  claim (hider(halftone.print(moves), stroke) is not none)
    == (has_dots(bare) and every row: Row, column: Column {
      if bare.dot(row, column) is not none { earlier.dot(row, column) is not none }
    })
}
