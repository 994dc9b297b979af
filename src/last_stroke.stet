// Finds whether the engine's last stroke is wholly hidden, and which move hid it.
import ./halftone { Column, Plate, Row }
import ./losses
import ./journey { Journey }
import ./travel { Move, Turn }

spec fn has_dots(plate: Plate) -> Bool {
  any row: Row, column: Column { plate.dot(row, column) is not none }
}

// If the stroke has lost dots and kept none, returns the move that took the most, or the earliest
// of those that did.
pub fn hider(plate: Plate, stroke: Move) -> Turn? {
  claim terminates

  spec bare = halftone.print([stroke])
  claim (result is not none)
    == ((every row: Row, column: Column { plate.dot(row, column)?.turn() != stroke.turn() })
      and any row: Row, column: Column {
        bare.dot(row, column) is not none
          and plate.dot(row, column) is some(dot)
          and dot.turn() < stroke.turn()
      })

  if plate.owners().has(stroke.turn()) { return none }
  losses.loss(plate, stroke)?.most_behind
}

// The last stroke is called hidden just if it would print a dot on a bare sheet, and the moves
// before it have taken every such dot.
pub proof fn hidden_exactly_when_it_is(journey: Journey) {
  spec moves = travel.moves(journey)
  spec stroke = moves[moves.size - 1]
  spec bare = halftone.print([stroke])
  spec earlier = halftone.print(moves[..moves.size - 1])
  claim (hider(halftone.print(moves), stroke) is not none)
    == (has_dots(bare) and every row: Row, column: Column {
      if bare.dot(row, column) is not none { earlier.dot(row, column) is not none }
    })
}
