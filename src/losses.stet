// Counts the dots that any move lost to earlier ones, and finds which of those took the most.
import ./halftone { Plate }
import ./travel { Move, Turn }

// `most_behind` is the move that took the most of the dots, or the earliest of those that did.
pub data Loss { dots: Size, most_behind: Turn } where dots > 0

// Returns none if no earlier move has a dot that this one would print on a bare sheet.
pub fn loss(plate: Plate, move: Move) -> Loss? {
  claim (result is none) == plate.takers(move).is_empty()
  claim if result is some(lost) { lost.most_behind < move.turn() }

  takers = plate.takers(move)
  var taken = Map<Turn, Int>()
  for turn in takers { taken.increment(turn) }

  most = try taken.entry_list().max_by(entry => (entry.value, -entry.key.leg, -entry.key.position))
  Loss { dots: takers.size, most_behind: most.key }
}
