// The conductor's log: what became of each move's dots.
import parallel
import ./clock
import ./halftone { Plate }
import ./hiding { Loss }
import ./journey { Journey }
import ./timetable
import ./travel { Move, Turn }
import ./view { View }

// All that's said of one move.
pub data Line { turn: Turn, shown: Int, loss: Loss? }

// A line for each move that the view picks, in the night's order. `plate` has the whole night.
pub fn lines(moves: [Move], plate: Plate, legs: Size, view: View) -> List<Line> {
  var shown = Map<Turn, Int>()
  for turn in plate.owners() { shown.increment(turn) }

  picked = moves.filter(move => view.picks(move.turn(), legs))
  parallel.map(picked, move => Line {
    turn: move.turn(),
    shown: shown.get(move.turn()) else 0,
    loss: hiding.loss(plate, move),
  })
}

pub fn total(lines: [Line]) -> Int { lines.sum(line => line.shown) }

fn time(journey: Journey, turn: Turn) -> Text {
  clock.text(clock.time_of(turn.leg, journey.train.size))
}

fn Line.worded(self, journey: Journey) -> Text {
  carriage = journey.train[@turn.position]
  hidden = match @loss {
    some(Loss { dots, most_behind }) =>
      "{dots} hidden, most behind No. {most_behind.position + 1} at {time(journey, most_behind)}"
    none => "0 hidden"
  }

  "  No. {@turn.position + 1} {timetable.label(carriage)}, line {carriage.line}: {@shown} shown, {hidden}\n"
}

// The log repeats a name in every country, so it's passed on in pieces and never held whole.
pub fn write<E>(journey: Journey, lines: [Line], add: fn([u8]) fails E) {
  for at, line in lines {
    if at == 0 or lines[at - 1].turn.leg != line.turn.leg {
      add("{time(journey, line.turn)} {journey.country(line.turn.leg).name}\n")
    }

    add(line.worded(journey))
  }

  add("Total: {total(lines)} shown\n")
}
