// The conductor's log: what became of each move's dots.
import parallel
import ./clock
import ./last_stroke
import ./halftone { Plate }
import ./losses { Loss }
import ./journey { Journey }
import ./timetable
import ./travel { Move, Turn }
import ./view { View }

// All that's said of one move.
pub data Line { turn: Turn, shown: Int, loss: Loss? }

pub data Logbook { lines: List<Line>, total: Int }

spec fn Line.is_within(self, legs: Int) -> Bool {
  @turn.leg + @turn.position < legs and if @loss is some(loss) { loss.most_behind.leg < legs }
}

spec fn is_in_order(moves: [Move]) -> Bool {
  every at in 1..moves.size { moves[at - 1].turn() < moves[at].turn() }
}

spec fn dots_of(owners: [Turn], turn: Turn) -> Int { owners.count(owner => owner == turn) }

fn dots_by_owner(owners: [Turn]) -> Map<Turn, Int> {
  claim every turn: Turn { (result.get(turn) else 0) == dots_of(owners, turn) }

  var counts = Map<Turn, Int>()
  for at, owner in owners {
    invariant every turn: Turn { (counts.get(turn) else 0) == dots_of(owners[..at], turn) }

    counts.increment(owner)
  }

  counts
}

// Finding a move's hidden dots takes about as long as printing it.
fn lines_for(moves: [Move], plate: Plate, shown: Map<Turn, Int>) -> List<Line> {
  claim result.size == moves.size
  claim every at, line in result {
    line.turn == moves[at].turn()
      and line.shown == (shown.get(line.turn) else 0)
      and line.loss == losses.loss(plate, moves[at])
  }

  parallel.map(moves, move => Line {
    turn: move.turn(),
    shown: shown.get(move.turn()) else 0,
    loss: losses.loss(plate, move),
  })
}

// A loop, since `sum` can't be proved not to overflow here.
fn total_of(lines: [Line]) -> Int {
  proved require every line in lines { line.shown >= 0 }
  proved require lines.sum(line => line.shown) <= Int.max_value()
  claim result == lines.sum(line => line.shown)

  var total = 0
  for line in lines { total += line.shown }

  total
}

// No two moves have the same turn, so no dot is counted twice.
proof fn shares_add_up(moves: [Move], owners: [Turn], legs: Size, view: View) {
  require is_in_order(moves)
  claim every move in moves { move.turn() <= moves[moves.size - 1].turn() }
  claim moves
      .filter(move => view.picks(move.turn(), legs))
      .sum(move => dots_of(owners, move.turn()))
    == owners.count(owner => view.picks(owner, legs) and moves.any(move => move.turn() == owner))

  if moves.last() is some(last) {
    spec earlier = moves[..moves.size - 1]
    shares_add_up(earlier, owners, legs, view)
    prove every move in earlier { move.turn() != last.turn() }
    prove owners.count(owner => view.picks(owner, legs) and moves.any(move => move.turn() == owner))
      == owners.count(
        owner => view.picks(owner, legs) and earlier.any(move => move.turn() == owner)
      ) + (if view.picks(last.turn(), legs) { dots_of(owners, last.turn()) } else { 0 })
  }
}

// A line for each move that the view picks, in the night's order. `moves` and `plate` have the
// whole night.
pub fn of(moves: [Move], plate: Plate, legs: Size, view: View) -> Logbook {
  proved require is_in_order(moves), every move in moves { move.leg + move.position < legs }
  proved require every owner in plate.owners() { moves.any(move => move.turn() == owner) }
  claim terminates

  spec picks = moves.filter(move => view.picks(move.turn(), legs))
  claim result.lines.size == picks.size
  claim every at, line in result.lines {
    line.turn == picks[at].turn()
      and line.shown == dots_of(plate.owners(), line.turn)
      and line.loss == losses.loss(plate, picks[at])
  }

  claim every line in result.lines { line.is_within(legs) }
  claim result.total == result.lines.sum(line => line.shown)
  claim result.total == plate.owners().count(owner => view.picks(owner, legs))

  owners = plate.owners()
  picked = moves.filter(move => view.picks(move.turn(), legs))
  lines = lines_for(picked, plate, dots_by_owner(owners))
  proof shares_add_up(moves, owners, legs, view)
  prove lines.map(line => line.shown) == picked.map(move => dots_of(owners, move.turn()))
  Logbook { lines, total: total_of(lines) }
}

// The conductor names a move just if the log's last line has dots hidden and none shown, and it's
// the move that the line names.
pub proof fn the_conductor_agrees(moves: [Move], plate: Plate, legs: Size, view: View) {
  require is_in_order(moves), every move in moves { move.leg + move.position < legs }
  require every owner in plate.owners() { moves.any(move => move.turn() == owner) }
  require moves.size > 0, view.picks(moves[moves.size - 1].turn(), legs)

  spec stroke = moves[moves.size - 1]
  claim of(moves, plate, legs, view).lines.last() is some(line)
    and line.turn == stroke.turn()
    and last_stroke.hider(plate, stroke)
      == if line.shown == 0 { line.loss?.most_behind } else { none }
}

fn time(journey: Journey, turn: Turn) -> Text {
  require turn.leg < journey.train.size

  clock.text(clock.time_of(turn.leg, journey.train.size))
}

fn Line.worded(self, journey: Journey) -> Text {
  proved require @is_within(journey.train.size)

  carriage = journey.train[@turn.position]
  hidden = match @loss {
    some(Loss { dots, most_behind }) =>
      "{dots} hidden, most behind No. {most_behind.position + 1} at {time(journey, most_behind)}"
    none => "0 hidden"
  }

  "  No. {@turn.position + 1} {timetable.label(carriage)}, line {carriage.line}: {@shown} shown, {hidden}\n"
}

// The log repeats a name in every country, so it's passed on in pieces and never held whole.
pub fn Logbook.write<E>(self, journey: Journey, add: fn([u8]) fails E) {
  proved require every line in @lines { line.is_within(journey.train.size) }

  for at, line in @lines {
    if at == 0 or @lines[at - 1].turn.leg != line.turn.leg {
      add("{time(journey, line.turn)} {journey.country(line.turn.leg).name}\n")
    }

    add(line.worded(journey))
  }

  add("Total: {@total} shown\n")
}
