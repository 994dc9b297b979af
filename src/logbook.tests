import ./clock { Minutes }
import ./conductor
import ./page
import ./parser
import ./programs { Huddle }

fn journey_of(huddle: Huddle) -> Journey { parser.parse(huddle.source(reach: 16)) }

type Followed = List<u8> where it.size <= 3
data Choice { until: Minutes?, followed: Followed }

fn Choice.view(self, journey: Journey) -> View {
  followed = Set.of(@followed.map(at => Int(at) % journey.train.size))
  View { until: @until else 540, followed }
}

fn log_of(journey: Journey, view: View) -> Text {
  moves = travel.moves(journey)
  var bytes = List<u8>()
  log = of(moves, halftone.print(moves), journey.train.size, view)
  log.write(journey, piece => bytes.extend(piece))
  bytes.into_text() else panic("a log is text")
}

// Prints each move on a bare sheet of its own. Item [a][b] counts the dots of move a that move b
// was the first to have.
fn first_claims(moves: [Move]) -> List<List<Int>> {
  var first = Map<(Int, Int), Int>()
  var counts = List.filled(moves.size, List.filled(moves.size, 0))
  for at, move in moves {
    halftone.each_dot([move], (x, y, _) => { counts[at][first.get_or_insert((x, y), at)] += 1 })
  }

  counts
}

// The log as the README tells it, with its times and labels from the timetable.
fn plain_log(journey: Journey, view: View) -> Text {
  moves = travel.moves(journey)
  counts = first_claims(moves)
  rows = timetable.entries(journey)
  var log = "", sum = 0
  for row in rows.filter(row => row.minutes_out <= view.until) {
    var said = ""
    for at, move in moves {
      is_followed = view.followed.is_empty() or view.followed.has(move.position)
      if move.leg != row.leg or not is_followed { continue }
      label = rows[rows.size - 1 - move.position].label
      taken = counts[at][..at]
      said += "  No. {move.position + 1} {label}, line {move.position + 2}: "
      said += "{counts[at][at]} shown, {taken.sum()} hidden"
      if taken.find_where(count => count > 0 and count == taken.max()) is some(most) {
        when = clock.text(rows[moves[most].leg].minutes_out)
        said += ", most behind No. {moves[most].position + 1} at {when}"
      }

      said += "\n"
      sum += counts[at][at]
    }

    if said != "" { log += "{clock.text(row.minutes_out)} {row.country}\n{said}" }
  }

  "{log}Total: {sum} shown\n"
}

test "the log is that of a plain model, in any view" (huddle: Huddle, choice: Choice) {
  journey = journey_of(huddle)
  view = choice.view(journey)
  expect log_of(journey, view) == plain_log(journey, view)
}

test "the total is the number of dots in the SVG that aren't grey" (
  huddle: Huddle,
  choice: Choice,
) {
  journey = journey_of(huddle)
  view = choice.view(journey)
  inked = page.svg(journey, halftone.print(travel.moves(journey)), view)
    .lines()
    .filter(line => line.starts_with("<path stroke=") and not line.contains("'#cccccc'"))
    .sum(line => line.count("h0"))
  expect log_of(journey, view).lines().last() == "Total: {inked} shown"
}

test "the log's last move and the conductor tell the same story" (huddle: Huddle) {
  journey = journey_of(huddle)
  moves = travel.moves(journey)
  word = last_stroke.hider(halftone.print(moves), moves[moves.size - 1])
    .map(turn => conductor.hidden_ending(journey, turn))
  log = log_of(journey, View {})
  said = log.lines()
  match said[said.size - 2].cut_text(": ").1?.words().list() {
    some(["0", "shown,", _, "hidden,", "most", "behind", "No.", number, "at", when]) => {
      heading = said.first_where(line => line.starts_with(when)) else panic("it's a country's")
      expect word is some(text) and text.ends_with("behind No. {number} in {heading[6..]}.")
    }
    else => expect word is none
  }
}

test "names are written as they are, and countries that share a time each have a heading" {
  source = "from x 5000\nengine \"R&R <1>\" long 0\n{"mail\n".repeat(599)}via \"Föhn's\""
  said = "  No. 1 Engine “R&R <1>”, line 2: 0 shown, 0 hidden\n"
  log = log_of(parser.parse(source), View { until: 9, followed: Set.of([0]) })
  expect log.ends_with("21:08 Föhn's\n{said}{"21:09 Föhn's\n{said}".repeat(2)}Total: 0 shown\n")
}
