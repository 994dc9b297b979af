import ./parser
import ./travel

// The contents of the table's <text> elements.
fn cells(source: Str) -> List<Text> {
  table = svg(parser.parse(source))
  table.text().split_text("</text>").map(part => "{part.cut_last('>').1 else ""}")
}

test "the table lists the carriages as they're left, with the time and the country" {
  shown = cells("engine\nsleeper \"R&R\"\nmail\nvia Alba\nvia \"Far Bohemia\"").join("|")
  expect shown.contains("|00:00|3|Mail van|Alba|03:00|2|Sleeper “R&amp;R”|Far Bohemia|")
  expect shown.contains("|06:00|1|Engine|Alba|")
}

test "each carriage is listed once, in the country of its last move" {
  carriages = each(0..7)
  route = List.filled_by(each(1..=carriages + 1), at => "via C{at}\n").join("")
  journey = parser.parse("engine\n{"mail\n".repeat(carriages)}{route}")
  moves = travel.moves(journey)
  for position in 0..=carriages {
    last_move = moves.last_where(move => move.position == position) else panic("it never moved")
    listed = entries(journey).filter(entry => entry.position == position)
    expect listed.map(entry => entry.country) == ["C{last_move.leg % journey.route.size}"]
  }
}
