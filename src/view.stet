// Which of the night's moves to look at. A view has no say in what's drawn, only in what's shown.
import ./clock { Minutes, night_minutes }
import ./journey { Carriage }
import ./travel { Turn }

// `followed` has places in the train. With its defaults, a view shows the ordinary picture.
pub data View { until: Minutes = night_minutes, followed: Set<Int> = Set() }

pub fn View.has_reached(self, leg: Size, legs: Size) -> Bool {
  require leg < legs

  clock.time_of(leg, legs) <= @until
}

// Following any carriage turns all the others grey.
pub fn View.greys(self, position: Size) -> Bool {
  not @followed.is_empty() and not @followed.has(position)
}

// The moves whose dots keep their ink, and whose lines are in the log.
pub fn View.picks(self, turn: Turn, legs: Size) -> Bool {
  claim result
    == (turn.leg < legs
      and 540 * (turn.leg + 1) / legs <= @until
      and (@followed.is_empty() or @followed.has(turn.position)))

  turn.leg < legs and @has_reached(turn.leg, legs) and not @greys(turn.position)
}

// The places of the carriages that `wanted` means: digits alone are a number in the timetable, and
// anything else is a name.
pub fn positions_of(wanted: Str, train: [Carriage]) -> Set<Int> {
  is_number = not wanted.is_empty() and wanted.bytes.all(byte => byte.is_digit())
  var found = Set<Int>()
  for position, carriage in train {
    is_meant = if is_number { wanted.to_int() == position + 1 } else { carriage.name == wanted }
    if is_meant { found.add(position) }
  }

  found
}
