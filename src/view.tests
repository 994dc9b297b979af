import ./parser

const source = """
  engine "2"
  sleeper "Twin"
  dining
  tank "Twin"
  mail "+3"
  guard "twin"
  coal "Twin Peaks"
  mail "99"
  via A
  """

fn meant_by(wanted: Str) -> List<Int> { positions_of(wanted, parser.parse(source).train).keys() }

test "digits alone are a number in the timetable, even if a carriage has them for a name" {
  expect meant_by("1") == [0] and meant_by("2") == [1] and meant_by("8") == [7]
  expect meant_by("03") == [2] and meant_by("0".repeat(40) + "3") == [2]
  expect meant_by(each("0", "9", "99", "18446744073709551617", "9".repeat(40))).is_empty()
}

test "anything else is a name, which is matched exactly and picks all that have it" {
  expect meant_by("Twin") == [1, 3] and meant_by("twin") == [5] and meant_by("Twin Peaks") == [6]
  expect meant_by("+3") == [4]
  expect meant_by(each("", "TWIN", "Twi", " Twin", "\"Twin\"", "Dining car", "+2", "2.0"))
    .is_empty()
}
