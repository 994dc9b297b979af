// The night's clock, which the timetable, the log and `--until` all go by.

// Every train leaves at 21:00 and reaches the coast at 06:00, however many countries lie between.
const departure_minute = 21 * 60
const day_minutes = 24 * 60
pub const night_minutes = 9 * 60

// The time since the train left.
pub type Minutes = Int where 0 <= it <= night_minutes

// A country's time in the timetable, which is when the train is done with it.
pub fn time_of(leg: Size, legs: Size) -> Minutes {
  require leg < legs

  Minutes(night_minutes * i128(leg + 1) / legs)
}

pub fn text(minutes_out: Minutes) -> Text {
  minute = (departure_minute + minutes_out) % day_minutes
  "{(minute / 60).zero_pad(2)}:{(minute % 60).zero_pad(2)}"
}

// Accepts just what the timetable could print.
pub fn parse(written: Str) -> Minutes? {
  claim if result is some(minutes_out) { text(minutes_out) == written }

  for minutes_out in 0..=night_minutes {
    if text(minutes_out) == written { return minutes_out }
  }

  none
}

expect ["21:00", "23:59", "00:00", "01:30", "06:00"].map(parse) == [0, 179, 180, 270, 540]
expect parse(each("20:59", "06:01", "12:00", "24:00", "25:30", "22:60")) is none
expect parse(each("", "1:30", "01:3", "0130", "01.30", "+1:30", " 01:30", "01:30:00")) is none
