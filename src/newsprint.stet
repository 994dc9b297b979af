// The inks and the type that the whole page shares.
import unicode
import ./serif { Face }

pub const paper = "#f4eddc"
pub const black = "#14172b"

// For the timetable's rows that are still to come.
pub const grey = "#888888"

// For the dots of carriages that aren't followed.
pub const pale_grey = "#cccccc"

// Behind the row of a carriage that's followed.
pub const highlight = "#f0d98f"

// The ink warms from midnight blue, through plum, to the red of sunrise.
const night_inks: List<[Int; 3]> = [[20, 23, 43], [48, 34, 84], [140, 38, 70], [214, 66, 28]]

// `dawn` runs from 0 to 100.
pub fn ink(dawn: Int) -> Text {
  require 0 <= dawn <= 100

  scaled = dawn * (night_inks.size - 1)
  from = night_inks[scaled / 100]
  to = night_inks[scaled.ceil_div(100)]
  var color = "#"
  for channel in 0..3 {
    color.add((from[channel] + (to[channel] - from[channel]) * (scaled % 100) / 100).hex(2))
  }

  color
}

// How each kind of name is set. `letter_width` is a guess at a usual letter, in ems, in a font that
// we can't measure. A title is all in capitals, so its guess has allowed for them already.
pub table Lettering | face: Face | largest: F64 | letter_width: F64 | has_double_capitals: Bool {
  title             | :bold      | 54           | 0.85              | false
  summary           | :italic    | 19           | 0.55              | true
  cell              | :regular   | 16           | 0.55              | true
}

// Leaves out a capital that has a small letter after it, which the usual width allows for.
fn capital_count(text: Str) -> Int {
  letters = text.char_list()
  var count = 0
  for at, letter in letters {
    is_initial = letters.get(at + 1) is some(next) and unicode.is_lower(next)
    if unicode.is_upper(letter) and not is_initial { count += 1 }
  }

  count
}

// The size at which a text probably fits in other fonts.
fn guessed_size(text: Str, width: F64, lettering: Lettering) -> F64 {
  ems = lettering.letter_width * F64(max(unicode.display_width(text), 1))
  capitals = if lettering.has_double_capitals { capital_count(text) } else { 0 }
  if capitals == 0 { return width / ems }

  // In very small type, rounding up would use all the room that the capitals were given.
  down_to_a_tenth(width / (ems + lettering.letter_width * F64(capitals)))
}

// The size at which a text is sure to fit in Liberation Serif. A fiftieth is spared for ink that
// overhangs the first or the last letter.
fn measured_size(text: Str, width: F64, lettering: Lettering) -> F64 {
  down_to_a_tenth(0.98 * width / serif.width(text, lettering.face, lettering.letter_width))
}

// The type size, to the nearest tenth, at which a text of any length fits in `width`.
pub fn fitting_size(text: Str, width: Int, lettering: Lettering) -> Text {
  guessed = guessed_size(text, F64(width), lettering)
  measured = measured_size(text, F64(width), lettering)
  min(lettering.largest, min(guessed, measured)).to_fixed(1)
}

fn down_to_a_tenth(size: F64) -> F64 { (size * 10).floor() / 10 }

expect ink(0) == black and ink(100) == "#d6421c"

expect fitting_size("Owl", 200, :cell) == "16.0"
  and fitting_size("o".repeat(40), 220, :cell) == "10.0"

expect fitting_size("Ö".repeat(20), 225, :cell) == "10.2"
expect fitting_size("Öl".repeat(20), 220, :cell) == "10.0"

// A guess of 10.26 is rounded up, unless it has allowed for capitals.
expect fitting_size("i".repeat(39), 220, :cell) == "10.3"
expect fitting_size("i".repeat(37) + "I", 220, :cell) == "10.2"
expect fitting_size("I".repeat(40), 1200, :title) == "35.3"
