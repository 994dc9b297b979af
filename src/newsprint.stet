// The inks and the type that the whole page shares.
import unicode
import ./serif { Face }

pub const paper = "#f4eddc"
pub const black = "#14172b"

// For the timetable's rows that are still to come.
pub const grey = "#888888"

// For the dots of carriages that aren't followed.
pub const pale_grey = "#cccccc"

// Behind the row of a carriage that's followed.
pub const highlight = "#f0d98f"

// The ink warms from midnight blue, through plum, to the red of sunrise.
const night_inks: List<[Int; 3]> = [[20, 23, 43], [48, 34, 84], [140, 38, 70], [214, 66, 28]]

// `dawn` runs from 0 to 100.
pub fn ink(dawn: Int) -> Text {
  require 0 <= dawn <= 100

  scaled = dawn * (night_inks.size - 1)
  from = night_inks[scaled / 100]
  to = night_inks[scaled.ceil_div(100)]
  var color = "#"
  for channel in 0..3 {
    color.add((from[channel] + (to[channel] - from[channel]) * (scaled % 100) / 100).hex(2))
  }

  color
}

// Leaves out a capital that has a small letter after it, which the usual width allows for.
fn capital_count(text: Str) -> Int {
  letters = text.char_list()
  var count = 0
  for at, letter in letters {
    is_initial = letters.get(at + 1) is some(next) and unicode.is_lower(next)
    if unicode.is_upper(letter) and not is_initial { count += 1 }
  }

  count
}

// The type size, up to `largest`, at which a text fits in `width`. Names can be of any length.
// It's sure to fit in Liberation Serif, and other fonts go by a guess at their letters' widths, in
// ems. They differ, so a capital's is more than even a W needs.
pub fn fitting_size(
  text: Str,
  width: Int,
  largest: Int,
  face: Face = :regular,
  letter_width: F64 = 0.55,
  capital_width: F64 = 1.1,
) -> Text {
  letters = F64(max(unicode.display_width(text), 1))
  extra = (capital_width - letter_width) * F64(capital_count(text))
  size = min(F64(largest), F64(width) / (letter_width * letters + extra))

  // In very small type, rounding up would use all the room that the capitals were given.
  guessed = if extra > 0 { down_to_a_tenth(size) } else { size }

  // A fiftieth is spared for ink that overhangs the first or the last letter.
  measured = down_to_a_tenth(0.98 * F64(width) / serif.width(text, face, letter_width))
  min(guessed, measured).to_fixed(1)
}

fn down_to_a_tenth(size: F64) -> F64 { (size * 10).floor() / 10 }

expect ink(0) == black and ink(100) == "#d6421c"
expect fitting_size("Owl", 200, 16) == "16.0" and fitting_size("o".repeat(40), 220, 16) == "10.0"
expect fitting_size("Ö".repeat(20), 225, 16) == "10.2"
expect fitting_size("Öl".repeat(20), 220, 16) == "10.0"
