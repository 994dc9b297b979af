// The sheet never moves to suit a picture. When one runs off it, this finds a departure that fits.
import ./figures
import ./geometry { Bounds }
import ./halftone { sheet_height, sheet_width }
import ./journey { Departure }
import ./travel { Move }

const sheet = Bounds { left: 0, top: 0, right: F64(sheet_width), bottom: F64(sheet_height) }
const border = 30.0

// The bounds of all that's inked. An engine always is.
fn extent(moves: [Move]) -> Bounds {
  require moves.size > 0

  var bounds = figures.bounds(moves[0])
  for move in moves {
    if move.ink > 0 { bounds = bounds.joined(figures.bounds(move)) }
  }

  bounds
}

// Rounds down to three significant digits, so that the author has a short number to type.
fn shortened(number: F64) -> F64 {
  if number <= 0 { return 0 }
  exponent = number.log10().floor().to_int(-324, 308) else panic("a scale is finite")
  digits = (number / F64.from_decimal(1, exponent) * 100).to_int() else panic("it's below 1,000")
  F64.from_decimal(digits, exponent - 2)
}

// Returns a departure that centers the picture, and shrinks it if need be, or none if it fits now.
pub fn better_departure(departure: Departure, moves: [Move]) -> Departure? {
  require moves.size > 0
  claim terminates

  bounds = extent(moves)
  if sheet.joined(bounds) == sheet { return none }
  room = min(
    (sheet.right - 2 * border) / (bounds.right - bounds.left),
    (sheet.bottom - 2 * border) / (bounds.bottom - bounds.top),
  )

  zoom = min(room, 1)
  Departure {
    x: (sheet.right / 2 + (departure.x - (bounds.left + bounds.right) / 2) * zoom).round(),
    y: (sheet.bottom / 2 + (departure.y - (bounds.top + bounds.bottom) / 2) * zoom).round(),
    facing: departure.facing,
    scale: if zoom == 1 { departure.scale } else { shortened(departure.scale * zoom) },
  }
}
