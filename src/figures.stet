// What each kind of carriage draws, as a tone at every point of the sheet: 0 is bare paper, and 1
// is solid ink. A figure depends on its own move and on nothing else.
import math { pi }
import random
import ./geometry { Bounds, Point }
import ./travel { Move }

// An outline fades out over about one dot, which is what keeps a halftone's edges smooth.
const softness = 4.0

// How much of a dot is covered, if its center lies this far inside an outline.
fn coverage(depth: F64) -> F64 { (0.5 + depth / softness).clamp(0, 1) }

// However far a train has shrunk, its lines and discs stay wide enough to catch a dot.
const least_radius = 1.5

fn line(distance: F64, width: F64) -> F64 { coverage(max(width / 2, least_radius) - distance) }

fn bare_stroke(move: Move, point: Point) -> F64 { line(move.track.nearest(point).1, move.size) }

// A brush stroke that swells in the middle.
fn long_curve(move: Move, point: Point) -> F64 {
  (along, distance) = move.track.nearest(point)
  line(distance, move.size * (0.2 + 0.8 * (pi * along).sin()))
}

// A disc shaded like a globe, lit from the top left of the sheet.
fn disc(move: Move, point: Point) -> F64 {
  radius = max(move.size, least_radius)
  offset = point.minus(move.track.end())
  from_highlight = offset.times(1 / radius).distance(Point { x: -0.35, y: -0.4 })
  shade = min(0.05 + 0.6 * from_highlight.powi(2), 1)
  depth = radius - offset.length()
  max(shade, line(depth.abs(), 0) * 0.8) * coverage(depth)
}

// Single dots, which grow rarer away from the pen.
fn specks(move: Move, point: Point) -> F64 {
  distance = point.distance(move.track.end())
  if distance >= move.size { return 0 }
  var luck = random.stream(point.x.bits() ^ point.y.bits().rotate_left(32), move.serial())
  if luck.chance(0.16 * (1 - distance / move.size)) { 0.3 + 0.7 * luck.float() } else { 0 }
}

pub fn tone(move: Move, point: Point) -> F64 {
  full = match move.stock {
    :engine => bare_stroke(move, point)
    :sleeper => long_curve(move, point)
    :dining => disc(move, point)
    :mail => specks(move, point)
  }

  full * move.ink / 100
}

// The figure's tone is 0 everywhere outside these bounds.
pub fn bounds(move: Move) -> Bounds {
  outline = match move.stock {
    :engine | :sleeper => move.track.bounds().widened(move.size / 2)
    :dining | :mail => Bounds.around(move.track.end(), move.size)
  }

  outline.widened(least_radius + softness / 2)
}
