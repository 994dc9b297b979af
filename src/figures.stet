// What each kind of carriage draws, as a tone at every point of the sheet: 0 is bare paper, and 1
// is solid ink. A figure depends on its own move and on nothing else.
import math { pi }
import random
import ./geometry { Arc, Bounds, Point, direction }
import ./travel { Move }

// An outline fades out over about one dot, which is what keeps a halftone's edges smooth.
const softness = 4.0

// How much of a dot is covered, if its center lies this far inside an outline.
fn coverage(depth: F64) -> F64 { (0.5 + depth / softness).clamp(0, 1) }

// However far a train has shrunk, its lines and discs stay wide enough to catch a dot.
const least_radius = 1.5

fn line(distance: F64, width: F64) -> F64 { coverage(max(width / 2, least_radius) - distance) }

// The least tone that prints a dot, as a percentage.
pub const faintest_tone = 4

// No place is more than 3 from a dot of the screen.
const core_radius = 3.1

// In a pale ink, the soft edges of a thin figure would be too faint to print, and it could slip
// between the dots. So its core is kept just dark enough, this far from its middle.
fn core(distance: F64, ink: F64) -> F64 {
  if distance <= core_radius { min(F64(faintest_tone) / ink, 1) } else { 0 }
}

fn stroke(distance: F64, width: F64, ink: F64) -> F64 {
  max(line(distance, width), core(distance, ink))
}

fn bare_stroke(move: Move, point: Point) -> F64 {
  stroke(move.track.nearest(point).1, move.size, move.ink)
}

// A brush stroke that swells in the middle.
fn long_curve(move: Move, point: Point) -> F64 {
  (along, distance) = move.track.nearest(point)
  stroke(distance, move.size * (0.2 + 0.8 * (pi * along).sin()), move.ink)
}

// A disc shaded like a globe, lit from the top left of the sheet.
fn disc(move: Move, point: Point) -> F64 {
  radius = max(move.size, least_radius)
  offset = point.minus(move.track.end())
  from_highlight = offset.times(1 / radius).distance(Point { x: -0.35, y: -0.4 })
  shade = min(0.05 + 0.6 * from_highlight.powi(2), 1)
  depth = radius - offset.length()
  max(max(shade, line(depth.abs(), 0) * 0.8) * coverage(depth), core(offset.length(), move.ink))
}

// Single dots, which grow rarer away from the pen.
fn specks(move: Move, point: Point) -> F64 {
  distance = point.distance(move.track.end())
  if distance >= move.size { return 0 }
  var luck = random.stream(point.x.bits() ^ point.y.bits().rotate_left(32), move.serial())
  if luck.chance(0.16 * (1 - distance / move.size)) { 0.3 + 0.7 * luck.float() } else { 0 }
}

// A leaf that's dark on one side of its rib. `seen` is measured from its stalk, along the rib.
fn leaf(seen: Point, length: F64) -> F64 {
  if not (0 < seen.x < length) { return 0 }
  half_width = 0.19 * length * (pi * (seen.x / length).pow(0.75)).sin()
  coverage(half_width - seen.y.abs()) * (if seen.y > 0 { 1.0 } else { 0.45 })
}

const leaf_angle = 1.0  // In radians from the stem.

// A stem, with a leaf to each side of where it starts.
fn leaves(move: Move, point: Point) -> F64 {
  Arc { start, heading, .. } = move.track
  spread = leaf_angle * move.handedness()
  right = point.seen_from(start, heading + spread)
  left = point.seen_from(start, heading - spread)
  max(
    stroke(move.track.nearest(point).1, 0, move.ink),
    max(
      leaf(Point { x: right.x, y: right.y * move.handedness() }, move.size),
      leaf(Point { x: left.x, y: -left.y * move.handedness() }, move.size),
    ),
  )
}

// A zigzag between -1 and 1, with a corner at each whole number.
fn crags(at: F64, seed: Int) -> F64 {
  var from = random.stream(at.floor().bits(), seed)
  var to = random.stream((at.floor() + 1).bits(), seed)
  along = at - at.floor()
  2 * (from.float() * (1 - along) + to.float() * along) - 1
}

// How far a peak spreads to each side, for each unit of its height.
const peak_spread = 1.25

// A mountain on the pen's left, with a lit face and a shaded one, snow on top and mist at its foot.
fn peak(move: Move, point: Point) -> F64 {
  if move.size == 0 { return 0 }
  seen = point.seen_from(move.track.point(0.5), move.track.heading + move.track.bend / 2)
  across = seen.x / move.size * move.handedness()
  up = -seen.y / move.size * move.handedness()
  if not (0 < up < 1) or across.abs() > peak_spread { return 0 }
  slope = 1 - across.abs() / peak_spread
  skyline =
    slope * (0.75 + 0.25 * slope) + 0.3 * slope * (1 - slope) * crags(across * 7, move.serial())
  depth = (skyline - up) * move.size * 0.8
  is_shaded = across > (1 - up) * (0.15 + 0.3 * crags(20 + up * 7, move.serial()))
  is_snow = up > 0.62 + 0.1 * crags(40 + across * 14, move.serial())
  face = if is_shaded {
    if is_snow { 0.4 } else { 1.0 }
  } else {
    if is_snow { 0.06 } else { 0.3 }
  }

  mist = min(0.1 + up * 2.6, 1)
  max(face * mist, line(depth.abs(), 0) * mist) * coverage(depth)
}

// An open ring, which is thickest ahead of the pen.
fn ring(move: Move, point: Point) -> F64 {
  seen = point.seen_from(move.track.end(), move.track.heading + move.track.bend)
  width = 0.07 * (move.size + seen.x.clamp(-move.size, move.size))
  stroke((seen.length() - move.size + width / 2).abs(), width, move.ink)
}

// The tail lamp: a star with four long rays and four short ones.
fn star(move: Move, point: Point) -> F64 {
  var brightest = 0.0
  for ray in 0..4 {
    heading = move.track.heading + move.track.bend + F64(ray) * pi / 4
    seen = point.seen_from(move.track.end(), heading)
    length = if ray % 2 == 0 { move.size } else { 0.55 * move.size }
    left = length - seen.x.abs()
    if left > 0 {
      brightest = max(brightest, coverage(0.13 * left + 0.5 - seen.y.abs()))
    }
  }

  brightest
}

pub fn tone(move: Move, point: Point) -> F64 {
  if move.ink == 0 { return 0 }
  full = match move.stock {
    :engine | :shunter => bare_stroke(move, point)
    :sleeper => long_curve(move, point)
    :dining => disc(move, point)
    :mail => specks(move, point)
    :observation => leaves(move, point)
    :coal => peak(move, point)
    :tank => ring(move, point)
    :guard => star(move, point)
  }

  full * move.ink / 100
}

fn peak_bounds(move: Move) -> Bounds {
  foot = move.track.point(0.5)
  heading = move.track.heading + move.track.bend / 2
  along = direction(heading).times(peak_spread * move.size)
  up = direction(heading - move.handedness() * pi / 2).times(move.size)
  Bounds.around(foot.plus(along), 0)
    .joined(Bounds.around(foot.minus(along), 0))
    .joined(Bounds.around(foot.plus(up), 0))
    .widened(0.05 * move.size)  // The crags stand out a little.
}

// The figure's tone is 0 everywhere outside these bounds.
pub fn bounds(move: Move) -> Bounds {
  outline = match move.stock {
    :engine | :sleeper | :shunter => move.track.bounds().widened(move.size / 2)
    :dining | :mail | :tank | :guard => Bounds.around(move.track.end(), move.size)
    :observation => move.track.bounds().joined(Bounds.around(move.track.start, move.size))
    :coal => peak_bounds(move)
  }

  outline.widened(least_radius + softness / 2)
}
