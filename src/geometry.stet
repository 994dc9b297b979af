// Points and arcs. As in SVG, y grows downward, so a positive angle turns clockwise.
import math { tau }

pub data Point { x: F64, y: F64 }

pub fn Point.plus(self, other: Point) -> Point { Point { x: @x + other.x, y: @y + other.y } }
pub fn Point.minus(self, other: Point) -> Point { Point { x: @x - other.x, y: @y - other.y } }
pub fn Point.times(self, factor: F64) -> Point { Point { x: @x * factor, y: @y * factor } }
pub fn Point.dot(self, other: Point) -> F64 { @x * other.x + @y * other.y }
pub fn Point.length(self) -> F64 { @dot(self).sqrt() }
pub fn Point.distance(self, other: Point) -> F64 { @minus(other).length() }

// The point one unit from the origin, at this many radians from the x axis.
pub fn direction(angle: F64) -> Point { Point { x: angle.cos(), y: angle.sin() } }

// A piece of a circle, which leaves `start` at the angle `heading` and turns by `bend` on its way.
// Both are in radians.
pub data Arc { start: Point, heading: F64, length: F64, bend: F64 }

// Below this bend, the circle's radius is too large to compute with.
const least_bend = 0.000001

// Below this length, the radius may round to 0.
const least_length = 1e-320

// The point at this fraction of the way along.
pub fn Arc.point(self, along: F64) -> Point {
  half_turn = @bend * along / 2
  shortening = if half_turn.abs() < least_bend { 1.0 } else { half_turn.sin() / half_turn }
  @start.plus(direction(@heading + half_turn).times(@length * along * shortening))
}

pub fn Arc.end(self) -> Point { @point(1) }

// A point's position as seen from `origin` by someone facing `heading`: x is ahead, y to the right.
pub fn Point.seen_from(self, origin: Point, heading: F64) -> Point {
  offset = @minus(origin)
  ahead = direction(heading)
  Point { x: offset.dot(ahead), y: offset.y * ahead.x - offset.x * ahead.y }
}

// The fraction of the way along at which the arc comes closest to `point`, and how close it comes.
pub fn Arc.nearest(self, point: Point) -> (F64, F64) {
  if @length < least_length { return (0.5, point.distance(@start)) }
  seen = point.seen_from(@start, @heading)
  if @bend.abs() < least_bend {
    ahead = seen.x.clamp(0, @length)
    return (ahead / @length, seen.distance(Point { x: ahead, y: 0 }))
  }

  radius = @length / @bend.abs()
  inward = seen.y * @bend.sign()
  from_center = Point { x: radius - inward, y: seen.x }
  angle = from_center.y.atan2(from_center.x)
  swept = if angle < 0 { angle + tau } else { angle }  // floor_mod would take -1e-17 to 0.
  if swept <= @bend.abs() {
    // This is `from_center.length() - radius`, in a form that keeps its digits on a vast circle.
    outside = (seen.dot(seen) - 2 * radius * inward) / (from_center.length() + radius)
    return (swept / @bend.abs(), outside.abs())
  }

  to_start = point.distance(@start)
  to_end = point.distance(@end())
  if to_start <= to_end { (0, to_start) } else { (1, to_end) }
}

pub data Bounds { left: F64, top: F64, right: F64, bottom: F64 }

pub fn Bounds.around(center: Point, radius: F64) -> Bounds {
  Bounds { left: center.x, top: center.y, right: center.x, bottom: center.y }.widened(radius)
}

pub fn Bounds.widened(self, by: F64) -> Bounds {
  Bounds { left: @left - by, top: @top - by, right: @right + by, bottom: @bottom + by }
}

pub fn Bounds.joined(self, other: Bounds) -> Bounds {
  Bounds {
    left: min(@left, other.left),
    top: min(@top, other.top),
    right: max(@right, other.right),
    bottom: max(@bottom, other.bottom),
  }
}

pub fn Arc.bounds(self) -> Bounds {
  var bounds = Bounds.around(@start, 0)
  for piece in 1..=8 {
    bounds = bounds.joined(Bounds.around(@point(F64(piece) / 8), 0))
  }

  // Between two of those points, an eighth of the arc bulges by less than this.
  bounds.widened(@length * @bend.abs() / 512)
}
