// Points and arcs. As in SVG, y grows downward, so a positive angle turns clockwise.

pub data Point { x: F64, y: F64 }

pub fn Point.plus(self, other: Point) -> Point { Point { x: @x + other.x, y: @y + other.y } }
pub fn Point.minus(self, other: Point) -> Point { Point { x: @x - other.x, y: @y - other.y } }
pub fn Point.times(self, factor: F64) -> Point { Point { x: @x * factor, y: @y * factor } }
pub fn Point.dot(self, other: Point) -> F64 { @x * other.x + @y * other.y }
pub fn Point.length(self) -> F64 { @dot(self).sqrt() }
pub fn Point.distance(self, other: Point) -> F64 { @minus(other).length() }

// The point one unit from the origin, at this many radians from the x axis.
pub fn direction(angle: F64) -> Point { Point { x: angle.cos(), y: angle.sin() } }

// A piece of a circle, which leaves `start` at the angle `heading` and turns by `bend` on its way.
// Both are in radians.
pub data Arc { start: Point, heading: F64, length: F64, bend: F64 }

// Below this bend, the circle's radius is too large to compute with.
const least_bend = 0.000001

// The point at this fraction of the way along.
pub fn Arc.point(self, along: F64) -> Point {
  half_turn = @bend * along / 2
  shortening = if half_turn.abs() < least_bend { 1.0 } else { half_turn.sin() / half_turn }
  @start.plus(direction(@heading + half_turn).times(@length * along * shortening))
}

pub fn Arc.end(self) -> Point { @point(1) }
