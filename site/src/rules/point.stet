// Exact places in the plane. Every tile's edges are one unit long and run at multiples of 30°, so
// any place in an assembly is a sum of whole steps in four directions. Two assemblies can then be
// compared with no rounding, however long they've tumbled.
import math { tau }
import vectors

pub type Vec = vectors.Vec2<F64>

// Twelfths of a full turn, clockwise on the screen.
pub type Turn = Int where 0 <= it < 12

// The least turn that leaves something looking the same.
pub type Period = Int where 1 <= it <= 12

// With six steps to an edge, the centers of tiles and the middles of edges are whole numbers too.
pub const steps_per_edge = 6

// The numbers of steps at 0°, 30°, 60° and 90°. No place can be written in two ways.
pub data Point { a: Int = 0, b: Int = 0, c: Int = 0, d: Int = 0 }
pub Point is Ordered

pub fn Point.plus(self, other: Point) -> Point {
  Point { a: @a + other.a, b: @b + other.b, c: @c + other.c, d: @d + other.d }
}

pub fn Point.minus(self, other: Point) -> Point {
  Point { a: @a - other.a, b: @b - other.b, c: @c - other.c, d: @d - other.d }
}

// Turns the point about the origin. A step at 120° is one at 60° less one at 0°, and the other
// rows follow from that.
pub fn Point.turned(self, turn: Turn) -> Point {
  Point { a, b, c, d } = self
  part = match turn % 6 {
    0 => self
    1 => Point { a: -d, b: a, c: b + d, d: c }
    2 => Point { a: -c, b: -d, c: a + c, d: b + d }
    3 => Point { a: -b - d, b: -c, c: b, d: a + c }
    4 => Point { a: -a - c, b: -b - d, c: a, d: b }
    else => Point { a: -b, b: -a - c, c: -d, d: a }
  }

  if turn < 6 { part } else { Point {}.minus(part) }
}

// The place in edge lengths, with y running down.
pub fn Point.to_vec(self) -> Vec {
  sum = direction(0) * F64(@a)
    + direction(1) * F64(@b)
    + direction(2) * F64(@c)
    + direction(3) * F64(@d)
  sum / F64(steps_per_edge)
}

pub fn radians(turn: Turn) -> F64 { F64(turn) * tau / 12.0 }

const directions: List<Vec> = List.filled_by(12, turn => heading(radians(turn)))

pub fn direction(turn: Turn) -> Vec { directions[turn] }

// The unit vector at an angle in radians.
pub fn heading(angle: F64) -> Vec { vectors.vec2(angle.cos(), angle.sin()) }
