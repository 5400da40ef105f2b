// Tells which of an x and a y a straight line reaches first, and by how much.
//
// An axis can draw a difference of 1 across the chart while a line's ends are at 1e30, where floats
// are 1e14 apart. So no value on the line is ever worked out, and only the final answer is rounded.

import math

// A value that an F64 may not hold. It's the exact sum of these two.
pub data Unrounded { value: F64, error: F64 }

// The values that a line goes between on one axis. They're multiplied by a power of two, which
// rounds nothing, and by -1 if they fall.
type Travel { from: F64, to: F64, sign: F64, exponent: Int }

// Each travel is scaled to a width of about 2^450. Its ends are then below 2^505, so no product of
// two overflows, and a value that's 1e400 times smaller still keeps its digits.
const width_exponent = 450

fn Travel.new(from: F64, to: F64) -> Travel {
  sign = if from <= to { 1.0 } else { -1.0 }
  exponent = width_exponent - (to - from).frexp().1
  Travel { from: sign * from.ldexp(exponent), to: sign * to.ldexp(exponent), sign, exponent }
}

fn Travel.scaled(self, value: F64) -> F64 { @sign * value.ldexp(@exponent) }

pub type Course { across: Travel, up: Travel }

pub fn Course.new(from_x: F64, to_x: F64, from_y: F64, to_y: F64) -> Course {
  Course { across: Travel.new(from_x, to_x), up: Travel.new(from_y, to_y) }
}

// Returns how much later the line reaches x than y, in a unit that's the same all along it.
pub fn Course.lag(self, x: Unrounded, y: Unrounded) -> F64 {
  (x0, x1, y0, y1) = (@across.from, @across.to, @up.from, @up.to)

  // An upright line is at its x all the way, and a level one is at its y.
  if x0 == x1 or y0 == y1 { return 0.0 }

  (a, b) = (@across.scaled(x.value), @across.scaled(x.error))
  (c, d) = (@up.scaled(y.value), @up.scaled(y.error))

  // This is (a + b - x0) * (y1 - y0) - (c + d - y0) * (x1 - x0), multiplied out.
  math.exact_dot([a, a, b, b, x0, c, c, d, d, y0], [y1, -y0, y1, -y0, -y1, -x1, x0, -x1, x0, x1])
}
