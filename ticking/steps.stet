// The steps that ticks can be apart, and the values of their multiples.

import big { Integer }

// What an axis's values are. Times count from the start of 1970 in UTC.
pub type Unit = numbers | seconds | milliseconds

// How many seconds a clock is ahead of UTC.
pub type Offset = Int where -86_400 < it < 86_400

type Digits = Int where 1 <= it <= 43_200
type Exponent = Int where -301 <= it <= 300
type Origin = Int where -86_400_000 < it < 86_400_000

// Exactly digits * 10^exponent, which rounds to size. Its multiples count from the origin.
pub type Step { pub readonly size: F64, digits: Digits, exponent: Exponent, origin: Origin }
  where exponent >= 0 or (origin == 0 and digits <= 5)

fn Step.new(digits: Digits, exponent: Exponent, origin: Origin) -> Step {
  require exponent >= 0 or digits <= 5

  // A fraction of a second has the same multiples on every clock.
  Step {
    size: F64.from_decimal(digits, exponent),
    digits,
    exponent,
    origin: if exponent < 0 { 0 } else { origin },
  }
}

// The steps from a second to 12 hours, in seconds.
const clock_steps: List<Digits> = [
  1, 2, 5, 10, 15, 30, 60, 120, 300, 600, 900, 1800, 3600, 7200, 10_800, 21_600, 43_200,
]

// Ticks can use the steps from 1e-300 to 1e300. This is the next one down, and it stands for all
// that are too small. If it isn't long enough, nor are they. If they're long enough and it's still
// crowded, that's because two floats in a row are too close, and they have multiples at both too.
const too_small = Step.new(5, -301, 0)

// Returns too_small, and then a unit's steps from smallest to largest.
pub fn all_of(unit: Unit, offset: Offset) -> List<Step> {
  var steps: List<Step> = [too_small]
  match unit {
    :numbers => add_decades(edit steps, 1, -300, 300, 0)
    :seconds => add_times(edit steps, 0, -offset)
    :milliseconds => add_times(edit steps, 3, -offset * 1000)
  }

  steps
}

// A second is 10^second in the values' unit, and a day is 864 hundreds of those.
fn add_times(edit steps: List<Step>, second: Exponent, origin: Origin) {
  require 0 <= second <= 3

  add_decades(edit steps, 1, -300, second - 1, origin)
  for seconds in clock_steps { steps.push(Step.new(seconds, second, origin)) }
  add_decades(edit steps, 864, second + 2, 300, origin)
}

// Adds 1, 2 and 5 times some digits, at each power of ten from the first to the last.
fn add_decades(
  edit steps: List<Step>,
  digits: Digits,
  first: Exponent,
  last: Exponent,
  origin: Origin,
) {
  require digits == 1 or (digits == 864 and first >= 0)

  for exponent in first..=last {
    for factor in [1, 2, 5] {
      step = Step.new(factor * digits, exponent, origin)
      if step.size <= 1e300 { steps.push(step) }
    }
  }
}

// Returns the values of the multiples from low to high. It goes from each value to the next, since
// beside a huge outlier, any number of multiples can have the same one.
pub fn Step.multiples_in(self, low: F64, high: F64) -> List<F64> {
  require high.is_finite()

  claim every value in result { low <= value <= high }
  claim every j in 0..result.size {
    every i in 0..j { result[i] < result[j] }
  }

  var values = List<F64>(), from = low
  while from <= high {
    invariant identical(from, low) or low <= from
    invariant every value in values { low <= value <= high and value < from }
    decreases F64.infinity().ordered_bits() - from.ordered_bits()

    value = @round_up(from)
    if not (from <= value <= high) { break }
    values.push(value)
    from = value.nextafter(F64.infinity())
  }

  values
}

// So many steps from 0, a step is at most half of the distance between floats. Every float is then
// the nearest one to some multiple, so there's no need to count them.
const most_steps = 1 << 55

// Returns the lowest value of a multiple that's no less than a value. It may be infinite.
pub fn Step.round_up(self, value: F64) -> F64 {
  estimate =
    ((value - F64(@origin)) / @size).ceil().to_int(-most_steps, most_steps) else return value

  // Four roundings lie between the estimate and the answer, each of at most 2^-53 of it.
  slack = 1 + (estimate.abs() >> 50)
  first = estimate - slack
  @multiple(first + (2 * slack).partition_point(past => @multiple(first + past) < value))
}

// Returns the highest value of a multiple that's no more than a value. It may be infinite.
pub fn Step.round_down(self, value: F64) -> F64 {
  // Subtracting from 0 never gives -0, as negating would.
  0.0 - Step { ..self, origin: -@origin }.round_up(-value)
}

// Returns the F64 that's nearest to so many steps from the origin.
fn Step.multiple(self, count: Int) -> F64 {
  require -2 * most_steps <= count <= 2 * most_steps

  @short_multiple(count) else @long_multiple(count)
}

// Returns none if the multiple has more digits than an Int holds.
fn Step.short_multiple(self, count: Int) -> F64? {
  digits = try count.checked_mul(@digits)
  if digits == 0 { return F64(@origin) }

  // A multiple of 1e27 is at least 2^27 from any midpoint between floats. An origin is less than
  // that, so it can't change how the multiple rounds.
  if @origin == 0 or @exponent >= 27 { return F64.from_decimal(digits, @exponent) }

  past_origin = try digits.checked_mul(try 10.checked_pow(@exponent))
  F64(try past_origin.checked_add(@origin))
}

// Only whole steps have enough digits to get here.
fn Step.long_multiple(self, count: Int) -> F64 {
  require @exponent >= 0

  exact = Integer.from_int(10).pow(@exponent).mul_int(@digits).mul_int(count).add_int(@origin)
  exact.to_float() else F64.infinity().copysign(F64(count))
}
