// Bounds on what rounding does to a difference in value, times the length that a difference of 1
// has. They're about plain numbers, since the prover does best on short formulas.

// The prover can only bound rounding errors for numbers that have a range.
pub spec fn is_ordinary_length(length: F64) -> Bool { 1e-9 <= length <= 1e9 }

pub spec fn are_in_range(length: F64, per_unit: F64) -> Bool {
  is_ordinary_length(length) and 1e-47 <= per_unit <= 1e30
}

pub proof fn a_sum_splits(length: F64, per_unit: F64, a: F64, b: F64) {
  require are_in_range(length, per_unit), 0.0 <= a <= 1e21, 0.0 <= b <= 1e21
  require (a + b) * per_unit <= 2.0 * length

  claim 0.0 <= a * per_unit <= 2.0 * length and 0.0 <= b * per_unit <= 2.0 * length
  claim ((a + b) * per_unit - a * per_unit).is_near(b * per_unit, length * 3e-15)
}

// The most that rounding a value of some size is allowed to move it along the axis.
pub spec fn slack_of(length: F64, per_unit: F64, size: F64) -> F64 {
  length * 5e-14 + size * per_unit * 5e-15
}

pub spec fn is_within(value: F64, size: F64) -> Bool { value.abs() <= size <= 1e20 }

pub proof fn slack_is_in_range(length: F64, per_unit: F64, size: F64) {
  require are_in_range(length, per_unit), 0.0 <= size <= 1e20

  claim length * 5e-14 <= slack_of(length, per_unit, size) <= 1e40
}

pub proof fn a_difference_splits(
  length: F64,
  per_unit: F64,
  size: F64,
  low: F64,
  middle: F64,
  high: F64,
) {
  require are_in_range(length, per_unit), low <= middle <= high
  require is_within(low, size), is_within(high, size)

  spec lower = (middle - low) * per_unit
  spec upper = (high - middle) * per_unit
  spec whole = (high - low) * per_unit

  claim 0.0 <= lower <= 1e51 and 0.0 <= upper <= 1e51 and 0.0 <= whole <= 1e51
  claim (lower + upper).is_near(whole, slack_of(length, per_unit, size))

  spec error = (high.abs() + low.abs()) * per_unit * 2.4e-15 + length * 1e-15
  prove (lower + upper).is_near(whole, error) by {
    cases low >= 0.0
    cases middle >= 0.0
    cases high >= 0.0
  }

  prove low.abs() * per_unit <= size * per_unit and high.abs() * per_unit <= size * per_unit
  prove error <= slack_of(length, per_unit, size)
}

pub proof fn products_keep_order(length: F64, per_unit: F64, low: F64, a: F64, b: F64, high: F64) {
  require are_in_range(length, per_unit), -1e20 <= low <= a <= b <= high <= 1e20

  claim 0.0 <= (b - a) * per_unit <= (high - low) * per_unit
}

// Three positions make three distances. If two of those are about right, so is the other.
pub proof fn two_give_the_third(
  length: F64,
  slack: F64,
  error: F64,
  first: F64,
  second: F64,
  third: F64,
  lower: F64,
  upper: F64,
  whole: F64,
) {
  require is_ordinary_length(length),
    length * 5e-14 <= slack <= 1e40,
    slack <= error <= 10.0 * slack
  require 0.0 <= first <= second <= third <= length
  require 0.0 <= lower <= 1e51,
    0.0 <= upper <= 1e51,
    0.0 <= whole <= 1e51,
    (lower + upper).is_near(whole, slack)

  spec sum = 2.0 * error + 1.5 * slack

  claim if (second - first).is_near(lower, error) and (third - second).is_near(upper, error) {
    (third - first).is_near(whole, sum)
  }

  claim if (second - first).is_near(lower, error) and (third - first).is_near(whole, error) {
    (third - second).is_near(upper, sum)
  }

  claim if (third - second).is_near(upper, error) and (third - first).is_near(whole, error) {
    (second - first).is_near(lower, sum)
  }
}

pub proof fn errors_add_up(length: F64, a: F64, b: F64, c: F64, first: F64, second: F64) {
  require is_ordinary_length(length), 0.0 <= first <= length, 0.0 <= second <= length
  require 0.0 <= a <= 2.0 * length, 0.0 <= b <= 2.0 * length, 0.0 <= c <= 2.0 * length
  require a.is_near(b, first), b.is_near(c, second)

  claim a.is_near(c, first + second + length * 3e-15)
}

// The length of a stretch's data, from each of the steps that led to it.
pub proof fn shares_subtract(
  length: F64,
  start: F64,
  end: F64,
  before: F64,
  after: F64,
  exact: F64,
  size: F64,
  drawn: F64,
) {
  require is_ordinary_length(length)
  require 0.0 <= start <= end <= length, 0.0 <= size <= length, 0.0 <= drawn <= length
  require 0.0 <= before <= after <= 2.0 * length, 0.0 <= exact <= 2.0 * length
  require start.is_near(before, length * 1.5e-14), end.is_near(after, length * 1.5e-14)
  require (after - before).is_near(exact, length * 3e-15)
  require (end - start).is_near(size, length * 2e-15), drawn.is_near(size, length * 2e-15)

  claim drawn.is_near(exact, length * 5e-14)

  prove (end - start).is_near(after - before, length * 3.3e-14)
  prove (end - start).is_near(exact, length * 3.9e-14)
  prove size.is_near(exact, length * 4.4e-14)
}

// A margin is rounded when it's added to a value, so the values in it may overfill its room.
pub proof fn a_margin_is_rounded(
  length: F64,
  per_unit: F64,
  size: F64,
  value: F64,
  margin: F64,
  distance: F64,
  room: F64,
) {
  require are_in_range(length, per_unit), is_within(value, size), 0.0 <= margin <= 1e21
  require 0.0 <= distance <= length, 0.0 <= room <= length
  require (margin * per_unit).is_near(distance, length * 1e-15),
    room.is_near(distance, length * 2e-15)

  claim ((value + margin) - value) * per_unit <= room + slack_of(length, per_unit, size)
  claim (value - (value - margin)) * per_unit <= room + slack_of(length, per_unit, size)

  spec error = (margin * per_unit + value.abs() * per_unit) * 1e-15 + length * 1e-20
  prove value.abs() * per_unit <= size * per_unit
  prove margin * per_unit <= room + length * 5e-15
  prove margin * per_unit + error <= room + slack_of(length, per_unit, size)
  prove ((value + margin) - value) * per_unit <= margin * per_unit + error
  prove (value - (value - margin)) * per_unit <= margin * per_unit + error
}

pub proof fn is_at_most(length: F64, slack: F64, drawn: F64, exact: F64) {
  require is_ordinary_length(length), length * 5e-14 <= slack <= 1e40
  require 0.0 <= drawn <= length, 0.0 <= exact, drawn.is_near(exact, length * 5e-14)

  claim exact <= drawn + 1.1 * slack
}
