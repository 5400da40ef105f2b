// Chooses the one tick that a stretch puts forward before all the others.

import big { Integer }
import math
import ../planning/gaps { Interval }
import ../planning/points { is_point }
import ./steps { Step }

pub data Lead { value: F64, step: F64 }

// The steps go up to the main one. Returns none if no step has a multiple in the data.
pub fn lead_of(data: Interval, steps: [Step]) -> Lead? {
  claim if result is some(lead) { data.low <= lead.value <= data.high }
  claim if is_point(data.low, data.high) { result is not none }

  if is_point(data.low, data.high) { return lead_of_point(data) }

  lead_by(try steps.last(), data) else lead_by(try largest_that_hits(data, steps), data)
}

// A single point leads with its lowest value, and needs no step. Adding 0 turns -0 into 0.
pub fn lead_of_point(point: Interval) -> Lead { Lead { value: point.low + 0.0, step: 0.0 } }

// Returns the largest step that has a multiple in the data. There may be hundreds to choose from.
//
// One step can miss the data while the next doesn't, as 2 and 5 do with 15. But if two in a row
// miss it, so do all the larger ones, since each is a multiple of one of those two.
fn largest_that_hits(data: Interval, steps: [Step]) -> Step? {
  hits = steps.size.partition_point(
    at => steps[at..].first_items(2).any(step => step.round_up(data.low) <= data.high)
  )
  steps[..hits].last()
}

// Returns the multiple in the data that's nearest its middle, if there's any.
fn lead_by(step: Step, data: Interval) -> Lead? {
  middle = data.low + data.width() / 2.0
  below = step.round_down(middle.nextafter(-F64.infinity()))
  above = step.round_up(middle)
  value = match (data.low <= below <= data.high, data.low <= above <= data.high) {
    (true, true) => if is_above_nearer(below, above, data) { above } else { below }
    (true, false) => below
    (false, true) => above
    (false, false) => return none
  }

  Lead { value, step: step.size }
}

// In 0.1 to 0.4, rounding puts 0.3 a hair nearer the middle than 0.2, which mustn't break the tie.
fn is_above_nearer(below: F64, above: F64, data: Interval) -> Bool {
  terms = [data.low, data.high, -below, -above]
  math.exact_dot(terms, [1.0; 4]) > 0.0 and not cancel_as_written(terms)
}

// Whether some numbers add up to 0 as decimals. An F64 only tells which decimal it stands for if
// that has at most 15 digits.
fn cancel_as_written(terms: [F64]) -> Bool {
  decimals = terms.filter_map(term => term.decimal_digits())
  if not decimals.all(((digits, _)) => digits.abs() < 1_000_000_000_000_000) { return false }

  finest = decimals.map(((_, exponent)) => exponent).min() else 0
  var total = Integer.from_int(0)
  for (digits, exponent) in decimals {
    total = total.add(Integer.from_int(10).pow(exponent - finest).mul_int(digits))
  }

  total.is_zero()
}
