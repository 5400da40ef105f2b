// Finds how many gaps can be cut before only single points are left, which have no scale to share.

part proofs/points

import ./gaps { Interval, Survey, are_in_order, kept_high, kept_low, width_of_first }

// Cutting more gaps never makes a point into anything else, so a binary search will do.
pub fn most_breaks(survey: Survey, turns: [Interval]) -> Size {
  claim result <= turns.size
  claim if result > 0 and are_in_order(survey.gaps, survey.extent) {
    any kept: Interval { is_spared(kept, survey, turns[result - 1]) }
  }

  turns.partition_point(gap => not leaves_only_points(survey, gap))
}

// Whether each stretch would be a single point, once a gap and all that go before it are cut.
fn leaves_only_points(survey: Survey, last: Interval) -> Bool {
  claim if not result and are_in_order(survey.gaps, survey.extent) {
    any kept: Interval { is_spared(kept, survey, last) }
  }

  var low = survey.extent.low
  for at, gap in survey.gaps {
    invariant is_past_the_cuts(low, survey, last, at)

    if last.goes_before(gap) { continue }
    proof spares_up_to(survey, last, low, at)
    if not is_point(low, gap.low) { return false }
    low = gap.high
  }

  proof spares_up_to(survey, last, low, survey.gaps.size)
  is_point(low, survey.extent.high)
}

// Whether the data from low to high differs by no more than 1e-13 of its size, as if by rounding.
// Near that limit, this product is exact, where one with 1e-13 wouldn't be.
pub fn is_point(low: F64, high: F64) -> Bool { (high - low) * 1e13 <= max(low.abs(), high.abs()) }
