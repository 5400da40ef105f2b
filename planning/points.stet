// Finds how many gaps can be cut before only single points are left, which have no scale to share.

import ./gaps { Interval, Survey }

// Cutting more gaps never makes a point into anything else, so a binary search will do.
pub fn most_breaks(survey: Survey, turns: [Interval]) -> Size {
  if is_point(survey.extent.low, survey.extent.high) { return 0 }

  turns.partition_point(gap => not leaves_only_points(survey, gap))
}

// Whether each stretch would be a single point, once a gap and all that go before it are cut.
fn leaves_only_points(survey: Survey, last: Interval) -> Bool {
  var low = survey.extent.low
  for gap in survey.gaps {
    if last.goes_before(gap) { continue }
    if not is_point(low, gap.low) { return false }
    low = gap.high
  }

  is_point(low, survey.extent.high)
}

// Whether the data from low to high differs by no more than 1e-13 of its size, as if by rounding.
// Near that limit, this product is exact, where one with 1e-13 wouldn't be.
pub fn is_point(low: F64, high: F64) -> Bool { (high - low) * 1e13 <= max(low.abs(), high.abs()) }
