// Decides which gaps to cut out.
import ./gaps { Interval, Survey, are_in_order }
import ./scale { Scale }

// The cost is the room that one break takes up.
pub data Budget { length: F64, cost: F64, max_breaks: Size, min_gain: F64 }

// Returns the room that's left for the data once some breaks are paid for.
pub fn Budget.room_after(self, breaks: Size) -> F64 {
  // A cost can be infinite, and 0 times that is NaN.
  if breaks == 0 { @length } else { @length - F64(breaks) * @cost }
}

// Returns the gaps to cut, from lowest to highest.
//
// Of all the ways to cut a number of gaps, cutting the widest gives the largest scale, and the
// largest gain for its least useful break. So only that number has to be found. A break gains more
// once the others are made, so the search starts at the limit and puts back the narrowest gap until
// one is worth its cut.
pub fn choose(survey: Survey, budget: Budget) -> List<Interval> {
  proved require are_in_order(survey.gaps, survey.extent)

  claim result.size <= budget.max_breaks
  claim every cut in result { survey.gaps.has(cut) }
  claim are_in_order(result, survey.extent)

  // The sort is stable, so the lower of two equal gaps comes first.
  var cuts = survey.gaps.sorted_by(gap => -gap.width())
  cuts.truncate(budget.max_breaks)
  var kept = kept_width(survey.extent, cuts.sorted_by(cut => cut.low))
  while cuts.last() is some(narrowest) {
    decreases cuts.size

    with_gap = add_within(survey.extent, kept, narrowest.width())
    if kept > 0.0 and budget.room_after(cuts.size) > 0.0 {
      without_break = Scale { width: with_gap, room: budget.room_after(cuts.size - 1) }
      gain = without_break.distance_of(narrowest.width()) - budget.cost
      if gain > 0.0 and gain >= budget.min_gain { break }
    }

    kept = with_gap
    _ = cuts.pop()
  }

  cuts.sorted_by(cut => cut.low)
}

// Returns the width that's left between some cuts, which go from lowest to highest. It adds up what
// is kept, since taking a huge gap away from the whole would leave only rounding error.
pub fn kept_width(extent: Interval, cuts: [Interval]) -> F64 {
  var kept = 0.0, low = extent.low
  for cut in cuts {
    kept = add_within(extent, kept, cut.low - low)
    low = cut.high
  }

  add_within(extent, kept, extent.high - low)
}

// Adds the widths of two parts of the extent. Rounding could take the sum past the whole, which for
// the widest extents is infinity.
fn add_within(extent: Interval, a: F64, b: F64) -> F64 { min(a + b, extent.width()) }
