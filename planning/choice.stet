// Decides which gaps to cut out.

part proofs/choice

import ./gaps { Interval, Survey, add_widths, are_in_order, width_of_first }
import ./proofs/products { is_ordinary_length }
import ./scale { Scale }
import ./spacing { Spacing, distances_add_up, is_no_less_than_a_grain }

pub data Budget { spacing: Spacing, max_breaks: Size, min_gain: F64 }

// Returns the gaps to cut, from lowest to highest.
//
// Of all the ways to cut a number of gaps, cutting the widest gives the largest scale, and the
// largest gain for its least useful break. So only that number has to be found. A break gains more
// once the others are made, so the search starts at the limit and puts back the narrowest gap until
// one is worth its cut.
pub fn choose(survey: Survey, budget: Budget) -> List<Interval> {
  proved require are_in_order(survey.gaps, survey.extent)

  claim result.size <= budget.max_breaks and budget.spacing.fits(result.size)
  claim every cut in result { survey.gaps.has(cut) }
  claim are_in_order(result, survey.extent)
  claim every cut in result {
    budget.is_met_by(
      cut.width(),
      width_of_first(survey.extent, result, result.size + 1),
      result.size,
    )
  }

  // The sort is stable, so the lower of two equal gaps comes first.
  var cuts = survey.gaps.sorted_by(gap => -gap.width())
  cuts.truncate(budget.max_breaks)
  spec widest = cuts
  loop {
    invariant cuts.size <= widest.size and identical(cuts, widest[..cuts.size])
    decreases cuts.size

    in_order = cuts.sorted_by(cut => cut.low)
    prove are_in_order(in_order, survey.extent)
    kept = kept_width(survey.extent, in_order)
    count = budget.count_worth_cutting(cuts, kept)
    if count == cuts.size {
      prove every cut in cuts { cuts[count - 1].width() <= cut.width() }
      proof each_gains_as_much(budget, cuts, in_order, kept)
      return in_order
    }

    // The width that's left was added up in another order, and so rounded differently. It's checked
    // again on the width that the axis will really have.
    cuts.truncate(count)
  }
}

// Puts back gaps, which go from widest to narrowest, until one is worth its cut. Returns how many
// are left.
fn Budget.count_worth_cutting(self, cuts: [Interval], kept_by_all: F64) -> Size {
  claim result <= cuts.size
  claim if 0 < result == cuts.size {
    @is_worth_cutting(cuts[result - 1].width(), kept_by_all, result)
  }

  var kept = kept_by_all
  for at, narrowest in reverse cuts {
    invariant if at == cuts.size { identical(kept, kept_by_all) }

    if @is_worth_cutting(narrowest.width(), kept, at + 1) { return at + 1 }
    kept = add_widths(kept, narrowest.width())
  }

  0
}

// Whether a gap gains enough as one of so many breaks, which leave a width of `kept` between them.
fn Budget.is_worth_cutting(self, gap: F64, kept: F64, breaks: Size) -> Bool {
  require gap >= 0.0, breaks > 0

  if not (kept > 0.0 and @spacing.fits(breaks)) { return false }

  room = @spacing.distance(@spacing.room_after(breaks - 1))
  without_break = Scale { width: add_widths(kept, gap), room }
  gain = without_break.distance_of(gap) - @spacing.distance(@spacing.break_cost())
  gain > 0.0 and gain >= @min_gain
}

// Returns the width that's left between some cuts, which go from lowest to highest. It adds up what
// is kept, since taking a huge gap away from the whole would leave only rounding error.
pub fn kept_width(extent: Interval, cuts: [Interval]) -> F64 {
  claim if are_in_order(cuts, extent) { 0.0 <= result <= F64.max_value() }
  claim identical(result, width_of_first(extent, cuts, cuts.size + 1))

  var kept = 0.0, low = extent.low
  for at, cut in cuts {
    invariant identical(low, gaps.kept_low(extent, cuts, at))
    invariant identical(kept, width_of_first(extent, cuts, at))
    invariant if are_in_order(cuts, extent) { kept >= 0.0 }

    kept = add_widths(kept, cut.low - low)
    low = cut.high
  }

  add_widths(kept, extent.high - low)
}
