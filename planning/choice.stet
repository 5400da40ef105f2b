// Decides which gaps to cut out.

part proofs/choice

import ./gaps { Interval, Survey, add_widths, are_in_order, width_of_first }
import ./points
import ./proofs/products { is_ordinary_length }
import ./scale { Scale }
import ./ruler { Ruler, distances_add_up, is_no_less_than_a_grain, leaves_no_more_room }

pub data Budget { ruler: Ruler, max_breaks: Size, min_gain: F64 }

// Returns the gaps to cut, from lowest to highest.
//
// The gaps take turns, from the widest down, and the first that isn't worth its cut, or would
// leave only single points, ends the search.
pub fn choose(survey: Survey, budget: Budget) -> List<Interval> {
  proved require are_in_order(survey.gaps, survey.extent)

  claim result.size <= budget.max_breaks and budget.ruler.fits(result.size)
  claim every cut in result { survey.gaps.has(cut) }
  claim are_in_order(result, survey.extent)

  // It cuts the gaps that go first, and each is worth its cut at its turn.
  claim is_permutation(result, survey.turns()[..result.size])
  claim every turn in 0..result.size { budget.is_met_at(survey, survey.turns(), turn) }

  // It only stops for one of the three reasons.
  claim result.size <= points.most_breaks(survey, survey.turns())
  claim result.size == budget.max_breaks
    or result.size == points.most_breaks(survey, survey.turns())
    or not budget.is_met_at(survey, survey.turns(), result.size)

  turns = survey.turns()
  count = min(budget.count_worth_cutting(survey, turns), points.most_breaks(survey, turns))
  turns[..count].sorted_by(cut => cut.low)
}

// Returns how many turns there are, up to max_breaks, before a gap isn't worth its cut.
//
// It goes backward and puts gaps back, since taking a huge gap away from the whole would leave only
// rounding error. No turn's width may depend on max_breaks, even by rounding, or allowing more
// breaks could restore a gap. So it starts from a checkpoint.
fn Budget.count_worth_cutting(self, survey: Survey, turns: [Interval]) -> Size {
  proved require are_in_order(survey.gaps, survey.extent)

  claim result <= @max_breaks and result <= turns.size and @ruler.fits(result)
  claim every turn in 0..result { @is_met_at(survey, turns, turn) }
  claim result == @max_breaks or not @is_met_at(survey, turns, result)

  var count = min(@max_breaks, turns.size)
  var start = count
  while not is_checkpoint(start, turns.size) {
    decreases turns.size - start

    start += 1
  }

  var kept = 0.0
  for turn, gap in reverse turns[..start] {
    invariant count <= @max_breaks and count <= start
    invariant turn == start or identical(kept, width_at(survey, turns, turn))
    invariant every later in turn..count { @is_met_at(survey, turns, later) }
    invariant count == @max_breaks or not @is_met_at(survey, turns, count)

    breaks = turn + 1
    if is_checkpoint(breaks, turns.size) {
      kept = kept_width(survey.extent, survey.gaps.filter(other => not gap.goes_before(other)))
    }

    if turn < count and not @is_worth_cutting(gap.width(), kept, breaks) { count = turn }
    kept = add_widths(kept, gap.width())
  }

  count
}

// Whether the width that so many breaks leave is measured afresh. Otherwise the rounding errors of
// a million narrow gaps would add up in the gain of the first.
fn is_checkpoint(breaks: Size, gaps: Size) -> Bool { breaks >= gaps or breaks.is_power_of_two() }

// The width that's left once so many gaps have been cut in turn.
pub spec fn width_after(survey: Survey, turns: [Interval], breaks: Size) -> F64 {
  decreases turns.size - breaks

  claim if are_in_order(survey.gaps, survey.extent) { result >= 0.0 }

  last = turns.get(breaks - 1) else return 0.0
  if breaks == turns.size or breaks.is_power_of_two() {
    cuts = survey.gaps.filter(gap => not last.goes_before(gap))
    if are_in_order(survey.gaps, survey.extent) {
      proof gaps.widths_only_grow(survey.extent, cuts, 0, cuts.size + 1)
    }

    width_of_first(survey.extent, cuts, cuts.size + 1)
  } else {
    add_widths(width_after(survey, turns, breaks + 1), turns[breaks].width())
  }
}

// The width that's left at a gap's turn, with just the earlier gaps cut.
pub spec fn width_at(survey: Survey, turns: [Interval], turn: Size) -> F64 {
  gap = turns.get(turn) else return 0.0
  add_widths(width_after(survey, turns, turn + 1), gap.width())
}

pub spec fn Budget.is_met_at(self, survey: Survey, turns: [Interval], turn: Size) -> Bool {
  gap = turns.get(turn) else return false
  kept = width_after(survey, turns, turn + 1)
  gap.width() >= 0.0 and kept >= 0.0 and @is_worth_cutting(gap.width(), kept, turn + 1)
}

// Whether a gap gains enough as the last of so many breaks, which leave a width of `kept` between
// them.
fn Budget.is_worth_cutting(self, gap: F64, kept: F64, breaks: Size) -> Bool {
  require gap >= 0.0, kept >= 0.0, breaks > 0

  if not @ruler.fits(breaks) { return false }

  room = @ruler.distance(@ruler.room_after(breaks - 1))
  without_break = Scale { width: add_widths(kept, gap), room }
  cost = @ruler.distance(@ruler.break_cost())
  gain = without_break.distance_of(gap) - cost

  // Up to a thousandth of the cost counts as nothing, since rounding alone can give a small gain.
  gain > cost / 1000.0 and gain >= @min_gain
}

// Returns the width that's left between some cuts, which go from lowest to highest. It adds up what
// is kept, since taking a huge gap away from the whole would leave only rounding error.
pub fn kept_width(extent: Interval, cuts: [Interval]) -> F64 {
  claim if are_in_order(cuts, extent) { 0.0 <= result <= F64.max_value() }
  claim identical(result, width_of_first(extent, cuts, cuts.size + 1))

  var kept = 0.0, low = extent.low
  for at, cut in cuts {
    invariant identical(low, gaps.kept_low(extent, cuts, at))
    invariant identical(kept, width_of_first(extent, cuts, at))
    invariant if are_in_order(cuts, extent) { kept >= 0.0 }

    kept = add_widths(kept, cut.low - low)
    low = cut.high
  }

  add_widths(kept, extent.high - low)
}
