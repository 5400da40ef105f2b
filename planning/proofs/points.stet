// Why cuts that leave more than single points leave some width. So only a flat axis has none.

part of points

// Whether some values have width, and stay whole once a gap and all that go before it are cut.
pub spec fn is_spared(kept: Interval, survey: Survey, last: Interval) -> Bool {
  survey.extent.low <= kept.low < kept.high <= survey.extent.high
    and every gap in survey.gaps { last.goes_before(gap) or gap.is_clear_of(kept) }
}

// Whether a value is past each cut among the first so many gaps, but not past the next gap.
spec fn is_past_the_cuts(low: F64, survey: Survey, last: Interval, count: Int) -> Bool {
  if are_in_order(survey.gaps, survey.extent) {
    survey.extent.low <= low <= kept_high(survey.extent, survey.gaps, count)
      and every at, gap in survey.gaps { at >= count or last.goes_before(gap) or gap.high <= low }
  }
}

proof fn spares_up_to(survey: Survey, last: Interval, low: F64, at: Size) {
  require is_past_the_cuts(low, survey, last, at)

  spec high = kept_high(survey.extent, survey.gaps, at)

  claim if are_in_order(survey.gaps, survey.extent) and not is_point(low, high) {
    any kept: Interval { is_spared(kept, survey, last) }
  }

  if are_in_order(survey.gaps, survey.extent) and not is_point(low, high) {
    prove is_spared(Interval { low, high }, survey, last)
  }
}

pub proof fn leave_some_width(extent: Interval, cuts: [Interval], kept: Interval, count: Int) {
  require are_in_order(cuts, extent), 0 < count <= cuts.size + 1
  require extent.low <= kept.low < kept.high <= kept_high(extent, cuts, count - 1)
  require every cut in cuts { cut.is_clear_of(kept) }
  decreases count

  claim width_of_first(extent, cuts, count) > 0.0

  gaps.widths_only_grow(extent, cuts, count - 1, count)
  if count > 1 and kept.high <= kept_high(extent, cuts, count - 2) {
    leave_some_width(extent, cuts, kept, count - 1)
  }
}
