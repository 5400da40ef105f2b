// The promises that aren't claims on any one call. They're proved, and never run.

part of brokenaxis

pub proof fn larger_values_are_never_drawn_earlier(axis: Axis, smaller: F64, larger: F64) {
  require smaller <= larger

  claim if axis.position_of(smaller) is some(first) and axis.position_of(larger) is some(second) {
    first <= second
  }

  at = stretches_below(axis.stretches, smaller)
  if axis.stretches.get(at) is some(stretch) {
    layout.maps_in_order(stretch, smaller, larger, axis.shared)
  }
}

pub proof fn later_positions_never_have_smaller_values(axis: Axis, earlier: F64, later: F64) {
  require earlier <= later

  claim if axis.value_at(earlier) is some(first) and axis.value_at(later) is some(second) {
    first <= second
  }

  at = axis.stretches.partition_point(stretch => stretch.end < earlier)
  if axis.stretches.get(at) is some(stretch) {
    layout.maps_in_order(stretch, earlier, later, axis.shared)
  }
}

// Data that's all one single point is drawn as a single value is.
pub proof fn a_single_point_is_drawn_in_the_middle(axis: Axis, value: F64, position: F64) {
  require is_single_point(axis.low(), axis.high())

  claim axis.stretches.size == 1 and axis.scale() == F64.infinity()
  claim if axis.low() <= value <= axis.high() { axis.position_of(value) == axis.length / 2.0 }
  claim if 0.0 <= position <= axis.length { axis.value_at(position) == axis.low() }
}

// Allowing more breaks restores no gap. If some weren't used, it cuts no other gap either.
pub proof fn more_breaks_restore_no_gap(
  values: [F64],
  options: Options,
  ranges: [Range],
  protected: [F64],
  max_breaks: Size,
) {
  require options.max_breaks <= max_breaks

  spec more = Options { ..options, max_breaks }

  claim if Axis.new(values, options, ranges, protected) returns before
      and Axis.new(values, more, ranges, protected) returns after {
    after.cuts_all_of(before)
      and if before.stretches.size - 1 < options.max_breaks { before.cuts_all_of(after) }
  }

  if Axis.new(values, options, ranges, protected) returns before
      and Axis.new(values, more, ranges, protected) returns after
      and survey_of(values, ranges, protected) returns survey
      and choice.choose(survey, options.budget()) returns few
      and choice.choose(survey, more.budget()) returns many {
    choice.more_breaks_only_add_cuts(survey, options.budget(), more.budget())

    // The breaks are just the cuts that were chosen, so the same holds of them.
    if not is_single_point(survey.extent.low, survey.extent.high) {
      cuts_carry_over(before, few, after, many)
      if few.size < options.max_breaks { cuts_carry_over(after, many, before, few) }
    }
  }
}

// In every stretch, margins included, two values are as far apart as axis.scale() says. Rounding
// can change that by a little of the axis's length, and a little of the values' own size.
pub proof fn stretches_share_one_scale(axis: Axis, at: Size, a: F64, b: F64) {
  require axis.is_ordinary(), at < axis.stretches.size
  require not is_single_point(axis.low(), axis.high())

  spec stretch = axis.stretches[at]
  spec size = max(stretch.low.abs(), stretch.high.abs())

  require size <= 1e20, stretch.low <= a <= b <= stretch.high

  claim axis.position_of(a) is some(first)
    and axis.position_of(b) is some(second)
    and (second - first).is_near(
      (b - a) * axis.scale(),
      axis.tolerance() + size * axis.scale() * 1e-13,
    )

  prove stretches_below(axis.stretches, a) == at
  prove stretches_below(axis.stretches, b) == at
  layout.maps_to_scale(stretch, a, b, axis.shared, axis.length)
}

// The lengths of the stretches and the markers add up to the axis's, with no rounding at all.
pub proof fn lengths_add_up_exactly(axis: Axis) {
  claim exact_total(axis.stretches) == exactly(axis.length)

  total_is_the_span(axis.stretches)
}
