// The terms that the claims of Axis.new use. They're written apart from the code that they judge,
// so that one slip can't change both.

part of brokenaxis

// Every number that an axis is asked to show.
pub spec fn all_given(values: [F64], ranges: [Range], protected: [F64]) -> [F64] {
  values + ranges.map(range => range.from) + ranges.map(range => range.to) + protected
}

// Whether there's something to draw, and each two numbers have a finite difference.
pub spec fn can_share_an_axis(numbers: [F64]) -> Bool {
  numbers.size > 0 and every a in numbers {
    a.is_finite() and every b in numbers {
      if b <= a { (a - b).is_finite() }
    }
  }
}

pub spec fn Options.make_sense(self) -> Bool {
  0.0 < @length < F64.infinity()
    and 0.0 <= @min_gain
    and 0.0 < @marker < F64.infinity()
    and 0.0 <= @margin < F64.infinity()
}

pub spec fn Problem.is_true_of_options(self, options: Options) -> Bool {
  match self {
    :bad_length => not (0.0 < options.length < F64.infinity())
    :bad_min_gain => not (0.0 <= options.min_gain)
    :bad_marker => not (0.0 < options.marker < F64.infinity())
    :bad_margin => not (0.0 <= options.margin < F64.infinity())
    else => false
  }
}

pub spec fn Problem.is_true_of_data(
  self,
  values: [F64],
  ranges: [Range],
  protected: [F64],
) -> Bool {
  given = all_given(values, ranges, protected)
  match self {
    :no_values => given.size == 0
    :bad_value(at) => 0 <= at < values.size and not values[at].is_finite()
    :bad_range(at) =>
      0 <= at < ranges.size and not (ranges[at].from.is_finite() and ranges[at].to.is_finite())
    :bad_protected(at) => 0 <= at < protected.size and not protected[at].is_finite()
    :too_far_apart =>
      given.size > 0 and given.all(number => number.is_finite()) and not can_share_an_axis(given)
    else => false
  }
}

// Whether the data from low to high differs by no more than 1e-13 of its size.
pub spec fn is_single_point(low: F64, high: F64) -> Bool {
  (high - low) * 1e13 <= low.abs() or (high - low) * 1e13 <= high.abs()
}

// The width of the values that are left once the cut gaps are taken out.
pub spec fn Axis.kept_width(self) -> F64 { layout.data_width(@stretches, @stretches.size) }

// The prover can only bound rounding errors for numbers that have a range.
pub spec fn Axis.is_ordinary(self) -> Bool {
  1e-9 <= @length <= 1e9 and 1e-20 <= @kept_width() <= 1e20
}

// How far rounding may move anything on an axis of ordinary size.
pub spec fn Axis.tolerance(self) -> F64 { @length * 1e-12 }

pub spec fn Axis.has_markers_of(self, size: F64) -> Bool {
  every at in 1..@stretches.size {
    (@stretches[at].start - @stretches[at - 1].end).is_near(size, @tolerance())
  }
}

// Whether a gap has a break in it.
internal spec fn Axis.cuts(self, gap: Interval) -> Bool {
  any at in 1..@stretches.size {
    layout.is_gap_between(gap, @stretches[at - 1], @stretches[at])
  }
}

pub spec fn Axis.cuts_all_of(self, other: Axis) -> Bool {
  every gap: Interval {
    if other.cuts(gap) { @cuts(gap) }
  }
}

// Whether the breaks are in these gaps, which go from lowest to highest, and nowhere else.
internal spec fn Axis.cuts_just(self, chosen: [Interval]) -> Bool {
  @stretches.size == chosen.size + 1 and every at, gap in chosen {
    layout.is_gap_between(gap, @stretches[at], @stretches[at + 1])
  }
}

// Whether the breaks are in the gaps whose turns come first.
internal spec fn Axis.cuts_the_first(self, turns: [Interval]) -> Bool {
  breaks = @stretches.size - 1
  breaks <= turns.size and every gap in turns[..breaks] { @cuts(gap) }
}

// What each break has to gain: min_gain, and a thousandth of its marker and margins.
pub spec fn Options.least_gain(self) -> F64 { max(@min_gain, (@marker + 2.0 * @margin) / 1000.0) }

// The length that a gap has when the earlier ones are cut and leave some width, less what it costs.
pub spec fn Options.gain_of(self, gap: F64, earlier: Size, width: F64) -> F64 {
  cost = @marker + 2.0 * @margin
  gap / width * (@length - F64(earlier) * cost) - cost
}

internal spec fn Axis.each_break_gains(
  self,
  survey: Survey,
  turns: [Interval],
  options: Options,
) -> Bool {
  every turn, gap in turns {
    width = choice.width_at(survey, turns, turn)
    if turn < @stretches.size - 1 and 1e-21 <= width <= 1e40 {
      options.gain_of(gap.width(), turn, width) >= options.least_gain() - @tolerance()
    }
  }
}
