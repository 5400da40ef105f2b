// The terms for which input Axis.new accepts, and why it's enough to check the extent's width.

part of brokenaxis

// Every number that an axis is asked to show.
pub spec fn all_given(values: [F64], ranges: [Range], protected: [F64]) -> [F64] {
  values + ranges.map(range => range.from) + ranges.map(range => range.to) + protected
}

// Whether there's something to draw, and each two numbers have a finite difference.
pub spec fn can_share_an_axis(numbers: [F64]) -> Bool {
  numbers.size > 0 and every a in numbers {
    a.is_finite() and every b in numbers {
      if b <= a { (a - b).is_finite() }
    }
  }
}

pub spec fn Options.make_sense(self) -> Bool {
  0.0 < @length < F64.infinity()
    and 0.0 <= @min_gain
    and 0.0 < @marker < F64.infinity()
    and 0.0 <= @margin < F64.infinity()
}

pub spec fn Problem.is_true_of_options(self, options: Options) -> Bool {
  match self {
    :bad_length => not (0.0 < options.length < F64.infinity())
    :bad_min_gain => not (0.0 <= options.min_gain)
    :bad_marker => not (0.0 < options.marker < F64.infinity())
    :bad_margin => not (0.0 <= options.margin < F64.infinity())
    else => false
  }
}

pub spec fn Problem.is_true_of_data(
  self,
  values: [F64],
  ranges: [Range],
  protected: [F64],
) -> Bool {
  given = all_given(values, ranges, protected)
  match self {
    :no_values => given.size == 0
    :bad_value(at) => 0 <= at < values.size and not values[at].is_finite()
    :bad_range(at) =>
      0 <= at < ranges.size and not (ranges[at].from.is_finite() and ranges[at].to.is_finite())
    :bad_protected(at) => 0 <= at < protected.size and not protected[at].is_finite()
    :too_far_apart =>
      given.size > 0 and given.all(number => number.is_finite()) and not can_share_an_axis(given)
    else => false
  }
}

proof fn have_finite_differences(numbers: [F64], extent: Interval) {
  require extent.width().is_finite()
  require every number in numbers { extent.low <= number <= extent.high }

  claim every a in numbers {
    every b in numbers {
      if b <= a { 0.0 <= a - b <= a - extent.low <= extent.width() }
    }
  }
}
