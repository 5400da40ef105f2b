// Checks what Axis.new is given, and surveys its data for gaps.

part of brokenaxis

fn Options.check(self) fails Problem {
  if not (@length.is_finite() and @length > 0.0) { fail :bad_length }
  if not (@min_gain >= 0.0) { fail :bad_min_gain }

  // A break with no room for a marker would mislead whoever reads the chart.
  if not (@marker.is_finite() and @marker > 0.0) { fail :bad_marker }
  if not (@margin.is_finite() and @margin >= 0.0) { fail :bad_margin }
}

fn survey_of(values: [F64], ranges: [Range], protected: [F64]) -> Survey fails Problem {
  spec given = all_given(values, ranges, protected)

  claim succeeds == can_share_an_axis(given)
  claim if fails problem { problem.is_true_of_data(values, ranges, protected) }
  claim if succeeds {
    are_in_order(result.gaps, result.extent)
      and result.extent.width().is_finite()
      and given.has(result.extent.low)
      and given.has(result.extent.high)
  }

  claim if succeeds {
    (every value in values { result.leaves_whole(value, value) })
      and (every value in protected { result.leaves_whole(value, value) })
      and every range in ranges {
        result.leaves_whole(min(range.from, range.to), max(range.from, range.to))
      }
  }

  if values.find_where(value => not value.is_finite()) is some(at) { fail :bad_value(at) }
  if ranges.find_where(range => not range.is_finite()) is some(at) { fail :bad_range(at) }
  if protected.find_where(value => not value.is_finite()) is some(at) { fail :bad_protected(at) }

  survey = gaps.survey(intervals_of(values, ranges, protected)) else fail :no_values
  prove every number in given { survey.extent.low <= number <= survey.extent.high }
  prove given.has(survey.extent.low) and given.has(survey.extent.high)
  if not survey.extent.width().is_finite() { fail :too_far_apart }

  proof have_finite_differences(given, survey.extent)
  survey
}

fn intervals_of(values: [F64], ranges: [Range], protected: [F64]) -> List<Interval> {
  proved require every value in values + protected { value.is_finite() }
  proved require every range in ranges { range.is_finite() }

  values.map(value => Interval { low: value, high: value })
    + ranges.map(range => Interval {
      low: min(range.from, range.to),
      high: max(range.from, range.to),
    })
    + protected.map(value => Interval { low: value, high: value })
}

fn Range.is_finite(self) -> Bool { @from.is_finite() and @to.is_finite() }
