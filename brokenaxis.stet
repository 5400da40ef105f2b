// Decides which empty stretches of a chart's axis to cut out, maps values, bars and lines
// across the cuts, and chooses ticks.
//
// A value is a number in the user's data. A position is a distance from the low end of the axis, in
// pixels or whichever unit the axis's length is in.

pub module

must not panic

part bars, laws, lines, rules, tick_rules, ticks

import ./course { Course, Unrounded }
import ./planning/choice { Budget }
import ./planning/gaps { Interval, Survey, are_in_order }
import ./planning/layout
import ./planning/points { is_point }
import ./planning/proofs/products { is_ordinary_length }
import ./planning/scale { Scale }
import ./planning/ruler { Ruler, is_the_marker_asked_for }
import ./ticking/leads { lead_of }
import ./ticking/steps { Step }
import ./ticking/thinning { are_spaced, crowd, is_enough, thin_out }

// All of these but max_breaks are distances along the axis.
pub data Options {
  length: F64,
  max_breaks: Size,
  // The room that a break has to free for the rest of the axis, after its marker and margins.
  min_gain: F64,
  // The space for drawing a break's marker in.
  marker: F64 = 8.0,
  // How much of a gap is kept on each side of its marker, so that no data touches the marker.
  margin: F64 = 8.0,
}

// Values that are all occupied, such as a working day or an error bar. Either end may be the lower.
pub data Range { from: F64, to: F64 }

// A part of the axis that's kept. The values from low to high are drawn from start to end.
pub type Stretch = layout.Stretch

// The values strictly between low and high are hidden, and their marker goes from start to end.
pub data Break { low: F64, high: F64, start: F64, end: F64 }

// A case that holds a number gives the index of the item that isn't finite.
pub type Problem =
  | no_values
  | bad_value(Int)
  | bad_range(Int)
  | bad_protected(Int)
  | bad_end
  | too_far_apart
  | bad_length
  | bad_min_gain
  | bad_marker
  | bad_margin
  | bad_spacing
  | bad_offset
  | bad_pinned(Int)
  | step_too_small
  | step_too_large
  | line_too_long

Problem is Shown {
  fn text(self) -> Text {
    match self {
      :no_values => "an axis needs at least one value, range or protected value"
      :bad_value(at) => "the value at index {at} isn't finite"
      :bad_range(at) => "the range at index {at} has an end that isn't finite"
      :bad_protected(at) => "the protected value at index {at} isn't finite"
      :bad_end => "an end of a bar or line isn't finite"
      :too_far_apart => "two values are too far apart for an F64 to hold their difference"
      :bad_length => "length has to be finite and more than 0"
      :bad_min_gain => "min_gain has to be 0 or more"
      :bad_marker => "marker has to be finite and more than 0"
      :bad_margin => "margin has to be finite and 0 or more"
      :bad_spacing => "spacing has to be finite and at least a millionth of the axis's length"
      :bad_offset => "offset has to be less than a day either way"
      :bad_pinned(at) => "the pinned value at index {at} isn't finite"
      :step_too_small => "the ticks would need a step under 1e-300"
      :step_too_large => "the ticks would need a step over 1e300"
      :line_too_long => "a line's ends are over 1e400 times as far apart as an axis's kept width"
    }
  }
}

pub type Axis { pub readonly length: F64, pub readonly stretches: List<Stretch>, shared: Scale }
  claim layout.fill_axis(@stretches, @length)
  // These are what the laws on the scale and on a single point in laws.stet rest on.
  claim if is_point(@stretches[0].low, @stretches[@stretches.size - 1].high) {
    layout.are_centered(@stretches, @length)
      and identical(@shared.width, 0.0)
      and @shared.room > 0.0
  } else {
    identical(@shared.width, layout.data_width(@stretches, @stretches.size))
  }
  claim every stretch in @stretches { layout.is_to_scale(stretch, @shared, @length) }

// Plans an axis that reaches from the lowest to the highest of all that it's given. To keep a
// baseline or a threshold in view, or to extend the axis, protect that value.
pub fn Axis.new(
  values: [F64],
  options: Options,
  ranges: [Range] = [],
  protected: [F64] = [],
) -> Axis fails Problem {
  spec given = all_given(values, ranges, protected)

  // It refuses only what can't be drawn, and gives a true reason.
  claim succeeds == (options.make_sense() and can_share_an_axis(given))
  claim if fails problem {
    problem.is_true_of_options(options) or problem.is_true_of_data(values, ranges, protected)
  }

  // The axis reaches no further than what it was given.
  claim if succeeds { given.has(result.low()) and given.has(result.high()) }

  claim if succeeds { result.length == options.length }
  claim if succeeds { result.stretches.size - 1 <= options.max_breaks }
  claim if succeeds {
    every value in values { result.shows_all(value, value) }
  }

  claim if succeeds {
    every value in protected { result.shows_all(value, value) }
  }

  claim if succeeds {
    every range in ranges {
      result.shows_all(min(range.from, range.to), max(range.from, range.to))
    }
  }

  // The gaps are cut in turn, and each gains the room that was asked for, and more than next to
  // nothing, to within rounding.
  claim if succeeds and survey_of(values, ranges, protected) returns survey {
    result.cuts_the_first(survey.turns())
      and if is_ordinary_length(options.length) {
        result.each_break_gains(survey, survey.turns(), options)
      }
  }

  // This is what `more_breaks_restore_no_gap` in laws.stet rests on.
  claim if succeeds and survey_of(values, ranges, protected) returns survey {
    if choice.choose(survey, options.budget()) returns chosen { result.cuts_just(chosen) }
  }

  // Each marker has the size that was asked for. At any size, it's only rounded up, and by no more
  // than the step between floats at the end of the axis.
  claim if succeeds and is_ordinary_length(options.length) { result.has_markers_of(options.marker) }
  tested claim if succeeds {
    every cut in result.breaks() {
      excess = (cut.end - cut.start) - options.marker
      0.0 <= excess <= options.length - options.length.nextafter(0.0)
    }
  }

  // Adding up the lengths as F64s rounds nothing. In exact numbers, laws.stet proves the total.
  tested claim if succeeds {
    result.stretches.sum(kept => kept.end - kept.start)
        + result.breaks().sum(cut => cut.end - cut.start)
      == options.length
  }

  options.check()
  plan(survey_of(values, ranges, protected), options)
}

fn plan(survey: Survey, options: Options) -> Axis {
  proved require are_in_order(survey.gaps, survey.extent), survey.extent.width().is_finite()
  proved require options.make_sense()

  claim result.length == options.length and result.stretches.size - 1 <= options.max_breaks
  claim result.low() == survey.extent.low and result.high() == survey.extent.high
  claim every low: F64 {
    every high: F64 {
      if survey.leaves_whole(low, high) { result.shows_all(low, high) }
    }
  }

  claim if is_ordinary_length(options.length) { result.has_markers_of(options.marker) }
  claim result.cuts_the_first(survey.turns())
  claim if is_ordinary_length(options.length) {
    result.each_break_gains(survey, survey.turns(), options)
  }

  claim if choice.choose(survey, options.budget()) returns chosen { result.cuts_just(chosen) }

  Options { length, max_breaks: _, min_gain: _, marker, margin } = options
  budget = options.budget()
  ruler = budget.ruler
  cuts = choice.choose(survey, budget)

  // A single point's width is only rounding, so it counts as none.
  is_flat = is_point(survey.extent.low, survey.extent.high)
  shared = Scale {
    width: if is_flat { 0.0 } else { choice.kept_width(survey.extent, cuts) },
    room: ruler.distance(ruler.room_after(cuts.size)),
  }

  stretches = layout.lay_out(survey.extent, cuts, shared, ruler)
  proof layout.have_the_kept_width(stretches, survey.extent, cuts, stretches.size)
  axis = Axis { length, stretches, shared }

  // Each marker is about as long as its grains, and those are about what was asked for.
  prove if is_ordinary_length(length) { axis.has_markers_of(marker) } by {
    prove every at in 1..axis.stretches.size {
      (axis.stretches[at].start - axis.stretches[at - 1].end).is_near(marker, length * 1e-12)
    } by {
      is_the_marker_asked_for(ruler, axis.stretches[at - 1].end, axis.stretches[at].start, marker)
    }
  }

  // Each gap that was chosen was worth its cut, in grains.
  spec turns = survey.turns()
  prove every gap in cuts { axis.cuts(gap) }
  prove every turn, gap in turns {
    width = choice.width_at(survey, turns, turn)
    if is_ordinary_length(length) and turn < cuts.size and 1e-21 <= width <= 1e40 {
      options.gain_of(gap.width(), turn, width) >= options.least_gain() - axis.tolerance()
    }
  } by {
    if is_ordinary_length(length)
        and turn < cuts.size
        and 1e-21 <= choice.width_at(survey, turns, turn) <= 1e40 {
      choice.gains_what_was_asked(
        budget,
        gap.width(),
        choice.width_after(survey, turns, turn + 1),
        turn,
        marker,
        margin,
      )
    }
  }

  axis
}

internal fn Options.budget(self) -> Budget {
  proved require @make_sense()

  Budget {
    ruler: Ruler.new(@length, @marker, @margin),
    max_breaks: @max_breaks,
    min_gain: @min_gain,
  }
}

fn Options.check(self) fails Problem {
  if not (@length.is_finite() and @length > 0.0) { fail :bad_length }
  if not (@min_gain >= 0.0) { fail :bad_min_gain }

  // A break with no room for a marker would mislead whoever reads the chart.
  if not (@marker.is_finite() and @marker > 0.0) { fail :bad_marker }
  if not (@margin.is_finite() and @margin >= 0.0) { fail :bad_margin }
}

fn survey_of(values: [F64], ranges: [Range], protected: [F64]) -> Survey fails Problem {
  spec given = all_given(values, ranges, protected)

  claim succeeds == can_share_an_axis(given)
  claim if fails problem { problem.is_true_of_data(values, ranges, protected) }
  claim if succeeds {
    are_in_order(result.gaps, result.extent)
      and result.extent.width().is_finite()
      and given.has(result.extent.low)
      and given.has(result.extent.high)
  }

  claim if succeeds {
    (every value in values { result.leaves_whole(value, value) })
      and (every value in protected { result.leaves_whole(value, value) })
      and every range in ranges {
        result.leaves_whole(min(range.from, range.to), max(range.from, range.to))
      }
  }

  if values.find_where(value => not value.is_finite()) is some(at) { fail :bad_value(at) }
  if ranges.find_where(range => not range.is_finite()) is some(at) { fail :bad_range(at) }
  if protected.find_where(value => not value.is_finite()) is some(at) { fail :bad_protected(at) }

  survey = gaps.survey(intervals_of(values, ranges, protected)) else fail :no_values
  prove every number in given { survey.extent.low <= number <= survey.extent.high }
  prove given.has(survey.extent.low) and given.has(survey.extent.high)
  if not survey.extent.width().is_finite() { fail :too_far_apart }

  proof have_finite_differences(given, survey.extent)
  survey
}

proof fn have_finite_differences(numbers: [F64], extent: Interval) {
  require extent.width().is_finite()
  require every number in numbers { extent.low <= number <= extent.high }

  claim every a in numbers {
    every b in numbers {
      if b <= a { 0.0 <= a - b <= a - extent.low <= extent.width() }
    }
  }
}

fn intervals_of(values: [F64], ranges: [Range], protected: [F64]) -> List<Interval> {
  proved require every value in values + protected { value.is_finite() }
  proved require every range in ranges { range.is_finite() }

  values.map(value => Interval { low: value, high: value })
    + ranges.map(range => Interval {
      low: min(range.from, range.to),
      high: max(range.from, range.to),
    })
    + protected.map(value => Interval { low: value, high: value })
}

fn Range.is_finite(self) -> Bool { @from.is_finite() and @to.is_finite() }

// The lowest value on the axis.
pub fn Axis.low(self) -> F64 { @stretches[0].low }

// The highest value on the axis.
pub fn Axis.high(self) -> F64 { @stretches[@stretches.size - 1].high }

// Whether all of the data is one single point, and so is drawn in the middle.
fn Axis.is_flat(self) -> Bool { is_point(@low(), @high()) }

// The length that a difference of 1 has in every stretch. It's infinite if all of the data is one
// single point.
pub fn Axis.scale(self) -> F64 { @shared.room / @shared.width }

// Returns the breaks from lowest to highest. Each fills the space between two stretches.
pub fn Axis.breaks(self) -> List<Break> {
  claim result.size == @stretches.size - 1
  claim every at, cut in result {
    cut.low == @stretches[at].high
      and cut.high == @stretches[at + 1].low
      and cut.start == @stretches[at].end
      and cut.end == @stretches[at + 1].start
  }

  List.filled_by(@stretches.size - 1, at => {
    below = @stretches[at]
    above = @stretches[at + 1]
    Break { low: below.high, high: above.low, start: below.end, end: above.start }
  })
}

// Returns where a value is drawn, or none if a break hides it or it's off the axis.
pub fn Axis.position_of(self, value: F64) -> F64? {
  claim (result is not none) == @shows_all(value, value)
  claim if result is some(position) { @is_kept(position, position) }

  stretch = try @stretches.get(@stretches_below(value))
  if stretch.low <= value { layout.position_in(stretch, value, @shared) } else { none }
}

// How many stretches end below a value. If the value is shown, that's the index of its stretch.
fn Axis.stretches_below(self, value: F64) -> Size {
  @stretches.partition_point(stretch => stretch.high < value)
}

// Returns the value that's drawn at a position, or none if that's inside a marker or off the axis.
pub fn Axis.value_at(self, position: F64) -> F64? {
  claim (result is not none) == @is_kept(position, position)
  claim if result is some(value) { @shows_all(value, value) }

  stretch = try @stretches.get(@stretches.partition_point(stretch => stretch.end < position))
  if stretch.start <= position { layout.value_in(stretch, position, @shared) } else { none }
}

// Whether the values from low to high are all on the axis, with no break among them.
pub spec fn Axis.shows_all(self, low: F64, high: F64) -> Bool {
  @low() <= low and high <= @high() and every at in 1..@stretches.size {
    high <= @stretches[at - 1].high or @stretches[at].low <= low
  }
}

// Whether the positions from start to end are all on the axis, with no marker among them.
pub spec fn Axis.is_kept(self, start: F64, end: F64) -> Bool {
  0.0 <= start and end <= @length and every at in 1..@stretches.size {
    end <= @stretches[at - 1].end or @stretches[at].start <= start
  }
}
