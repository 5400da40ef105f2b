// Decides which empty stretches of a chart's axis to cut out, maps values, bars and lines
// across the cuts, and chooses ticks.
//
// A value is a number in the user's data. A position is a distance from the low end of the axis, in
// pixels or whichever unit the axis's length is in.

pub module

must not panic

part bars, flat, input, laws, lines, mapping, plan, problems, ticks
part proofs/axis, proofs/bars, proofs/input, proofs/laws, proofs/lines, proofs/plan, proofs/ticks

import ./course { Course, Unrounded }
import ./planning/choice { Budget }
import ./planning/gaps { Interval, Survey, are_in_order }
import ./planning/layout
import ./planning/points { is_point }
import ./planning/proofs/products { is_ordinary_length }
import ./planning/ruler { Ruler, is_the_marker_asked_for }
import ./planning/scale { Scale }
import ./ticking/leads { lead_of, lead_of_point }
import ./ticking/steps { Step }
import ./ticking/thinning { are_spaced, crowd, is_enough, thin_out }

// All of these but max_breaks are distances along the axis.
pub data Options {
  length: F64,
  max_breaks: Size,
  // The room that a break has to free for the rest of the axis, after its marker and margins.
  min_gain: F64,
  // The space for drawing a break's marker in.
  marker: F64 = 8.0,
  // How much of a gap is kept on each side of its marker, so that no data touches the marker.
  margin: F64 = 8.0,
}

// Values that are all occupied, such as a working day or an error bar. Either end may be the lower.
pub data Range { from: F64, to: F64 }

// A part of the axis that's kept. The values from low to high are drawn from start to end.
pub type Stretch = layout.Stretch

// The values strictly between low and high are hidden, and their marker goes from start to end.
pub data Break { low: F64, high: F64, start: F64, end: F64 }

pub type Axis { pub readonly length: F64, pub readonly stretches: List<Stretch>, shared: Scale }
  claim layout.fill_axis(@stretches, @length)
  // flat.stet describes a flat axis. The laws on the scale and on a single point rest on these.
  claim @shared.is_flat()
    == is_single_point(@stretches[0].low, @stretches[@stretches.size - 1].high)
  claim if @shared.is_flat() {
    layout.are_centered(@stretches, @length)
      and identical(@shared.width, 0.0)
      and @shared.room > 0.0
  } else {
    identical(@shared.width, layout.data_width(@stretches, @stretches.size))
  }
  claim every stretch in @stretches { layout.is_to_scale(stretch, @shared, @length) }

// Plans an axis that reaches from the lowest to the highest of all that it's given. To keep a
// baseline or a threshold in view, or to extend the axis, protect that value.
pub fn Axis.new(
  values: [F64],
  options: Options,
  ranges: [Range] = [],
  protected: [F64] = [],
) -> Axis fails Problem {
  spec given = all_given(values, ranges, protected)

  // It refuses only what can't be drawn, and gives a true reason.
  claim succeeds == (options.make_sense() and can_share_an_axis(given))
  claim if fails problem {
    problem.is_true_of_options(options) or problem.is_true_of_data(values, ranges, protected)
  }

  // The axis reaches no further than what it was given.
  claim if succeeds { given.has(result.low()) and given.has(result.high()) }

  claim if succeeds { result.length == options.length }
  claim if succeeds { result.stretches.size - 1 <= options.max_breaks }
  claim if succeeds {
    every value in values { result.shows_all(value, value) }
  }

  claim if succeeds {
    every value in protected { result.shows_all(value, value) }
  }

  claim if succeeds {
    every range in ranges {
      result.shows_all(min(range.from, range.to), max(range.from, range.to))
    }
  }

  // The gaps are cut in turn, and each gains the room that was asked for, and more than next to
  // nothing, to within rounding.
  claim if succeeds and survey_of(values, ranges, protected) returns survey {
    result.cuts_the_first(survey.turns())
      and if is_ordinary_length(options.length) {
        result.each_break_gains(survey, survey.turns(), options)
      }
  }

  // This is what `more_breaks_restore_no_gap` in laws.stet rests on.
  claim if succeeds and survey_of(values, ranges, protected) returns survey {
    if choice.choose(survey, options.budget()) returns chosen {
      result.cuts_just(unless_flat(survey, chosen))
    }
  }

  // Each marker has the size that was asked for. At any size, it's only rounded up, and by no more
  // than the step between floats at the end of the axis.
  claim if succeeds and is_ordinary_length(options.length) { result.has_markers_of(options.marker) }
  tested claim if succeeds {
    every cut in result.breaks() {
      excess = (cut.end - cut.start) - options.marker
      0.0 <= excess <= options.length - options.length.nextafter(0.0)
    }
  }

  // Adding up the lengths as F64s rounds nothing. In exact numbers, laws.stet proves the total.
  tested claim if succeeds {
    result.stretches.sum(kept => kept.end - kept.start)
        + result.breaks().sum(cut => cut.end - cut.start)
      == options.length
  }

  options.check()
  plan(survey_of(values, ranges, protected), options)
}

// The lowest value on the axis.
pub fn Axis.low(self) -> F64 { @stretches[0].low }

// The highest value on the axis.
pub fn Axis.high(self) -> F64 { @stretches[@stretches.size - 1].high }

// The length that a difference of 1 has in every stretch. It's infinite if the axis is flat.
pub fn Axis.scale(self) -> F64 { @shared.room / @shared.width }

// Returns the breaks from lowest to highest. Each fills the space between two stretches.
pub fn Axis.breaks(self) -> List<Break> {
  claim result.size == @stretches.size - 1
  claim every at, cut in result {
    cut.low == @stretches[at].high
      and cut.high == @stretches[at + 1].low
      and cut.start == @stretches[at].end
      and cut.end == @stretches[at + 1].start
  }

  List.filled_by(@stretches.size - 1, at => {
    below = @stretches[at]
    above = @stretches[at + 1]
    Break { low: below.high, high: above.low, start: below.end, end: above.start }
  })
}
