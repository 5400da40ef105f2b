// The terms for which gaps an axis cuts, what they gain and how large their markers are, and the
// lemmas that carry those from a Ruler's grains to the sizes that were asked for.

part of brokenaxis

// Whether the axis shows every run of values that has no gap in it.
spec fn Axis.shows_the_data_of(self, survey: Survey) -> Bool {
  every low: F64 {
    every high: F64 {
      if survey.leaves_whole(low, high) { @shows_all(low, high) }
    }
  }
}

pub spec fn Axis.has_markers_of(self, size: F64) -> Bool {
  every at in 1..@stretches.size {
    (@stretches[at].start - @stretches[at - 1].end).is_near(size, @tolerance())
  }
}

// Whether a gap has a break in it.
internal spec fn Axis.cuts(self, gap: Interval) -> Bool {
  any at in 1..@stretches.size {
    layout.is_gap_between(gap, @stretches[at - 1], @stretches[at])
  }
}

// Whether the breaks are in these gaps, which go from lowest to highest, and nowhere else.
internal spec fn Axis.cuts_just(self, chosen: [Interval]) -> Bool {
  @stretches.size == chosen.size + 1 and every at, gap in chosen {
    layout.is_gap_between(gap, @stretches[at], @stretches[at + 1])
  }
}

// The gaps that are cut: those that are chosen, or none on a flat axis, where no choice is made.
internal spec fn unless_flat(survey: Survey, chosen: [Interval]) -> [Interval] {
  if is_single_point(survey.extent.low, survey.extent.high) { [] } else { chosen }
}

// Whether the breaks are in the gaps whose turns come first.
internal spec fn Axis.cuts_the_first(self, turns: [Interval]) -> Bool {
  breaks = @stretches.size - 1
  breaks <= turns.size and every gap in turns[..breaks] { @cuts(gap) }
}

// What each break has to gain: min_gain, and a thousandth of its marker and margins.
pub spec fn Options.least_gain(self) -> F64 { max(@min_gain, (@marker + 2.0 * @margin) / 1000.0) }

// The length that a gap has when the earlier ones are cut and leave some width, less what it costs.
pub spec fn Options.gain_of(self, gap: F64, earlier: Size, width: F64) -> F64 {
  cost = @marker + 2.0 * @margin
  gap / width * (@length - F64(earlier) * cost) - cost
}

internal spec fn Axis.each_break_gains(
  self,
  survey: Survey,
  turns: [Interval],
  options: Options,
) -> Bool {
  every turn, gap in turns {
    width = choice.width_at(survey, turns, turn)
    if turn < @stretches.size - 1 and 1e-21 <= width <= 1e40 {
      options.gain_of(gap.width(), turn, width) >= options.least_gain() - @tolerance()
    }
  }
}

// Each marker is about as long as its grains, and those are about what was asked for.
proof fn markers_are_as_asked(axis: Axis, ruler: Ruler, marker: F64) {
  require ruler.length == axis.length, ruler.fits(axis.stretches.size - 1), marker >= 0.0
  require if is_ordinary_length(axis.length) {
    ruler.is_ordinary() and ruler.stands_for(ruler.marker, marker)
  }

  require every at in 1..axis.stretches.size {
    ruler.has_marker(axis.stretches[at - 1].end, axis.stretches[at].start)
  }

  claim if is_ordinary_length(axis.length) { axis.has_markers_of(marker) }

  if is_ordinary_length(axis.length) {
    prove every at in 1..axis.stretches.size {
      (axis.stretches[at].start - axis.stretches[at - 1].end).is_near(marker, axis.length * 1e-12)
    } by {
      is_the_marker_asked_for(ruler, axis.stretches[at - 1].end, axis.stretches[at].start, marker)
    }
  }
}

// A gap that's worth its cut in grains gains enough by the options themselves.
proof fn gains_are_as_asked(axis: Axis, survey: Survey, options: Options, budget: Budget) {
  spec turns = survey.turns()
  spec breaks = axis.stretches.size - 1

  require options.make_sense(), identical(budget, options.budget()), axis.length == options.length
  require every turn in 0..breaks { budget.is_met_at(survey, turns, turn) }

  claim if is_ordinary_length(axis.length) { axis.each_break_gains(survey, turns, options) }

  prove every turn, gap in turns {
    width = choice.width_at(survey, turns, turn)
    if is_ordinary_length(axis.length) and turn < breaks and 1e-21 <= width <= 1e40 {
      options.gain_of(gap.width(), turn, width) >= options.least_gain() - axis.tolerance()
    }
  } by {
    if is_ordinary_length(axis.length)
        and turn < breaks
        and 1e-21 <= choice.width_at(survey, turns, turn) <= 1e40 {
      spec kept = choice.width_after(survey, turns, turn + 1)
      choice.gains_what_was_asked(budget, gap.width(), kept, turn, options.marker, options.margin)
    }
  }
}
