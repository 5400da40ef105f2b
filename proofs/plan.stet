// The terms for which gaps an axis cuts, what they gain and how large their markers are.

part of brokenaxis

pub spec fn Axis.has_markers_of(self, size: F64) -> Bool {
  every at in 1..@stretches.size {
    (@stretches[at].start - @stretches[at - 1].end).is_near(size, @tolerance())
  }
}

// Whether a gap has a break in it.
internal spec fn Axis.cuts(self, gap: Interval) -> Bool {
  any at in 1..@stretches.size {
    layout.is_gap_between(gap, @stretches[at - 1], @stretches[at])
  }
}

// Whether the breaks are in these gaps, which go from lowest to highest, and nowhere else.
internal spec fn Axis.cuts_just(self, chosen: [Interval]) -> Bool {
  @stretches.size == chosen.size + 1 and every at, gap in chosen {
    layout.is_gap_between(gap, @stretches[at], @stretches[at + 1])
  }
}

// Whether the breaks are in the gaps whose turns come first.
internal spec fn Axis.cuts_the_first(self, turns: [Interval]) -> Bool {
  breaks = @stretches.size - 1
  breaks <= turns.size and every gap in turns[..breaks] { @cuts(gap) }
}

// What each break has to gain: min_gain, and a thousandth of its marker and margins.
pub spec fn Options.least_gain(self) -> F64 { max(@min_gain, (@marker + 2.0 * @margin) / 1000.0) }

// The length that a gap has when the earlier ones are cut and leave some width, less what it costs.
pub spec fn Options.gain_of(self, gap: F64, earlier: Size, width: F64) -> F64 {
  cost = @marker + 2.0 * @margin
  gap / width * (@length - F64(earlier) * cost) - cost
}

internal spec fn Axis.each_break_gains(
  self,
  survey: Survey,
  turns: [Interval],
  options: Options,
) -> Bool {
  every turn, gap in turns {
    width = choice.width_at(survey, turns, turn)
    if turn < @stretches.size - 1 and 1e-21 <= width <= 1e40 {
      options.gain_of(gap.width(), turn, width) >= options.least_gain() - @tolerance()
    }
  }
}
