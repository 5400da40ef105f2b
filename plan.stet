// Makes an axis from checked input, by the steps in planning/.

part of brokenaxis

fn plan(survey: Survey, options: Options) -> Axis {
  proved require are_in_order(survey.gaps, survey.extent), survey.extent.width().is_finite()
  proved require options.make_sense()

  claim result.length == options.length and result.stretches.size - 1 <= options.max_breaks
  claim result.low() == survey.extent.low and result.high() == survey.extent.high
  claim every low: F64 {
    every high: F64 {
      if survey.leaves_whole(low, high) { result.shows_all(low, high) }
    }
  }

  claim if is_ordinary_length(options.length) { result.has_markers_of(options.marker) }
  claim result.cuts_the_first(survey.turns())
  claim if is_ordinary_length(options.length) {
    result.each_break_gains(survey, survey.turns(), options)
  }

  claim if choice.choose(survey, options.budget()) returns chosen { result.cuts_just(chosen) }

  Options { length, max_breaks: _, min_gain: _, marker, margin } = options
  budget = options.budget()
  ruler = budget.ruler
  cuts = choice.choose(survey, budget)

  // A single point's width is only rounding, so it counts as none.
  is_flat = is_point(survey.extent.low, survey.extent.high)
  shared = Scale {
    width: if is_flat { 0.0 } else { choice.kept_width(survey.extent, cuts) },
    room: ruler.distance(ruler.room_after(cuts.size)),
  }

  stretches = layout.lay_out(survey.extent, cuts, shared, ruler)
  proof layout.have_the_kept_width(stretches, survey.extent, cuts, stretches.size)
  axis = Axis { length, stretches, shared }

  // Each marker is about as long as its grains, and those are about what was asked for.
  prove if is_ordinary_length(length) { axis.has_markers_of(marker) } by {
    prove every at in 1..axis.stretches.size {
      (axis.stretches[at].start - axis.stretches[at - 1].end).is_near(marker, length * 1e-12)
    } by {
      is_the_marker_asked_for(ruler, axis.stretches[at - 1].end, axis.stretches[at].start, marker)
    }
  }

  // Each gap that was chosen was worth its cut, in grains.
  spec turns = survey.turns()
  prove every gap in cuts { axis.cuts(gap) }
  prove every turn, gap in turns {
    width = choice.width_at(survey, turns, turn)
    if is_ordinary_length(length) and turn < cuts.size and 1e-21 <= width <= 1e40 {
      options.gain_of(gap.width(), turn, width) >= options.least_gain() - axis.tolerance()
    }
  } by {
    if is_ordinary_length(length)
        and turn < cuts.size
        and 1e-21 <= choice.width_at(survey, turns, turn) <= 1e40 {
      choice.gains_what_was_asked(
        budget,
        gap.width(),
        choice.width_after(survey, turns, turn + 1),
        turn,
        marker,
        margin,
      )
    }
  }

  axis
}

internal fn Options.budget(self) -> Budget {
  proved require @make_sense()

  Budget {
    ruler: Ruler.new(@length, @marker, @margin),
    max_breaks: @max_breaks,
    min_gain: @min_gain,
  }
}
