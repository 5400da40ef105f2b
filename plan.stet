// Makes an axis from checked input, by the steps in planning/.

part of brokenaxis

fn plan(survey: Survey, options: Options) -> Axis {
  proved require are_in_order(survey.gaps, survey.extent), survey.extent.width().is_finite()
  proved require options.make_sense()

  claim result.length == options.length and result.stretches.size - 1 <= options.max_breaks
  claim result.low() == survey.extent.low and result.high() == survey.extent.high
  claim result.shows_the_data_of(survey) and result.cuts_the_first(survey.turns())
  claim if is_ordinary_length(options.length) {
    result.has_markers_of(options.marker)
      and result.each_break_gains(survey, survey.turns(), options)
  }

  claim if choice.choose(survey, options.budget()) returns chosen {
    result.cuts_just(unless_flat(survey, chosen))
  }

  if is_point(survey.extent.low, survey.extent.high) {
    return Axis.flat(survey.extent, options.length)
  }

  budget = options.budget()
  ruler = budget.ruler
  cuts = choice.choose(survey, budget)
  shared = Scale {
    width: choice.kept_width(survey.extent, cuts),
    room: ruler.distance(ruler.room_after(cuts.size)),
  }

  stretches = layout.lay_out(survey.extent, cuts, shared, ruler)
  proof choice.keeps_some_width(survey, cuts)
  proof layout.have_the_kept_width(stretches, survey.extent, cuts, stretches.size)
  axis = Axis { length: options.length, stretches, shared }

  proof markers_are_as_asked(axis, ruler, options.marker)
  proof gains_are_as_asked(axis, survey, options, budget)
  prove every gap in cuts { axis.cuts(gap) }
  axis
}

internal fn Options.budget(self) -> Budget {
  proved require @make_sense()

  Budget {
    ruler: Ruler.new(@length, @marker, @margin),
    max_breaks: @max_breaks,
    min_gain: @min_gain,
  }
}
