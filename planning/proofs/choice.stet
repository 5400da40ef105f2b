// Why allowing more breaks only adds cuts, why some width is always kept, and why a gap that's
// worth its cut, in grains, gains enough by the sizes that were asked for.

part of choice

pub proof fn more_breaks_only_add_cuts(survey: Survey, fewer: Budget, more: Budget) {
  require are_in_order(survey.gaps, survey.extent)
  require fewer.max_breaks <= more.max_breaks
  require identical(more, Budget { ..fewer, max_breaks: more.max_breaks })

  claim if choose(survey, fewer) returns before and choose(survey, more) returns after {
    before.size <= after.size
      and (every cut in before { after.has(cut) })
      and if before.size < fewer.max_breaks { is_permutation(before, after) }
  }

  // Whether a gap is worth its cut doesn't depend on max_breaks.
  spec turns = survey.turns()
  prove every turn: Size {
    fewer.is_met_at(survey, turns, turn) == more.is_met_at(survey, turns, turn)
  }
}

pub proof fn keeps_some_width(survey: Survey, cuts: [Interval]) {
  spec turns = survey.turns()
  spec most = points.most_breaks(survey, turns)
  spec width = width_of_first(survey.extent, cuts, cuts.size + 1)

  require are_in_order(survey.gaps, survey.extent), survey.extent.low < survey.extent.high
  require are_in_order(cuts, survey.extent), cuts.size <= most
  require is_permutation(cuts, turns[..cuts.size])

  claim width > 0.0

  if most > 0 {
    spec last = turns[most - 1]
    prove every kept: Interval {
      if points.is_spared(kept, survey, last) { width > 0.0 }
    } by {
      if points.is_spared(kept, survey, last) {
        points.leave_some_width(survey.extent, cuts, kept, cuts.size + 1)
      }
    }
  }
}

// The gap's turn comes after so many earlier ones.
pub proof fn gains_what_was_asked(
  budget: Budget,
  gap: F64,
  kept: F64,
  earlier: Size,
  marker: F64,
  margin: F64,
) {
  spec ruler = budget.ruler
  spec width = add_widths(kept, gap)
  spec cost = marker + 2.0 * margin

  require ruler.is_ordinary(), 0.0 <= gap, 0.0 <= kept, 1e-21 <= width <= 1e40
  require marker >= 0.0, margin >= 0.0, budget.min_gain >= 0.0
  require ruler.stands_for(ruler.marker, marker), ruler.stands_for(ruler.margin, margin)
  require earlier < 1 << 48, budget.is_worth_cutting(gap, kept, earlier + 1)

  claim gap / width * (ruler.length - F64(earlier) * cost) - cost
    >= max(budget.min_gain, cost / 1000.0) - ruler.length * 1e-12

  spec length = ruler.length
  spec paid = ruler.distance(ruler.break_cost())
  spec room = ruler.distance(ruler.room_after(earlier))
  prove ruler.break_cost() < ruler.total
  costs_what_was_asked(ruler, marker, margin)
  leaves_no_more_room(ruler, earlier, marker, margin)
  is_no_less_than_a_grain(ruler, ruler.room_after(earlier))
  prove gap <= width
  prove Scale { width, room }.distance_of(gap) == gap * room / width
  takes_its_share(length, gap, width, room, paid, max(budget.min_gain, paid / 1000.0))
  is_about_the_same_gain(
    length,
    gap / width,
    room,
    length - F64(earlier) * cost,
    paid,
    cost,
    budget.min_gain,
  )
}

proof fn takes_its_share(length: F64, gap: F64, width: F64, room: F64, paid: F64, min_gain: F64) {
  require is_ordinary_length(length), 1e-26 <= room <= length, 0.0 <= paid <= length
  require 0.0 <= gap <= width, 1e-21 <= width <= 1e40
  require 0.0 <= min_gain <= gap * room / width - paid

  claim 0.0 <= gap / width <= 1.5
  claim gap / width * room - paid >= min_gain - length * 1e-13

  prove 0.0 <= gap * room / width <= 2.0 * length
  prove gap / width * room - paid >= (gap * room / width - paid) - length * 5e-14
}

proof fn costs_what_was_asked(ruler: Ruler, marker: F64, margin: F64) {
  require ruler.is_ordinary(), ruler.break_cost() < ruler.total, marker >= 0.0, margin >= 0.0
  require ruler.stands_for(ruler.marker, marker), ruler.stands_for(ruler.margin, margin)

  claim 0.0 <= marker + 2.0 * margin <= 7.0 * ruler.length
  claim ruler.distance(ruler.break_cost()).is_near(marker + 2.0 * margin, ruler.length * 3e-14)

  distances_add_up(ruler, ruler.marker, ruler.margin)
  distances_add_up(ruler, ruler.marker + ruler.margin, ruler.margin)
  spec (one, two) = (ruler.distance(ruler.marker), ruler.distance(ruler.marker + ruler.margin))
  spec three = ruler.distance(ruler.marker + ruler.margin + ruler.margin)
  three_sizes_add_up(ruler.length, one, two, three, ruler.distance(ruler.margin), marker, margin)
}

proof fn three_sizes_add_up(
  length: F64,
  one: F64,
  two: F64,
  three: F64,
  step: F64,
  marker: F64,
  margin: F64,
) {
  require is_ordinary_length(length), 0.0 <= marker <= 2.0 * length, 0.0 <= margin <= 2.0 * length
  require 0.0 <= one <= length, 0.0 <= two <= length, 0.0 <= three <= length, 0.0 <= step <= length
  require one.is_near(marker, length * 2e-15), step.is_near(margin, length * 2e-15)
  require (two - one).is_near(step, length * 2e-15), (three - two).is_near(step, length * 2e-15)

  claim three.is_near(marker + 2.0 * margin, length * 3e-14)
}

proof fn is_about_the_same_gain(
  length: F64,
  share: F64,
  room: F64,
  asked: F64,
  paid: F64,
  cost: F64,
  min_gain: F64,
) {
  require is_ordinary_length(length), 0.0 <= share <= 1.5
  require 0.0 <= room <= length, -length <= asked <= length, room <= asked + length * 1e-13
  require 0.0 <= paid <= length, 0.0 <= cost <= 7.0 * length, paid.is_near(cost, length * 3e-14)
  require min_gain >= 0.0, share * room - paid >= max(min_gain, paid / 1000.0) - length * 1e-13

  claim share * asked - cost >= max(min_gain, cost / 1000.0) - length * 1e-12

  prove share * room <= share * (asked + length * 1e-13)
  prove share * (asked + length * 1e-13) <= share * asked + length * 2e-13 by {
    cases asked >= 0.0
    cases asked + length * 1e-13 >= 0.0
  }

  prove min_gain <= 3.0 * length
}
