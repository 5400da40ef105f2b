// Why every break gains enough, when only the narrowest was looked at.

part of choice

// Whether a gap gains min_gain, to within rounding, as one of so many breaks that leave a width of
// `kept` between them. It says nothing at extreme sizes.
pub spec fn Budget.is_met_by(self, gap: F64, kept: F64, breaks: Int) -> Bool {
  opaque
  if not (@spacing.is_ordinary() and 1e-20 <= kept <= 1e20 and gap <= 1e21) { return true }
  if not (0 < breaks and breaks * @spacing.break_cost() < @spacing.total) { return false }

  room = @spacing.distance(@spacing.total - (breaks - 1) * @spacing.break_cost())
  gain = gap / (kept + gap) * room - @spacing.distance(@spacing.break_cost())
  gain >= @min_gain - @spacing.length * 1e-13
}

proof fn a_wider_gap_gains_as_much(
  budget: Budget,
  narrow: F64,
  wide: F64,
  kept: F64,
  breaks: Size,
) {
  require 0.0 <= narrow <= wide, breaks > 0, budget.is_worth_cutting(narrow, kept, breaks)

  claim budget.is_met_by(wide, kept, breaks)

  spec spacing = budget.spacing
  if spacing.is_ordinary() and 1e-20 <= kept <= 1e20 and wide <= 1e21 {
    spec room = spacing.distance(spacing.room_after(breaks - 1))
    spec cost = spacing.distance(spacing.break_cost())
    is_no_less_than_a_grain(spacing, spacing.room_after(breaks - 1))
    prove identical(add_widths(kept, narrow), kept + narrow) and 1e-20 <= kept + narrow <= 1e22
    spec taken = Scale { width: add_widths(kept, narrow), room }.distance_of(narrow)
    prove taken == narrow * room / (kept + narrow)
    shares_keep_order(spacing.length, narrow, wide, kept, room)
    has_as_much_left(spacing.length, taken, wide / (kept + wide) * room, cost, budget.min_gain)
  }
}

proof fn shares_keep_order(length: F64, narrow: F64, wide: F64, kept: F64, room: F64) {
  require is_ordinary_length(length), 1e-26 <= room <= length
  require 0.0 <= narrow <= wide <= 1e21, 1e-20 <= kept <= 1e20

  claim 0.0 <= narrow * room / (kept + narrow) <= 2.0 * length
  claim 0.0 <= wide / (kept + wide) * room <= 2.0 * length
  claim wide / (kept + wide) * room >= narrow * room / (kept + narrow) - length * 2e-14
}

proof fn has_as_much_left(length: F64, narrow: F64, wide: F64, cost: F64, min_gain: F64) {
  require is_ordinary_length(length), 0.0 <= cost <= length
  require 0.0 <= narrow <= 2.0 * length,
    0.0 <= wide <= 2.0 * length,
    wide >= narrow - length * 2e-14
  require narrow - cost > 0.0, narrow - cost >= min_gain

  claim wide - cost >= min_gain - length * 1e-13

  prove wide - cost >= (narrow - cost) - length * 1e-13
}

// The same gain, from the sizes that were asked for and the scale that the axis ends up with.
pub proof fn gains_what_was_asked(
  budget: Budget,
  scale: Scale,
  gap: F64,
  breaks: Size,
  marker: F64,
  margin: F64,
) {
  spec spacing = budget.spacing
  spec kept = scale.width
  spec cost = marker + 2.0 * margin

  require spacing.is_ordinary(),
    1e-20 <= kept <= 1e20,
    0.0 <= gap <= 1e21,
    marker >= 0.0,
    margin >= 0.0,
    budget.min_gain >= 0.0
  require spacing.stands_for(spacing.marker, marker), spacing.stands_for(spacing.margin, margin)
  require breaks > 0, spacing.fits(breaks), budget.is_met_by(gap, kept, breaks)
  require identical(scale.room, spacing.distance(spacing.room_after(breaks)))

  claim gap / (kept + gap) * (kept * (scale.room / kept) + cost) - cost
    >= budget.min_gain - spacing.length * 1e-12

  spec length = spacing.length
  spec paid = spacing.distance(spacing.break_cost())
  spec before = spacing.distance(spacing.room_after(breaks) + spacing.break_cost())
  costs_what_was_asked(spacing, marker, margin)
  distances_add_up(spacing, spacing.room_after(breaks), spacing.break_cost())
  is_about_the_same_room(length, kept, scale.room, before, paid, cost)
  is_about_the_same_gain(
    length,
    gap / (kept + gap),
    before,
    kept * (scale.room / kept) + cost,
    paid,
    cost,
    budget.min_gain,
  )
}

proof fn costs_what_was_asked(spacing: Spacing, marker: F64, margin: F64) {
  require spacing.is_ordinary(), spacing.break_cost() < spacing.total, marker >= 0.0, margin >= 0.0
  require spacing.stands_for(spacing.marker, marker), spacing.stands_for(spacing.margin, margin)

  claim 0.0 <= marker + 2.0 * margin <= 7.0 * spacing.length
  claim spacing.distance(spacing.break_cost())
    .is_near(marker + 2.0 * margin, spacing.length * 3e-14)

  distances_add_up(spacing, spacing.marker, spacing.margin)
  distances_add_up(spacing, spacing.marker + spacing.margin, spacing.margin)
  spec (one, two) =
    (spacing.distance(spacing.marker), spacing.distance(spacing.marker + spacing.margin))
  spec three = spacing.distance(spacing.marker + spacing.margin + spacing.margin)
  three_sizes_add_up(
    spacing.length,
    one,
    two,
    three,
    spacing.distance(spacing.margin),
    marker,
    margin,
  )
}

proof fn three_sizes_add_up(
  length: F64,
  one: F64,
  two: F64,
  three: F64,
  step: F64,
  marker: F64,
  margin: F64,
) {
  require is_ordinary_length(length), 0.0 <= marker <= 2.0 * length, 0.0 <= margin <= 2.0 * length
  require 0.0 <= one <= length, 0.0 <= two <= length, 0.0 <= three <= length, 0.0 <= step <= length
  require one.is_near(marker, length * 2e-15), step.is_near(margin, length * 2e-15)
  require (two - one).is_near(step, length * 2e-15), (three - two).is_near(step, length * 2e-15)

  claim three.is_near(marker + 2.0 * margin, length * 3e-14)
}

proof fn is_about_the_same_room(
  length: F64,
  kept: F64,
  room: F64,
  before: F64,
  paid: F64,
  cost: F64,
) {
  require is_ordinary_length(length), 1e-20 <= kept <= 1e20, 0.0 <= cost <= 7.0 * length
  require 0.0 <= room <= length, 0.0 <= before <= length, 0.0 <= paid <= length
  require (before - room).is_near(paid, length * 2e-15), paid.is_near(cost, length * 3e-14)

  spec asked = kept * (room / kept) + cost

  claim 0.0 <= asked <= 9.0 * length and before <= asked + length * 1e-13
}

proof fn is_about_the_same_gain(
  length: F64,
  share: F64,
  room: F64,
  asked: F64,
  paid: F64,
  cost: F64,
  min_gain: F64,
) {
  require is_ordinary_length(length), 0.0 <= share <= 1.5
  require 0.0 <= room <= length, 0.0 <= asked <= 9.0 * length, room <= asked + length * 1e-13
  require 0.0 <= paid <= length, 0.0 <= cost <= 7.0 * length, paid.is_near(cost, length * 3e-14)
  require min_gain >= 0.0, share * room - paid >= min_gain - length * 1e-13

  claim share * asked - cost >= min_gain - length * 1e-12

  prove share * room <= share * (asked + length * 1e-13)
  prove share * (asked + length * 1e-13) <= share * asked + length * 2e-13
  prove min_gain <= 3.0 * length
}
