// Why the stretches keep their values in order, and share one scale.

part of layout

proof fn follows_in_order(
  a: F64,
  b: F64,
  source: Interval,
  target: Interval,
  limits: Interval,
  scale: Scale,
) {
  require a <= b, limits.low <= target.low, target.high <= limits.high

  claim follow(a, source, target, limits, scale) <= follow(b, source, target, limits, scale)

  if b < source.low {
    keeps_order(scale, source.low - b, source.low - a)
  } else if source.high <= a {
    keeps_order(scale, a - source.high, b - source.high)
  } else if source.low <= a {
    keeps_order(scale, a - source.low, b - source.low)
  }
}

pub proof fn maps_in_order(stretch: Stretch, a: F64, b: F64, scale: Scale) {
  require a <= b

  claim position_in(stretch, a, scale) <= position_in(stretch, b, scale)
  claim value_in(stretch, a, scale) <= value_in(stretch, b, scale)

  follows_in_order(a, b, stretch.occupied, stretch.drawn, stretch.positions(), scale)
  follows_in_order(a, b, stretch.drawn, stretch.occupied, stretch.values(), scale.inverse())
}

proof fn more_width_uses_more_room(ruler: Ruler, scale: Scale, less: F64, more: F64, room: Grains) {
  require 0.0 <= less <= more

  claim room_used(ruler, scale, less, room) <= room_used(ruler, scale, more, room)

  keeps_order(scale, less, more)
  rounding_keeps_order(ruler, scale.distance_of(less), scale.distance_of(more), room)
}

pub proof fn have_the_kept_width(
  stretches: [Stretch],
  extent: Interval,
  cuts: [Interval],
  count: Int,
) {
  require lie_between(stretches, extent, cuts), 0 <= count <= stretches.size

  claim identical(data_width(stretches, count), width_of_first(extent, cuts, count))

  if count > 0 { have_the_kept_width(stretches, extent, cuts, count - 1) }
}

pub spec fn is_ordinary_width(width: F64) -> Bool { 1e-20 <= width <= 1e20 }

// The largest size of any of a stretch's values.
pub spec fn size_of(stretch: Stretch) -> F64 { max(stretch.low.abs(), stretch.high.abs()) }

spec fn are_ordinary(length: F64, scale: Scale) -> Bool {
  is_ordinary_length(length) and is_ordinary_width(scale.width) and 1e-26 <= scale.room <= length
}

spec fn per_unit_of(scale: Scale) -> F64 { scale.room / scale.width }

// Whether a stretch's data fills its place at the scale, and the values beside it fit in the
// margins. It says nothing at extreme sizes.
pub spec fn is_to_scale(stretch: Stretch, scale: Scale, length: F64) -> Bool {
  opaque
  per_unit = per_unit_of(scale)
  slack = slack_of(length, per_unit, size_of(stretch))
  if is_ordinary_length(length) and is_ordinary_width(scale.width) and size_of(stretch) <= 1e20 {
    are_ordinary(length, scale)
      and stretch.end <= length
      and stretch.drawn.width().is_near(stretch.occupied.width() * per_unit, length * 5e-14)
      and (stretch.occupied.low - stretch.low) * per_unit
        <= stretch.drawn.low - stretch.start + slack
      and (stretch.high - stretch.occupied.high) * per_unit
        <= stretch.end - stretch.drawn.high + slack
  }
}

// The stretch is the one that lay_out makes after `at` of its breaks, and after so much width.
proof fn is_laid_to_scale(
  stretch: Stretch,
  place: Place,
  ruler: Ruler,
  scale: Scale,
  width: F64,
  at: Size,
  breaks: Size,
) {
  require at <= breaks, ruler.fits(breaks), place.end <= ruler.total
  require if is_ordinary_length(ruler.length) { ruler.is_ordinary() }

  spec room = ruler.room_after(breaks)
  spec margin = scale.difference_of(ruler.distance(ruler.margin))
  spec after = add_widths(width, stretch.occupied.width())

  require identical(scale.room, ruler.distance(room)), 0.0 <= width, after <= scale.width
  require identical(stretch.start, ruler.distance(place.start)),
    identical(stretch.end, ruler.distance(place.end))
  require identical(stretch.drawn.low, ruler.distance(place.drawn_low))
  require identical(stretch.drawn.high, ruler.distance(place.drawn_high))
  require place.drawn_low == room_used(ruler, scale, width, room) + at * ruler.break_cost()
  require if at < breaks {
    place.drawn_high == room_used(ruler, scale, after, room) + at * ruler.break_cost()
  } else {
    place.drawn_high == ruler.total and identical(after, scale.width)
  }

  require stretch.low == stretch.occupied.low
    or (stretch.low == stretch.occupied.low - margin
      and place.drawn_low == place.start + ruler.margin)
  require stretch.high == stretch.occupied.high
    or (stretch.high == stretch.occupied.high + margin
      and place.end == place.drawn_high + ruler.margin)

  claim is_to_scale(stretch, scale, ruler.length)

  if is_ordinary_length(ruler.length)
      and is_ordinary_width(scale.width)
      and size_of(stretch) <= 1e20 {
    is_no_less_than_a_grain(ruler, room)
    spec used_before = room_used(ruler, scale, width, room)
    spec used_after = if at < breaks { room_used(ruler, scale, after, room) } else { room }
    prove 0.0 <= width <= after
    uses_its_share(ruler, scale, width, room)
    uses_its_share(ruler, scale, after, room)
    data_fills_its_place(
      ruler,
      scale,
      width,
      stretch.occupied.width(),
      used_before,
      used_after,
      at * ruler.break_cost(),
    )
    if place.drawn_low == place.start + ruler.margin {
      distances_add_up(ruler, place.start, ruler.margin)
    }

    if place.end == place.drawn_high + ruler.margin {
      distances_add_up(ruler, place.drawn_high, ruler.margin)
    }

    margins_fit(stretch, ruler.length, scale, ruler.distance(ruler.margin))
  }
}

// Whether so many grains are the length of so much width.
spec fn is_share_of(grains: Grains, width: F64, ruler: Ruler, scale: Scale) -> Bool {
  opaque
  ruler.distance(grains).is_near(width * per_unit_of(scale), ruler.length * 1.5e-14)
}

proof fn uses_its_share(ruler: Ruler, scale: Scale, width: F64, room: Grains) {
  require ruler.is_ordinary(), are_ordinary(ruler.length, scale), 0.0 <= width <= scale.width
  require room <= ruler.total, identical(scale.room, ruler.distance(room))

  claim is_share_of(room_used(ruler, scale, width, room), width, ruler, scale)
  claim is_share_of(room, scale.width, ruler, scale)

  spec distance = scale.distance_of(width)
  prove 0.0 <= distance <= scale.room + ruler.length * 5e-16
  prove distance.is_near(width * per_unit_of(scale), ruler.length * 1e-15)
  prove 0.0 <= distance <= 2.0 * ruler.length
  prove 0.0 <= width * per_unit_of(scale) <= 2.0 * ruler.length
  prove 0.0 <= ruler.distance(room_used(ruler, scale, width, room)) <= ruler.length
  prove ruler.length * 8e-15 + ruler.length * 1e-15 + ruler.length * 3e-15 <= ruler.length * 1.5e-14
  rounds_to_a_near_grain(ruler, distance, room)
  prove ruler.distance(room_used(ruler, scale, width, room)).is_near(distance, ruler.length * 8e-15)
  products.errors_add_up(
    ruler.length,
    ruler.distance(room_used(ruler, scale, width, room)),
    distance,
    width * per_unit_of(scale),
    ruler.length * 8e-15,
    ruler.length * 1e-15,
  )
}

proof fn data_fills_its_place(
  ruler: Ruler,
  scale: Scale,
  before: F64,
  width: F64,
  first: Grains,
  last: Grains,
  offset: Int,
) {
  spec length = ruler.length
  spec per_unit = per_unit_of(scale)
  spec after = add_widths(before, width)

  require ruler.is_ordinary(),
    are_ordinary(length, scale),
    0.0 <= before,
    0.0 <= width,
    after <= scale.width
  require first <= last, 0 <= offset, last + offset <= ruler.total
  require is_share_of(first, before, ruler, scale), is_share_of(last, after, ruler, scale)

  claim (ruler.distance(last + offset) - ruler.distance(first + offset)).is_near(
    width * per_unit,
    length * 5e-14,
  )

  prove identical(after, before + width) and before <= after and width <= after
  prove are_in_range(length, per_unit)
  prove after * per_unit <= 2.0 * length
  products.a_sum_splits(length, per_unit, before, width)
  distances_add_up(ruler, first, last - first)
  distances_add_up(ruler, first + offset, last - first)
  prove before * per_unit <= after * per_unit
  distances_keep_order(ruler, first, last)
  distances_keep_order(ruler, first + offset, last + offset)
  products.shares_subtract(
    length,
    ruler.distance(first),
    ruler.distance(last),
    before * per_unit,
    after * per_unit,
    width * per_unit,
    ruler.distance(last - first),
    ruler.distance(last + offset) - ruler.distance(first + offset),
  )
}

proof fn margins_fit(stretch: Stretch, length: F64, scale: Scale, margin: F64) {
  spec per_unit = per_unit_of(scale)
  spec slack = slack_of(length, per_unit, size_of(stretch))
  spec difference = scale.difference_of(margin)
  spec (below, above) = (stretch.drawn.low - stretch.start, stretch.end - stretch.drawn.high)

  require are_ordinary(length, scale),
    size_of(stretch) <= 1e20,
    0.0 <= margin <= length,
    stretch.end <= length
  require stretch.low == stretch.occupied.low
    or (stretch.low == stretch.occupied.low - difference and below.is_near(margin, length * 2e-15))
  require stretch.high == stretch.occupied.high
    or (stretch.high == stretch.occupied.high + difference
      and above.is_near(margin, length * 2e-15))

  claim (stretch.occupied.low - stretch.low) * per_unit <= below + slack
  claim (stretch.high - stretch.occupied.high) * per_unit <= above + slack

  prove are_in_range(length, per_unit)
  products.slack_is_in_range(length, per_unit, size_of(stretch))
  prove 0.0 <= below <= length and 0.0 <= above <= length
  prove 0.0 <= difference <= 1e56
  prove if difference <= 1e21 { (difference * per_unit).is_near(margin, length * 1e-15) }
  if stretch.low != stretch.occupied.low {
    products.a_margin_is_rounded(
      length,
      per_unit,
      size_of(stretch),
      stretch.occupied.low,
      difference,
      margin,
      below,
    )
    prove stretch.occupied.low - stretch.low
      == stretch.occupied.low - (stretch.occupied.low - difference)
  } else {
    prove (stretch.occupied.low - stretch.low) * per_unit == 0.0
  }

  if stretch.high != stretch.occupied.high {
    products.a_margin_is_rounded(
      length,
      per_unit,
      size_of(stretch),
      stretch.occupied.high,
      difference,
      margin,
      above,
    )
    prove stretch.high - stretch.occupied.high
      == (stretch.occupied.high + difference) - stretch.occupied.high
  } else {
    prove (stretch.high - stretch.occupied.high) * per_unit == 0.0
  }
}

pub proof fn maps_to_scale(stretch: Stretch, a: F64, b: F64, scale: Scale, length: F64) {
  require is_to_scale(stretch, scale, length), size_of(stretch) <= 1e20
  require is_ordinary_length(length), is_ordinary_width(scale.width)
  require stretch.low <= a <= b <= stretch.high

  spec per_unit = per_unit_of(scale)
  spec (first, second) = (position_in(stretch, a, scale), position_in(stretch, b, scale))
  spec tolerance = length * 1e-12 + size_of(stretch) * per_unit * 1e-13

  claim (second - first).is_near((b - a) * per_unit, tolerance)

  spec slack = slack_of(length, per_unit, size_of(stretch))
  spec (low, anchor) = (stretch.occupied.low, stretch.drawn.low)
  prove are_ordinary(length, scale) and stretch.end <= length and are_in_range(length, per_unit)
  products.slack_is_in_range(length, per_unit, size_of(stretch))
  prove 2.0 * (5.0 * slack) + 1.5 * slack <= tolerance
  maps_in_order(stretch, a, b, scale)
  maps_one_to_scale(stretch, a, scale, length)
  maps_one_to_scale(stretch, b, scale, length)
  if low <= a {
    products.a_difference_splits(length, per_unit, size_of(stretch), low, a, b)
    products.two_give_the_third(
      length,
      slack,
      5.0 * slack,
      anchor,
      first,
      second,
      (a - low) * per_unit,
      (b - a) * per_unit,
      (b - low) * per_unit,
    )
  } else if low <= b {
    products.a_difference_splits(length, per_unit, size_of(stretch), a, low, b)
    products.two_give_the_third(
      length,
      slack,
      5.0 * slack,
      first,
      anchor,
      second,
      (low - a) * per_unit,
      (b - low) * per_unit,
      (b - a) * per_unit,
    )
  } else {
    products.a_difference_splits(length, per_unit, size_of(stretch), a, b, low)
    products.two_give_the_third(
      length,
      slack,
      5.0 * slack,
      first,
      second,
      anchor,
      (b - a) * per_unit,
      (low - b) * per_unit,
      (low - a) * per_unit,
    )
  }
}

// Each value is at the right distance from the stretch's lowest data.
proof fn maps_one_to_scale(stretch: Stretch, value: F64, scale: Scale, length: F64) {
  require is_to_scale(stretch, scale, length), size_of(stretch) <= 1e20, are_ordinary(length, scale)
  require stretch.low <= value <= stretch.high

  spec per_unit = per_unit_of(scale)
  spec slack = slack_of(length, per_unit, size_of(stretch))
  spec (low, high) = (stretch.occupied.low, stretch.occupied.high)
  spec (position, anchor) = (position_in(stretch, value, scale), stretch.drawn.low)

  claim if value < low {
    position <= anchor and (anchor - position).is_near((low - value) * per_unit, 5.0 * slack)
  } else {
    anchor <= position and (position - anchor).is_near((value - low) * per_unit, 5.0 * slack)
  }

  prove are_in_range(length, per_unit) and stretch.end <= length
  products.slack_is_in_range(length, per_unit, size_of(stretch))
  prove 1.5 * (1.1 * slack) <= 5.0 * slack and 1.5 * slack <= 5.0 * slack
  prove 2.0 * (1.5 * slack) + 1.5 * slack <= 5.0 * slack and length * 5e-14 <= 1.5 * slack
  prove stretch.drawn.width().is_near((high - low) * per_unit, length * 5e-14)
  if value < low {
    products.products_keep_order(length, per_unit, stretch.low, value, low, low)
    moves_to_scale(length, scale, slack, stretch.start, anchor, low - value)
  } else if value < high {
    products.products_keep_order(length, per_unit, low, low, value, high)
    products.is_at_most(length, slack, stretch.drawn.width(), (high - low) * per_unit)
    moves_to_scale(length, scale, 1.1 * slack, anchor, stretch.drawn.high, value - low)
  } else {
    products.products_keep_order(length, per_unit, high, high, value, stretch.high)
    moves_to_scale(length, scale, slack, stretch.drawn.high, stretch.end, value - high)
    products.a_difference_splits(length, per_unit, size_of(stretch), low, high, value)
    products.two_give_the_third(
      length,
      slack,
      1.5 * slack,
      anchor,
      stretch.drawn.high,
      position,
      (high - low) * per_unit,
      (value - high) * per_unit,
      (value - low) * per_unit,
    )
  }
}

// A difference that nearly fits between two positions is hardly changed by being confined to them.
proof fn moves_to_scale(
  length: F64,
  scale: Scale,
  slack: F64,
  start: F64,
  end: F64,
  difference: F64,
) {
  spec exact = difference * per_unit_of(scale)
  spec distance = scale.distance_of(difference)

  require are_ordinary(length, scale),
    length * 5e-14 <= slack <= 2e40,
    0.0 <= start <= end <= length
  require 0.0 <= difference <= 1e21, exact <= end - start + slack

  claim (confine(start + distance, start, end) - start).is_near(exact, 1.5 * slack)
  claim (end - confine(end - distance, start, end)).is_near(exact, 1.5 * slack)

  prove 0.0 <= exact and 0.0 <= distance <= 1e52
  prove distance.is_near(exact, exact * 1e-15 + length * 1e-20)
}
