// Lays the kept stretches and the markers end to end along the axis.

part proofs/layout

import ./gaps { Interval, add_widths, are_in_order, kept_high, kept_low, width_of_first }
import ./proofs/products { are_in_range, is_ordinary_length, slack_of }
import ./scale { Scale, keeps_order }
import ./ruler {
  Grains, Ruler, distances_add_up, distances_keep_order, is_no_less_than_a_grain, leaves_a_marker,
  rounding_keeps_order, rounds_to_a_near_grain,
}

// A part of the axis that's kept. The values from low to high are drawn from start to end.
pub type Stretch {
  pub readonly low: F64,
  pub readonly high: F64,
  pub readonly start: F64,
  pub readonly end: F64,
  // The outermost data and where it's drawn. The scale is measured from here and not from low and
  // high, since a margin can be lost in rounding when it's added to a huge outlier.
  occupied: Interval,
  drawn: Interval,
}
  where F64.min_value() <= low <= occupied.low and occupied.high <= high <= F64.max_value(),
    0.0 <= start <= drawn.low and drawn.high <= end <= F64.max_value()

// Whether the stretches go from lowest to highest without overlapping.
pub spec fn are_apart(stretches: [Stretch]) -> Bool {
  every j in 0..stretches.size {
    every i in 0..j {
      stretches[i].high < stretches[j].low and stretches[i].end <= stretches[j].start
    }
  }
}

// Whether they also reach from one end of the axis to the other.
pub spec fn fill_axis(stretches: [Stretch], length: F64) -> Bool {
  stretches.size > 0
    and are_apart(stretches)
    and stretches[0].start == 0.0
    and stretches[stretches.size - 1].end == length
}

// Whether there's just one, with all of its data in the middle of the axis.
pub spec fn are_centered(stretches: [Stretch], length: F64) -> Bool {
  [only] = stretches else return false
  only.occupied.low == only.low
    and only.occupied.high == only.high
    and only.drawn.low == length / 2.0
    and only.drawn.high == length / 2.0
}

// Whether each stretch's data is the part of the extent between two of the cuts.
pub spec fn lie_between(stretches: [Stretch], extent: Interval, cuts: [Interval]) -> Bool {
  every at, stretch in stretches {
    identical(stretch.occupied.low, kept_low(extent, cuts, at))
      and identical(stretch.occupied.high, kept_high(extent, cuts, at))
  }
}

// Whether this is the whole gap between two stretches, with its margins.
pub spec fn is_gap_between(gap: Interval, below: Stretch, above: Stretch) -> Bool {
  gap.low == below.occupied.high and gap.high == above.occupied.low
}

// The total width of the first so many stretches, without their margins.
pub spec fn data_width(stretches: [Stretch], count: Int) -> F64 {
  last = stretches.get(count - 1) else return 0.0
  min(data_width(stretches, count - 1) + (last.occupied.high - last.occupied.low), F64.max_value())
}

// Returns the one stretch of a flat axis, which has no scale to fill its length with.
pub fn centered(point: Interval, length: F64) -> Stretch {
  proved require 0.0 < length <= F64.max_value()

  middle = Interval { low: length / 2.0, high: length / 2.0 }
  Interval { low, high } = point
  Stretch { low, high, start: 0.0, end: length, occupied: point, drawn: middle }
}

// Returns one stretch more than there are cuts.
pub fn lay_out(extent: Interval, cuts: [Interval], scale: Scale, ruler: Ruler) -> List<Stretch> {
  proved require are_in_order(cuts, extent)
  proved require ruler.fits(cuts.size)
  proved require identical(scale.width, width_of_first(extent, cuts, cuts.size + 1))
  proved require identical(scale.room, ruler.distance(ruler.room_after(cuts.size)))
  proved require if is_ordinary_length(ruler.length) { ruler.is_ordinary() }

  claim result.size == cuts.size + 1 and fill_axis(result, ruler.length)
  claim result[0].low == extent.low and result[cuts.size].high == extent.high
  claim every at, cut in cuts {
    cut.low <= result[at].high and result[at + 1].low <= cut.high
  }

  claim every at in 1..result.size { ruler.has_marker(result[at - 1].end, result[at].start) }
  claim every stretch in result { is_to_scale(stretch, scale, ruler.length) }
  claim lie_between(result, extent, cuts)

  // Positions are counted in grains, until each stretch is made.
  room = ruler.room_after(cuts.size)
  margin = scale.difference_of(ruler.distance(ruler.margin))
  var stretches = List<Stretch>()
  var low = extent.low, occupied_low = extent.low, width = 0.0, start = 0, drawn_low = 0
  for at, cut in cuts {
    // The stretches so far are in order, and the next one begins after them.
    invariant stretches.size == at and are_apart(stretches)
    invariant every laid in stretches { laid.high < low and laid.end <= ruler.distance(start) }
    invariant if at == 0 {
      low == extent.low and start == 0
    } else {
      stretches[0].low == extent.low and stretches[0].start == 0.0
    }

    // They keep all that's between the cuts.
    invariant lie_between(stretches, extent, cuts)
    invariant identical(occupied_low, kept_low(extent, cuts, at))
    invariant every i in 0..at { cuts[i].low <= stretches[i].high }
    invariant every i in 1..at { stretches[i].low <= cuts[i - 1].high }
    invariant extent.low <= low <= occupied_low <= extent.high

    // A marker follows each one.
    invariant every i in 1..at { ruler.has_marker(stretches[i - 1].end, stretches[i].start) }
    invariant if at > 0 {
      ruler.has_marker(stretches[at - 1].end, ruler.distance(start))
    }

    // They've used their share of the room, and so the rest will fit.
    invariant identical(width, width_of_first(extent, cuts, at)) and 0.0 <= width <= F64.max_value()
    invariant drawn_low == room_used(ruler, scale, width, room) + at * ruler.break_cost()
    invariant 0 <= start <= drawn_low
    invariant every laid in stretches { is_to_scale(laid, scale, ruler.length) }
    invariant low == occupied_low
      or (low == occupied_low - margin and drawn_low == start + ruler.margin)

    hidden = without_margins(cut, margin)
    occupied = Interval { low: occupied_low, high: cut.low }
    spec width_before = width
    width = add_widths(width, occupied.width())
    proof gaps.widths_only_grow(extent, cuts, at + 1, cuts.size + 1)
    proof more_width_uses_more_room(ruler, scale, width_before, width, room)
    drawn_high = room_used(ruler, scale, width, room) + at * ruler.break_cost()
    end = drawn_high + ruler.margin
    proof distances_keep_order(ruler, start, end)
    proof leaves_a_marker(ruler, end)
    place = Place { start, drawn_low, drawn_high, end }
    stretch = Stretch.new(low, hidden.low, occupied, place, ruler)
    proof is_laid_to_scale(stretch, place, ruler, scale, width_before, at, cuts.size)
    stretches.push(stretch)

    low = hidden.high
    occupied_low = cut.high
    start = end + ruler.marker
    drawn_low = start + ruler.margin
  }

  occupied = Interval { low: occupied_low, high: extent.high }
  place = Place { start, drawn_low, drawn_high: ruler.total, end: ruler.total }
  stretch = Stretch.new(low, extent.high, occupied, place, ruler)
  proof is_laid_to_scale(stretch, place, ruler, scale, width, cuts.size, cuts.size)
  stretches.push(stretch)
  stretches
}

// Returns how much of the room is used by the first so much of the kept width. Rounding these
// totals, and not each stretch's length, keeps errors from adding up.
fn room_used(ruler: Ruler, scale: Scale, width: F64, room: Grains) -> Grains {
  claim result <= room

  ruler.round(scale.distance_of(width), room)
}

// Where a stretch and its data are, in grains from the low end of the axis.
data Place { start: Int, drawn_low: Int, drawn_high: Int, end: Int }
  where 0 <= start <= drawn_low <= drawn_high <= end

fn Stretch.new(low: F64, high: F64, occupied: Interval, place: Place, ruler: Ruler) -> Stretch {
  require F64.min_value() <= low <= occupied.low, occupied.high <= high <= F64.max_value()

  // Each of these positions is no lower than the one before, as Stretch requires.
  proof distances_keep_order(ruler, place.start, place.drawn_low)
  proof distances_keep_order(ruler, place.drawn_low, place.drawn_high)
  proof distances_keep_order(ruler, place.drawn_high, place.end)
  Stretch {
    low,
    high,
    start: ruler.distance(place.start),
    end: ruler.distance(place.end),
    occupied,
    drawn: Interval {
      low: ruler.distance(place.drawn_low),
      high: ruler.distance(place.drawn_high),
    },
  }
}

// Returns the part of a gap that its break hides.
fn without_margins(gap: Interval, margin: F64) -> Interval {
  require gap.low < gap.high

  claim gap.low <= result.low < result.high <= gap.high

  // A gap that's worth cutting is wider than its margins, but if it's only a few floats wide,
  // rounding can make them meet.
  low = gap.low + margin
  high = gap.high - margin
  if gap.low <= low < high <= gap.high { Interval { low, high } } else { gap }
}

fn Stretch.values(self) -> Interval { Interval { low: @low, high: @high } }

fn Stretch.positions(self) -> Interval { Interval { low: @start, high: @end } }

// Returns a stretch's lowest and highest data. As a method, it would be offered to the package's
// users.
pub fn data_of(stretch: Stretch) -> Interval { stretch.occupied }

// These aren't methods, because the package's users see a Stretch's methods but have no Scale.
pub fn position_in(stretch: Stretch, value: F64, scale: Scale) -> F64 {
  claim stretch.start <= result <= stretch.end

  follow(value, stretch.occupied, stretch.drawn, stretch.positions(), scale)
}

pub fn value_in(stretch: Stretch, position: F64, scale: Scale) -> F64 {
  claim stretch.low <= result <= stretch.high

  // A single point's lowest value stands for all of it.
  if scale.is_flat() { return stretch.low }

  follow(position, stretch.drawn, stretch.occupied, stretch.values(), scale.inverse())
}

// Returns what was lost when the value at a stretch's start or end was rounded to its low or high.
// Beside a huge outlier, that's the whole margin.
pub fn error_at(stretch: Stretch, position: F64, scale: Scale) -> F64 {
  if position == stretch.start {
    (stretch.occupied.low - stretch.low) - scale.difference_of(stretch.drawn.low - stretch.start)
  } else {
    (stretch.occupied.high - stretch.high) + scale.difference_of(stretch.end - stretch.drawn.high)
  }
}

// Maps a number by the scale so that the ends of source land exactly on the ends of target.
// Rounding could carry an answer just past one of those ends, or into a marker, so each is held to
// its part of the limits.
fn follow(number: F64, source: Interval, target: Interval, limits: Interval, scale: Scale) -> F64 {
  if number < source.low {
    confine(target.low - scale.distance_of(source.low - number), limits.low, target.low)
  } else if number < source.high {
    confine(target.low + scale.distance_of(number - source.low), target.low, target.high)
  } else {
    confine(target.high + scale.distance_of(number - source.high), target.high, limits.high)
  }
}

// Holds a number that rounding may have moved within the limits that it would otherwise keep to.
pub fn confine(number: F64, low: F64, high: F64) -> F64 {
  if number > high { high } else if number > low { number } else { low }
}
