// Lays the kept stretches and the markers end to end along the axis.
import ./gaps { Interval, are_in_order }
import ./scale { Scale, keeps_order }

// A part of the axis that's kept. The values from low to high are drawn from start to end.
pub type Stretch {
  pub readonly low: F64,
  pub readonly high: F64,
  pub readonly start: F64,
  pub readonly end: F64,
  // The outermost data and where it's drawn. The scale is measured from here and not from low and
  // high, since a margin can be lost in rounding when it's added to a huge outlier.
  occupied: Interval,
  drawn: Interval,
}
  where F64.min_value() <= low <= occupied.low and occupied.high <= high <= F64.max_value(),
    0.0 <= start <= drawn.low and drawn.high <= end <= F64.max_value()

// Every position in a layout is a multiple of the grain, which is the step between floats at the
// far end of the axis. That makes each sum and difference of lengths along the axis exact.
pub type Spacing { length: F64, marker: F64, margin: F64, grain: F64 }

pub fn Spacing.new(length: F64, marker: F64, margin: F64) -> Spacing {
  grain = length - length.nextafter(0.0)
  Spacing { length, marker: round_up(marker, grain), margin: round_up(margin, grain), grain }
}

fn round_up(size: F64, grain: F64) -> F64 {
  if 0.0 < size < grain { grain } else { (size / grain).ceil() * grain }
}

pub fn Spacing.break_cost(self) -> F64 { @marker + 2.0 * @margin }

// Returns how much of the room is used by the first so much of the kept width. Rounding these
// totals, and not each stretch's length, keeps errors from adding up.
fn Spacing.room_used(self, scale: Scale, width: F64) -> F64 {
  min((scale.distance_of(width) / @grain).round() * @grain, scale.room)
}

// Whether the stretches go from lowest to highest without overlapping.
pub spec fn are_apart(stretches: [Stretch]) -> Bool {
  every j in 0..stretches.size {
    every i in 0..j {
      stretches[i].high < stretches[j].low and stretches[i].end <= stretches[j].start
    }
  }
}

// Whether they also reach from one end of the axis to the other.
pub spec fn fill_axis(stretches: [Stretch], length: F64) -> Bool {
  stretches.size > 0
    and are_apart(stretches)
    and stretches[0].start == 0.0
    and stretches[stretches.size - 1].end == length
}

// Returns one stretch more than there are cuts.
pub fn lay_out(
  extent: Interval,
  cuts: [Interval],
  scale: Scale,
  spacing: Spacing,
) -> List<Stretch> {
  proved require are_in_order(cuts, extent)
  require spacing.marker >= 0.0

  claim result.size == cuts.size + 1 and fill_axis(result, spacing.length)
  claim result[0].low == extent.low and result[cuts.size].high == extent.high
  claim every at, cut in cuts {
    cut.low <= result[at].high and result[at + 1].low <= cut.high
  }

  // A single value has no scale to fill the axis with, so it goes in the middle.
  if extent.low == extent.high {
    middle = Interval { low: spacing.length / 2.0, high: spacing.length / 2.0 }
    Interval { low, high } = extent
    return [Stretch { low, high, start: 0.0, end: spacing.length, occupied: extent, drawn: middle }]
  }

  var stretches = List<Stretch>()
  var low = extent.low, occupied_low = extent.low, start = 0.0, drawn_low = 0.0, width = 0.0
  for at, cut in cuts {
    // The prover can do without these, but takes much longer.
    invariant stretches.size == at and are_apart(stretches)
    invariant every laid in stretches { laid.high < low and laid.end <= start }
    invariant if at == 0 {
      low == extent.low and start == 0.0
    } else {
      stretches[0].low == extent.low and stretches[0].start == 0.0 and low <= cuts[at - 1].high
    }

    hidden = without_margins(cut, scale.difference_of(spacing.margin))
    occupied = Interval { low: occupied_low, high: cut.low }
    room_before = spacing.room_used(scale, width)
    width += occupied.width()
    drawn_high = drawn_low + (spacing.room_used(scale, width) - room_before)
    drawn = Interval { low: drawn_low, high: drawn_high }
    end = drawn_high + spacing.margin
    stretches.push(Stretch { low, high: hidden.low, start, end, occupied, drawn })

    low = hidden.high
    occupied_low = cut.high
    start = end + spacing.marker
    drawn_low = start + spacing.margin
  }

  occupied = Interval { low: occupied_low, high: extent.high }
  drawn = Interval { low: drawn_low, high: spacing.length }
  stretches.push(Stretch { low, high: extent.high, start, end: spacing.length, occupied, drawn })
  stretches
}

// Returns the part of a gap that its break hides.
fn without_margins(gap: Interval, margin: F64) -> Interval {
  require gap.low < gap.high

  claim gap.low <= result.low < result.high <= gap.high

  // A gap that's worth cutting is wider than its margins, but if it's only a few floats wide,
  // rounding can make them meet.
  low = gap.low + margin
  high = gap.high - margin
  if gap.low <= low < high <= gap.high { Interval { low, high } } else { gap }
}

fn Stretch.values(self) -> Interval { Interval { low: @low, high: @high } }

fn Stretch.positions(self) -> Interval { Interval { low: @start, high: @end } }

// These two aren't methods, because the package's users see a Stretch's methods but have no Scale.
pub fn position_in(stretch: Stretch, value: F64, scale: Scale) -> F64 {
  claim stretch.start <= result <= stretch.end

  follow(value, stretch.occupied, stretch.drawn, stretch.positions(), scale)
}

pub fn value_in(stretch: Stretch, position: F64, scale: Scale) -> F64 {
  claim stretch.low <= result <= stretch.high

  follow(position, stretch.drawn, stretch.occupied, stretch.values(), scale.inverse())
}

// Maps a number by the scale so that the ends of source land exactly on the ends of target.
// Rounding could carry an answer just past one of those ends, or into a marker, so each is held to
// its part of the limits.
fn follow(number: F64, source: Interval, target: Interval, limits: Interval, scale: Scale) -> F64 {
  if number < source.low {
    confine(target.low - scale.distance_of(source.low - number), limits.low, target.low)
  } else if number < source.high {
    confine(target.low + scale.distance_of(number - source.low), target.low, target.high)
  } else {
    confine(target.high + scale.distance_of(number - source.high), target.high, limits.high)
  }
}

// Holds a number that rounding may have moved within the limits that it would otherwise keep to.
pub fn confine(number: F64, low: F64, high: F64) -> F64 {
  if number > high { high } else if number > low { number } else { low }
}

proof fn follows_in_order(
  a: F64,
  b: F64,
  source: Interval,
  target: Interval,
  limits: Interval,
  scale: Scale,
) {
  require a <= b, limits.low <= target.low, target.high <= limits.high

  claim follow(a, source, target, limits, scale) <= follow(b, source, target, limits, scale)

  if b < source.low {
    keeps_order(scale, source.low - b, source.low - a)
  } else if source.high <= a {
    keeps_order(scale, a - source.high, b - source.high)
  } else if source.low <= a {
    keeps_order(scale, a - source.low, b - source.low)
  }
}

pub proof fn maps_in_order(stretch: Stretch, a: F64, b: F64, scale: Scale) {
  require a <= b

  claim position_in(stretch, a, scale) <= position_in(stretch, b, scale)
  claim value_in(stretch, a, scale) <= value_in(stretch, b, scale)

  follows_in_order(a, b, stretch.occupied, stretch.drawn, stretch.positions(), scale)
  follows_in_order(a, b, stretch.drawn, stretch.occupied, stretch.values(), scale.inverse())
}
