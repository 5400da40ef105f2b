// Finds the empty stretches between the values that an axis has to show.

// The values from low to high. A single value is an Interval whose ends are equal.
pub data Interval { low: F64, high: F64 } where low.is_finite(), high.is_finite(), low <= high

pub fn Interval.width(self) -> F64 { @high - @low }

// Whether this gap has its turn before another.
pub fn Interval.goes_before(self, other: Interval) -> Bool {
  @width() > other.width() or (@width() == other.width() and @low < other.low)
}

// Adds the widths of two parts of an axis. On the widest axes, rounding could make that infinite.
pub fn add_widths(a: F64, b: F64) -> F64 { min(a + b, F64.max_value()) }

// A gap is the values strictly between its ends, so the data at its ends isn't in it.
pub spec fn Interval.is_clear_of(self, occupied: Interval) -> Bool {
  occupied.high <= @low or @high <= occupied.low
}

// Whether each gap has some width, lies within the extent, and ends before the next one begins.
pub spec fn are_in_order(gaps: [Interval], extent: Interval) -> Bool {
  (every gap in gaps { extent.low <= gap.low < gap.high <= extent.high })
    and every j in 0..gaps.size {
      every i in 0..j { gaps[i].high <= gaps[j].low }
    }
}

// The ends of the part of the extent that's kept just below the cut at an index, or above them all.
pub spec fn kept_low(extent: Interval, cuts: [Interval], at: Int) -> F64 {
  if 0 < at <= cuts.size { cuts[at - 1].high } else { extent.low }
}

pub spec fn kept_high(extent: Interval, cuts: [Interval], at: Int) -> F64 {
  if 0 <= at < cuts.size { cuts[at].low } else { extent.high }
}

// The total width of the first so many of those parts.
pub spec fn width_of_first(extent: Interval, cuts: [Interval], count: Int) -> F64 {
  if count <= 0 { return 0.0 }
  last = count - 1
  add_widths(
    width_of_first(extent, cuts, last),
    kept_high(extent, cuts, last) - kept_low(extent, cuts, last),
  )
}

pub proof fn widths_only_grow(extent: Interval, cuts: [Interval], fewer: Int, more: Int) {
  require are_in_order(cuts, extent), 0 <= fewer <= more <= cuts.size + 1
  decreases more

  claim 0.0
    <= width_of_first(extent, cuts, fewer)
    <= width_of_first(extent, cuts, more)
    <= F64.max_value()

  if more > 0 {
    widths_only_grow(extent, cuts, min(fewer, more - 1), more - 1)
    prove kept_low(extent, cuts, more - 1) <= kept_high(extent, cuts, more - 1)
  }
}

// The extent reaches from the lowest occupied value to the highest.
pub data Survey { extent: Interval, gaps: List<Interval> }

// Returns the gaps from widest to narrowest. The sort is stable, so the lower of two equal gaps
// comes first.
pub fn Survey.turns(self) -> List<Interval> {
  claim is_permutation(result, @gaps)
  claim if are_in_order(@gaps, @extent) {
    every j in 0..result.size {
      every i in 0..j { result[i].goes_before(result[j]) }
    }
  }

  @gaps.sorted_by(gap => -gap.width())
}

// Whether the values from low to high are all within the extent, with no gap among them.
pub spec fn Survey.leaves_whole(self, low: F64, high: F64) -> Bool {
  @extent.low <= low
    and high <= @extent.high
    and every gap in @gaps { high <= gap.low or gap.high <= low }
}

// Returns none if nothing is occupied.
pub fn survey(occupied: [Interval]) -> Survey? {
  claim (result is none) == occupied.is_empty()
  claim if result is some(found) { are_in_order(found.gaps, found.extent) }
  claim if result is some(found) {
    every interval in occupied {
      found.extent.low <= interval.low
        and interval.high <= found.extent.high
        and every gap in found.gaps { gap.is_clear_of(interval) }
    }
  }

  claim if result is some(found) {
    (any interval in occupied { interval.low == found.extent.low })
      and any interval in occupied { interval.high == found.extent.high }
  }

  sorted = occupied.sorted_by(interval => interval.low)
  lowest = (try sorted.first()).low
  var gaps = List<Interval>(), reach = lowest
  for at, interval in sorted {
    // The gaps so far are in order, below all that has been reached.
    invariant lowest <= reach and are_in_order(gaps, Interval { low: lowest, high: reach })
    invariant every passed in sorted[..at] { passed.high <= reach }
    invariant if at == 0 {
      reach == lowest
    } else {
      any passed in sorted { passed.high == reach }
    }

    // A gap is clear of what has been passed, which ends by reach, and of the rest, which is
    // sorted.
    invariant every gap in gaps {
      every other in sorted { gap.is_clear_of(other) }
    }

    if interval.low > reach { gaps.push(Interval { low: reach, high: interval.low }) }
    if interval.high > reach { reach = interval.high }
  }

  Survey { extent: Interval { low: lowest, high: reach }, gaps }
}
