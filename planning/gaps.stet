// Finds the empty stretches between the values that an axis has to show.

// The values from low to high. A single value is an Interval whose ends are equal.
pub data Interval { low: F64, high: F64 } where low.is_finite(), high.is_finite(), low <= high

pub fn Interval.width(self) -> F64 { @high - @low }

// Adds the widths of two parts of an axis. On the widest axes, rounding could make that infinite.
pub fn add_widths(a: F64, b: F64) -> F64 { min(a + b, F64.max_value()) }

// A gap is the values strictly between its ends, so the data at its ends isn't in it.
pub spec fn Interval.is_clear_of(self, occupied: Interval) -> Bool {
  occupied.high <= @low or @high <= occupied.low
}

// Whether each gap has some width, lies within the extent, and ends before the next one begins.
pub spec fn are_in_order(gaps: [Interval], extent: Interval) -> Bool {
  (every gap in gaps { extent.low <= gap.low < gap.high <= extent.high })
    and every j in 0..gaps.size {
      every i in 0..j { gaps[i].high <= gaps[j].low }
    }
}

// The extent reaches from the lowest occupied value to the highest.
pub data Survey { extent: Interval, gaps: List<Interval> }

// Whether the values from low to high are all within the extent, with no gap among them.
pub spec fn Survey.leaves_whole(self, low: F64, high: F64) -> Bool {
  @extent.low <= low
    and high <= @extent.high
    and every gap in @gaps { high <= gap.low or gap.high <= low }
}

// Returns none if nothing is occupied.
pub fn survey(occupied: [Interval]) -> Survey? {
  claim (result is none) == occupied.is_empty()
  claim if result is some(found) { are_in_order(found.gaps, found.extent) }
  claim if result is some(found) {
    every interval in occupied {
      found.extent.low <= interval.low
        and interval.high <= found.extent.high
        and every gap in found.gaps { gap.is_clear_of(interval) }
    }
  }

  claim if result is some(found) {
    (any interval in occupied { interval.low == found.extent.low })
      and any interval in occupied { interval.high == found.extent.high }
  }

  sorted = occupied.sorted_by(interval => interval.low)
  lowest = (try sorted.first()).low
  var gaps = List<Interval>(), reach = lowest
  for at, interval in sorted {
    invariant lowest <= reach and are_in_order(gaps, Interval { low: lowest, high: reach })
    invariant every passed in sorted[..at] { passed.high <= reach }
    invariant if at == 0 {
      reach == lowest
    } else {
      any passed in sorted { passed.high == reach }
    }

    // A gap is clear of what has been passed, which ends by reach, and of the rest, which is
    // sorted.
    invariant every gap in gaps {
      every other in sorted { gap.is_clear_of(other) }
    }

    if interval.low > reach { gaps.push(Interval { low: reach, high: interval.low }) }
    if interval.high > reach { reach = interval.high }
  }

  Survey { extent: Interval { low: lowest, high: reach }, gaps }
}
