// The terms that the claims about ticks use, and why it's enough to measure a tick's neighbors.

part of thinning

// Whether one position is beyond another by the spacing, less under a millionth of it.
pub spec fn is_well_past(earlier: F64, later: F64, spacing: F64) -> Bool {
  opaque
  shortfall = spacing - (later - earlier)
  shortfall * 1e6 < spacing
}

pub spec fn are_spaced(ticks: [Tick], spacing: F64) -> Bool {
  every j in 0..ticks.size {
    every i in 0..j { is_well_past(ticks[i].position, ticks[j].position, spacing) }
  }
}

pub spec fn are_too_close(a: F64, b: F64, spacing: F64) -> Bool {
  not is_well_past(a, b, spacing) and not is_well_past(b, a, spacing)
}

// Whether one of the ticks is at a position, or too close to it.
pub spec fn crowd(ticks: [Tick], position: F64, spacing: F64) -> Bool {
  any tick in ticks { are_too_close(tick.position, position, spacing) }
}

// Whether a tick is kept, or else is too close to one of its rivals that's kept.
pub spec fn holds_or_yields(tick: Tick, rivals: [Tick], kept: [Tick], spacing: F64) -> Bool {
  is_among(tick, kept) or any rival in rivals {
    is_among(rival, kept) and are_too_close(rival.position, tick.position, spacing)
  }
}

pub spec fn is_among(tick: Tick, ticks: [Tick]) -> Bool {
  any other in ticks { identical(other, tick) }
}

pub spec fn go_upward(ticks: [Tick]) -> Bool {
  every j in 0..ticks.size {
    ticks[j].position.is_finite() and every i in 0..j { ticks[i].position <= ticks[j].position }
  }
}

pub proof fn farther_is_still_enough(spacing: F64) {
  require 0.0 < spacing < F64.infinity()

  claim every a: F64 {
    every b: F64 {
      if is_well_past(a, b, spacing) { a < b }
    }
  }

  claim every a: F64 {
    every b: F64 {
      every c: F64 {
        if a.is_finite() and c.is_finite() and a <= b and is_well_past(b, c, spacing) {
          is_well_past(a, c, spacing)
        }
      }
    }
  }

  claim every a: F64 {
    every b: F64 {
      every c: F64 {
        if a.is_finite() and c.is_finite() and is_well_past(a, b, spacing) and b <= c {
          is_well_past(a, c, spacing)
        }
      }
    }
  }
}
