// Decides which ticks are kept, when some are too close together.

part proofs/thinning

// The step is 0 for a tick that's pinned or marks a single point. The stretch is an index in
// `axis.stretches`.
pub data Tick { value: F64, position: F64, step: F64, stretch: Size }

// Whether a distance reaches the spacing, or falls short by under a millionth of it.
pub fn is_enough(distance: F64, spacing: F64) -> Bool { (spacing - distance) * 1e6 < spacing }

// Returns the ticks that are kept. All four lists go from lowest to highest.
pub fn thin_out(pins: [Tick], leads: [Tick], multiples: [Tick], spacing: F64) -> List<Tick> {
  proved require 0.0 < spacing < F64.infinity()
  proved require go_upward(pins), go_upward(leads), go_upward(multiples)

  claim are_spaced(result, spacing)
  claim every tick in result {
    is_among(tick, pins) or is_among(tick, leads) or is_among(tick, multiples)
  }

  claim every lead in leads { crowd(result, lead.position, spacing) }
  claim every multiple in multiples { crowd(result, multiple.position, spacing) }

  // A pin only gives way to an earlier one, and the lowest lead only to a pin.
  claim every at, pin in pins { holds_or_yields(pin, pins[..at], result, spacing) }
  claim if leads.size > 0 { holds_or_yields(leads[0], pins, result, spacing) }

  pinned = fill_in([], pins, spacing)
  lowest = fill_in(pinned, leads.first_items(1), spacing)
  ends = fill_in(lowest, leads.last_items(1), spacing)
  fill_in(fill_in(ends, leads, spacing), multiples, spacing)
}

// Adds each candidate that has room among the ticks that are already kept. One that has been tried
// before can only lose again, or be too close to itself.
fn fill_in(kept: [Tick], candidates: [Tick], spacing: F64) -> List<Tick> {
  proved require 0.0 < spacing < F64.infinity(), go_upward(kept), go_upward(candidates)
  proved require are_spaced(kept, spacing)

  claim go_upward(result) and are_spaced(result, spacing)
  claim every tick in kept { is_among(tick, result) }
  claim every tick in result { is_among(tick, kept) or is_among(tick, candidates) }
  claim every candidate in candidates { crowd(result, candidate.position, spacing) }
  claim every at, candidate in candidates {
    holds_or_yields(candidate, candidates[..at], result, spacing)
      or crowd(kept, candidate.position, spacing)
  }

  proof farther_is_still_enough(spacing)
  var ticks = List<Tick>(), next = 0
  for at, candidate in candidates {
    // The ticks so far have room, and come before all that's still to be merged.
    invariant 0 <= next <= kept.size and go_upward(ticks) and are_spaced(ticks, spacing)
    invariant every tick in ticks {
      every k in next..kept.size { is_well_past(tick.position, kept[k].position, spacing) }
    }

    invariant every tick in ticks {
      every c in at..candidates.size { tick.position <= candidates[c].position }
    }

    // No tick has been made up.
    invariant every tick in ticks { is_among(tick, kept) or is_among(tick, candidates[..at]) }

    // None that was kept has been lost, and a candidate is only dropped if it's crowded.
    invariant every k in 0..next { is_among(kept[k], ticks) }
    invariant every c in 0..at {
      crowd(ticks, candidates[c].position, spacing) or crowd(kept, candidates[c].position, spacing)
    }

    invariant every c in 0..at {
      holds_or_yields(candidates[c], candidates[..c], ticks, spacing)
        or crowd(kept, candidates[c].position, spacing)
    }

    passed = next + kept[next..].partition_point(tick => tick.position <= candidate.position)
    ticks.extend(kept[next..passed])
    next = passed

    if ticks.last() is some(below) and not have_room(below, candidate, spacing) { continue }
    if kept.get(next) is some(above) and not have_room(candidate, above, spacing) { continue }
    ticks.push(candidate)
  }

  ticks.extend(kept[next..])
  ticks
}

pub fn have_room(lower: Tick, higher: Tick, spacing: F64) -> Bool {
  claim result == is_well_past(lower.position, higher.position, spacing)

  is_enough(higher.position - lower.position, spacing)
}
