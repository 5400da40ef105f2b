// Decides which ticks are kept, when some are too close together.

// The step is 0 for a tick that marks a single point. The stretch is an index in `axis.stretches`.
pub data Tick { value: F64, position: F64, step: F64, stretch: Size }

// Whether a distance reaches the spacing, or falls short by under a millionth of it.
pub fn is_enough(distance: F64, spacing: F64) -> Bool { (spacing - distance) * 1e6 < spacing }

// Returns the ticks that are kept. All three lists go from lowest to highest.
pub fn take_turns(leads: [Tick], multiples: [Tick], spacing: F64) -> List<Tick> {
  ends = fill_in(leads.first_items(1), leads.last_items(1), spacing)
  fill_in(fill_in(ends, leads, spacing), multiples, spacing)
}

// Gives each candidate a turn among the ticks that are already kept. One that has had its turn
// before can only lose again, or be too close to itself.
fn fill_in(kept: [Tick], candidates: [Tick], spacing: F64) -> List<Tick> {
  var ticks = List<Tick>(), next = 0
  for candidate in candidates {
    while next < kept.size and kept[next].position <= candidate.position {
      ticks.push(kept[next])
      next += 1
    }

    if ticks.last() is some(below) and not have_room(below, candidate, spacing) { continue }
    if kept.get(next) is some(above) and not have_room(candidate, above, spacing) { continue }
    ticks.push(candidate)
  }

  ticks.extend(kept[next..])
  ticks
}

fn have_room(lower: Tick, higher: Tick, spacing: F64) -> Bool {
  is_enough(higher.position - lower.position, spacing)
}
