// The terms that the claims of Axis.ticks use, and the lemmas that tie a tick's value to its
// position.

part of brokenaxis

pub spec fn Axis.allows_spacing(self, spacing: F64) -> Bool {
  0.0 < spacing < F64.infinity() and @length / 1_000_000.0 <= spacing
}

// Whether a tick's value is in the stretch that it names, and is drawn at its position there.
pub spec fn Axis.draws(self, tick: Tick) -> Bool {
  @stretches.get(tick.stretch) is some(stretch)
    and stretch.low <= tick.value <= stretch.high
    and tick.position == layout.position_in(stretch, tick.value, @shared)
}

spec fn Axis.draws_in_order(self, ticks: [Tick]) -> Bool {
  (every tick in ticks { @draws(tick) }) and values_rise(ticks)
}

pub spec fn values_rise(ticks: [Tick]) -> Bool {
  every j in 0..ticks.size {
    every i in 0..j { ticks[i].value < ticks[j].value }
  }
}

spec fn Axis.has_one_in_each_stretch(self, ticks: [Tick]) -> Bool {
  ticks.size == @stretches.size and every at, tick in ticks { tick.stretch == at }
}

proof fn are_where_their_values_are(axis: Axis, ticks: [Tick]) {
  require every tick in ticks { axis.draws(tick) }

  claim every tick in ticks {
    axis.position_of(tick.value) == tick.position and axis.is_kept(tick.position, tick.position)
  }
}

proof fn are_drawn_in_order(axis: Axis, a: Tick, b: Tick) {
  require axis.draws(a), axis.draws(b)

  claim if a.value <= b.value { a.position <= b.position }

  if a.value <= b.value {
    layout.maps_in_order(axis.stretches[a.stretch], a.value, b.value, axis.shared)
  }
}

proof fn values_order_the_positions(axis: Axis, ticks: [Tick]) {
  require axis.draws_in_order(ticks)

  claim turns.go_upward(ticks)

  prove every j in 0..ticks.size {
    every i in 0..j { ticks[i].position <= ticks[j].position }
  } by {
    are_drawn_in_order(axis, ticks[i], ticks[j])
  }
}

proof fn positions_order_the_values(axis: Axis, ticks: [Tick], spacing: F64) {
  require 0.0 < spacing < F64.infinity(), are_spaced(ticks, spacing)
  require every tick in ticks { axis.draws(tick) }

  claim values_rise(ticks)

  turns.farther_is_still_enough(spacing)
  prove every j in 0..ticks.size {
    every i in 0..j { ticks[i].value < ticks[j].value }
  } by {
    are_drawn_in_order(axis, ticks[j], ticks[i])
  }
}
