// The terms that the claims of Axis.ticks use, and the lemmas that tie a tick's value to its
// position.

part of brokenaxis

pub spec fn Axis.allows_spacing(self, spacing: F64) -> Bool {
  0.0 < spacing < F64.infinity() and @length / 1_000_000.0 <= spacing
}

// Whether a tick's value is in the stretch that it names, and is drawn at its position there.
pub spec fn Axis.draws(self, tick: Tick) -> Bool {
  @stretches.get(tick.stretch) is some(stretch)
    and stretch.low <= tick.value <= stretch.high
    and tick.position == layout.position_in(stretch, tick.value, @shared)
}

spec fn Axis.draws_in_order(self, ticks: [Tick]) -> Bool {
  (every tick in ticks { @draws(tick) }) and values_rise(ticks)
}

pub spec fn values_rise(ticks: [Tick]) -> Bool {
  every j in 0..ticks.size {
    every i in 0..j { ticks[i].value < ticks[j].value }
  }
}

spec fn values_never_fall(ticks: [Tick]) -> Bool {
  every j in 0..ticks.size {
    every i in 0..j { ticks[i].value <= ticks[j].value }
  }
}

spec fn Axis.has_one_in_each_stretch(self, ticks: [Tick]) -> Bool {
  ticks.size == @stretches.size and every at, tick in ticks { tick.stretch == at }
}

// Whether each two ticks that share a stretch have room, unless its data is a single point.
spec fn Axis.spaces_within_stretches(self, ticks: [Tick], spacing: F64) -> Bool {
  every j in 0..ticks.size {
    every i in 0..j {
      ticks[i].stretch != ticks[j].stretch
        or @has_single_point_in(ticks[j].stretch)
        or thinning.is_well_past(ticks[i].position, ticks[j].position, spacing)
    }
  }
}

spec fn Axis.has_single_point_in(self, at: Size) -> Bool {
  @stretches.get(at) is some(stretch)
    and is_single_point(layout.data_of(stretch).low, layout.data_of(stretch).high)
}

// Whether this is the index of the first number that isn't finite.
pub spec fn is_first_not_finite(at: Int, numbers: [F64]) -> Bool {
  0 <= at < numbers.size
    and not numbers[at].is_finite()
    and every i in 0..at { numbers[i].is_finite() }
}

pub spec fn is_pinned(tick: Tick, pinned: [F64]) -> Bool {
  tick.step == 0.0 and any value in pinned { value == tick.value }
}

// Whether these are the ticks of just the pinned values that the axis shows, from lowest to
// highest.
spec fn Axis.are_the_pins(self, pins: [Tick], pinned: [F64]) -> Bool {
  values_never_fall(pins)
    and (every pin in pins { @draws(pin) and is_pinned(pin, pinned) })
    and every value in pinned {
      if @position_of(value) is some(position) {
        any pin in pins { pin.value == value and pin.position == position }
      }
    }
}

// Whether a pinned value has its tick, or else is too close to the tick of a lower one.
pub spec fn honor_pin(
  ticks: [Tick],
  value: F64,
  position: F64,
  pinned: [F64],
  spacing: F64,
) -> Bool {
  any tick in ticks {
    is_pinned(tick, pinned)
      and (tick.value == value
        or (tick.value < value and thinning.are_too_close(tick.position, position, spacing)))
  }
}

proof fn are_where_their_values_are(axis: Axis, ticks: [Tick]) {
  require every tick in ticks { axis.draws(tick) }

  claim every tick in ticks {
    axis.position_of(tick.value) == tick.position and axis.is_kept(tick.position, tick.position)
  }
}

proof fn are_drawn_in_order(axis: Axis, a: Tick, b: Tick) {
  require axis.draws(a), axis.draws(b)

  claim if a.value <= b.value { a.position <= b.position }

  if a.value <= b.value {
    layout.maps_in_order(axis.stretches[a.stretch], a.value, b.value, axis.shared)
  }
}

proof fn values_order_the_positions(axis: Axis, ticks: [Tick]) {
  require every tick in ticks { axis.draws(tick) }
  require values_never_fall(ticks)

  claim thinning.go_upward(ticks)

  prove every j in 0..ticks.size {
    every i in 0..j { ticks[i].position <= ticks[j].position }
  } by {
    are_drawn_in_order(axis, ticks[i], ticks[j])
  }
}

proof fn positions_order_the_values(axis: Axis, ticks: [Tick], spacing: F64) {
  require 0.0 < spacing < F64.infinity(), are_spaced(ticks, spacing)
  require every tick in ticks { axis.draws(tick) }

  claim values_rise(ticks)

  thinning.farther_is_still_enough(spacing)
  prove every j in 0..ticks.size {
    every i in 0..j { ticks[i].value < ticks[j].value }
  } by {
    are_drawn_in_order(axis, ticks[j], ticks[i])
  }
}

proof fn neighbors_space_a_stretch(axis: Axis, ticks: [Tick], spacing: F64) {
  require 0.0 < spacing < F64.infinity(), axis.draws_in_order(ticks)
  require every at in 1..ticks.size {
    not axis.crowd_in_a_stretch(ticks[at - 1], ticks[at], spacing)
  }

  claim axis.spaces_within_stretches(ticks, spacing)

  values_order_the_positions(axis, ticks)
  thinning.farther_is_still_enough(spacing)
}

proof fn pins_are_honored(axis: Axis, ticks: [Tick], pins: [Tick], pinned: [F64], spacing: F64) {
  require axis.are_the_pins(pins, pinned)
  require every at, pin in pins { thinning.holds_or_yields(pin, pins[..at], ticks, spacing) }

  claim every value in pinned {
    if axis.position_of(value) is some(position) {
      honor_pin(ticks, value, position, pinned, spacing)
    }
  }

  prove every pin in pins { honor_pin(ticks, pin.value, pin.position, pinned, spacing) }
}

// If the lowest lead gives way to a pin above it, no tick has room between the two.
proof fn starts_low_or_with_a_pin(
  axis: Axis,
  ticks: [Tick],
  pins: [Tick],
  lead: Tick,
  spacing: F64,
) {
  require 0.0 < spacing < F64.infinity(), are_spaced(ticks, spacing), axis.draws_in_order(ticks)
  require axis.draws(lead), lead.stretch == 0, thinning.holds_or_yields(lead, pins, ticks, spacing)

  claim ticks.size > 0 and (ticks[0].stretch == 0 or thinning.is_among(ticks[0], pins))

  thinning.farther_is_still_enough(spacing)
}
