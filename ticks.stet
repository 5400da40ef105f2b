// Chooses an axis's ticks.

part of brokenaxis

// A value, where it's drawn, the step that it's a multiple of, and the index of its stretch. The
// step is 0 if it's pinned, or if it marks a single point, such as a lone outlier.
pub type Tick = thinning.Tick

// What the values are: `:numbers`, or times since 1970 in UTC, in `:seconds` or `:milliseconds`.
pub type Unit = steps.Unit

// Returns ticks at round values, from lowest to highest and at least `spacing` apart along the
// axis. Times are round on a clock that's `offset` seconds ahead of UTC.
//
// The `pinned` values, in any order, get their ticks before all the others. One gets none if the
// axis doesn't show it, or if it's too close to the tick of a lower one.
pub fn Axis.ticks(
  self,
  spacing: F64,
  unit: Unit = :numbers,
  offset: Int = 0,
  pinned: [F64] = [],
) -> List<Tick> fails Problem {
  // It refuses every bad argument, and otherwise only a step that's out of range.
  claim (fails :bad_spacing) == not @allows_spacing(spacing)
  claim (fails :bad_offset) == (@allows_spacing(spacing) and offset.abs() >= 86_400)
  claim (fails :bad_pinned(_))
    == (@allows_spacing(spacing)
      and offset.abs() < 86_400
      and pinned.any(value => not value.is_finite()))
  claim if fails :bad_pinned(at) { is_first_not_finite(at, pinned) }
  claim if fails problem {
    problem is :bad_spacing | :bad_offset | :bad_pinned(_)
      or (problem is :step_too_small | :step_too_large and not is_single_point(@low(), @high()))
  }

  // No tick is hidden, off the axis or inside a marker.
  claim if succeeds {
    every tick in result {
      @draws(tick)
        and @position_of(tick.value) == tick.position
        and @is_kept(tick.position, tick.position)
    }
  }

  // They go from lowest to highest, and no two are too close, even across a marker.
  claim if succeeds { values_rise(result) and are_spaced(result, spacing) }

  // A pinned value that the axis shows never gives way to a lead or a multiple.
  claim if succeeds {
    every value in pinned {
      if @position_of(value) is some(position) {
        honor_pin(result, value, position, pinned, spacing)
      }
    }
  }

  // No other is left out unless it's too close to one that's kept.
  claim if succeeds and @candidates(spacing, unit, offset, pinned) returns found {
    every tick in found.leads + found.multiples { crowd(result, tick.position, spacing) }
  }

  // So no stretch is without a tick, unless another's is too close to it.
  claim if succeeds {
    result.size > 0 and (result[0].stretch == 0 or pinned.has(result[0].value))
  }

  claim if succeeds {
    every stretch in @stretches {
      any position: F64 {
        stretch.start <= position <= stretch.end and crowd(result, position, spacing)
      }
    }
  }

  found = @candidates(spacing, unit, offset, pinned)

  // Each list is in order of position, as thin_out requires.
  proof values_order_the_positions(self, found.pins)
  proof values_order_the_positions(self, found.leads)
  proof values_order_the_positions(self, found.multiples)
  ticks = thin_out(found.pins, found.leads, found.multiples, spacing)

  proof are_where_their_values_are(self, ticks)
  proof positions_order_the_values(self, ticks, spacing)
  proof pins_are_honored(self, ticks, found.pins, pinned, spacing)
  proof starts_low_or_with_a_pin(self, ticks, found.pins, found.leads[0], spacing)
  prove every at, stretch in @stretches {
    stretch.start <= found.leads[at].position <= stretch.end
      and crowd(ticks, found.leads[at].position, spacing)
  }

  ticks
}

// A lead for each stretch, and the pinned values and multiples of the main step that the axis
// shows.
internal data Candidates { pins: List<Tick>, leads: List<Tick>, multiples: List<Tick> }

internal fn Axis.candidates(
  self,
  spacing: F64,
  unit: Unit,
  offset: Int,
  pinned: [F64],
) -> Candidates fails Problem {
  claim if succeeds { @are_the_pins(result.pins, pinned) }
  claim if succeeds { @has_one_in_each_stretch(result.leads) }
  claim if succeeds {
    @draws_in_order(result.leads) and @draws_in_order(result.multiples)
  }

  // One multiple never crowds out another in its stretch, unless that's a single point.
  claim if succeeds { @spaces_within_stretches(result.multiples, spacing) }

  // The millionth can round to 0.
  if not (spacing.is_finite() and spacing > 0.0 and spacing >= @length / 1e6) { fail :bad_spacing }
  clock = steps.Offset.of(offset) else fail :bad_offset
  if pinned.find_where(value => not value.is_finite()) is some(at) { fail :bad_pinned(at) }

  pins = @pins(pinned)

  // A flat axis has no scale to measure a step by.
  if @is_flat() {
    lead = lead_of_point(layout.data_of(@stretches[0]))
    return Candidates { pins, leads: [@tick_at(lead.value, lead.step, 0)], multiples: [] }
  }

  all_steps = steps.all_of(unit, clock)
  (main, multiples) = @main_step(all_steps, spacing) else fail :step_too_large

  // The first step is under 1e-300, so neither the multiples nor a lead may use it.
  if main == 0 { fail :step_too_small }

  Candidates { pins, leads: @leads(all_steps[1..=main]), multiples }
}

// Returns a tick for each pinned value that the axis shows, from lowest to highest.
fn Axis.pins(self, pinned: [F64]) -> List<Tick> {
  proved require every value in pinned { value.is_finite() }

  claim @are_the_pins(result, pinned)

  pinned.sorted().filter_map(value => @pin_at(value))
}

fn Axis.pin_at(self, value: F64) -> Tick? {
  claim result?.position == @position_of(value)
  claim if result is some(tick) { @draws(tick) and tick.value == value and tick.step == 0.0 }

  at = try @stretch_showing(value, value)

  // Adding 0 turns -0 into 0, which is drawn at the same position.
  proof layout.maps_in_order(@stretches[at], value, value + 0.0, @shared)
  proof layout.maps_in_order(@stretches[at], value + 0.0, value, @shared)
  @tick_at(value + 0.0, 0.0, at)
}

// Finds the smallest step that's long enough, and whose multiples don't crowd each other once
// they're rounded. Returns its index and those multiples.
fn Axis.main_step(self, all_steps: [Step], spacing: F64) -> (Size, List<Tick>)? {
  proved require 0.0 < spacing < F64.infinity()

  claim if result is some((main, ticks)) {
    main < all_steps.size and @draws_in_order(ticks) and @spaces_within_stretches(ticks, spacing)
  }

  first_long_enough =
    all_steps.partition_point(step => not is_enough(@length_of(step.size), spacing))
  for at in first_long_enough..all_steps.size {
    multiples = @multiples_of(all_steps[at])
    if not @crowd_each_other(multiples, spacing) { return (at, multiples) }
  }

  none
}

fn Axis.crowd_each_other(self, multiples: [Tick], spacing: F64) -> Bool {
  proved require 0.0 < spacing < F64.infinity(), @draws_in_order(multiples)

  claim result or @spaces_within_stretches(multiples, spacing)

  for at in 1..multiples.size {
    if @crowd_in_a_stretch(multiples[at - 1], multiples[at], spacing) { return true }
  }

  proof neighbors_space_a_stretch(self, multiples, spacing)
  false
}

// Whether two ticks are too close together, in one stretch whose data isn't a single point.
fn Axis.crowd_in_a_stretch(self, lower: Tick, higher: Tick, spacing: F64) -> Bool {
  require higher.stretch < @stretches.size

  data = layout.data_of(@stretches[higher.stretch])
  lower.stretch == higher.stretch
    and not is_point(data.low, data.high)
    and not thinning.have_room(lower, higher, spacing)
}

// A step may be far longer than the axis, where Scale.distance_of could overflow on the way.
fn Axis.length_of(self, step: F64) -> F64 {
  (size, room, width) = (step.frexp(), @shared.room.frexp(), @shared.width.frexp())
  (size.0 * room.0 / width.0).ldexp(size.1 + room.1 - width.1)
}

// The steps go up to the main one.
fn Axis.leads(self, usable: [Step]) -> List<Tick> fails Problem {
  claim if succeeds { @has_one_in_each_stretch(result) and @draws_in_order(result) }
  claim if fails problem { problem is :step_too_small }

  var ticks = List<Tick>()
  for at, stretch in @stretches {
    lead = lead_of(layout.data_of(stretch), usable) else fail :step_too_small
    ticks.push(@tick_at(lead.value, lead.step, at))
  }

  ticks
}

fn Axis.multiples_of(self, step: Step) -> List<Tick> {
  claim @draws_in_order(result)

  var ticks = List<Tick>()
  for at, stretch in @stretches {
    invariant @draws_in_order(ticks) and every tick in ticks { tick.stretch < at }

    ticks.append(
      step.multiples_in(stretch.low, stretch.high).map(value => @tick_at(value, step.size, at))
    )
  }

  ticks
}

fn Axis.tick_at(self, value: F64, step: F64, stretch: Size) -> Tick {
  require stretch < @stretches.size

  Tick { value, position: layout.position_in(@stretches[stretch], value, @shared), step, stretch }
}
