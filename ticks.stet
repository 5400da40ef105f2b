// Chooses an axis's ticks.

part of brokenaxis

// A value, where it's drawn, the step that it's a multiple of, and the index of its stretch. The
// step is 0 if it marks a single point, such as a lone outlier.
pub type Tick = turns.Tick

// What the values are: `:numbers`, or times since 1970 in UTC, in `:seconds` or `:milliseconds`.
pub type Unit = steps.Unit

// Returns ticks at round values, from lowest to highest and at least `spacing` apart along the
// axis. Times are round on a clock that's `offset` seconds ahead of UTC.
pub fn Axis.ticks(self, spacing: F64, unit: Unit = :numbers, offset: Int = 0) -> List<Tick>
    fails Problem {
  // The millionth can round to 0.
  if not (spacing.is_finite() and spacing > 0.0 and spacing >= @length / 1e6) { fail :bad_spacing }
  clock = steps.Offset.of(offset) else fail :bad_offset

  // A single value has no scale to measure a step by.
  if @low() == @high() { return @leads([]) }

  all_steps = steps.all_of(unit, clock)
  main = @main_step(all_steps, spacing)
  take_turns(@leads(all_steps[..=main]), @multiples_of(all_steps[main]), spacing)
}

// Returns the index of the smallest step that's long enough.
fn Axis.main_step(self, all_steps: [Step], spacing: F64) -> Size fails Problem {
  if is_enough(@length_of(steps.too_small), spacing) { fail :step_too_small }
  main = all_steps.partition_point(step => not is_enough(@length_of(step.size), spacing))
  if main == all_steps.size { fail :step_too_large }
  main
}

// A step may be far longer than the axis, where Scale.distance_of could overflow on the way.
fn Axis.length_of(self, step: F64) -> F64 {
  (size, room, width) = (step.frexp(), @shared.room.frexp(), @shared.width.frexp())
  (size.0 * room.0 / width.0).ldexp(size.1 + room.1 - width.1)
}

// The steps go up to the main one.
fn Axis.leads(self, usable: [Step]) -> List<Tick> fails Problem {
  var ticks = List<Tick>()
  for at, stretch in @stretches {
    lead = lead_of(layout.data_of(stretch), usable) else fail :step_too_small
    ticks.push(@tick_at(lead.value, lead.step, at))
  }

  ticks
}

fn Axis.multiples_of(self, step: Step) -> List<Tick> {
  var ticks = List<Tick>()
  for at, stretch in @stretches {
    for value in step.multiples_in(stretch.low, stretch.high) {
      ticks.push(@tick_at(value, step.size, at))
    }
  }

  ticks
}

fn Axis.tick_at(self, value: F64, step: F64, stretch: Size) -> Tick {
  require stretch < @stretches.size

  Tick { value, position: layout.position_in(@stretches[stretch], value, @shared), step, stretch }
}
