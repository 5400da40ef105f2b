// Maps values to positions, and back.

part of brokenaxis

// Returns where a value is drawn, or none if a break hides it or it's off the axis.
pub fn Axis.position_of(self, value: F64) -> F64? {
  claim (result is not none) == @shows_all(value, value)
  claim if result is some(position) { @is_kept(position, position) }

  at = try @stretch_showing(value, value)
  layout.position_in(@stretches[at], value, @shared)
}

// Returns the value that's drawn at a position, or none if that's inside a marker or off the axis.
pub fn Axis.value_at(self, position: F64) -> F64? {
  claim (result is not none) == @is_kept(position, position)
  claim if result is some(value) { @shows_all(value, value) }

  stretch = try @stretches.get(@stretches.partition_point(stretch => stretch.end < position))
  if stretch.start <= position { layout.value_in(stretch, position, @shared) } else { none }
}

// Returns the index of the stretch that has all the values from low to high, if there's one.
// The proof of `Axis.pins` needs it to be inline.
inline fn Axis.stretch_showing(self, low: F64, high: F64) -> Size? {
  claim if low <= high { (result is not none) == @shows_all(low, high) }

  at = stretches_below(@stretches, high)
  stretch = try @stretches.get(at)
  if stretch.low <= low { at } else { none }
}

// How many stretches end below a value. If the value is shown, that's the index of its stretch.
fn stretches_below(stretches: [Stretch], value: F64) -> Size {
  claim result <= stretches.size
  claim if layout.are_apart(stretches) {
    every at, stretch in stretches { (at < result) == (stretch.high < value) }
  }

  stretches.partition_point(stretch => stretch.high < value)
}
