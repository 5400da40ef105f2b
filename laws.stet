// Laws that compare two calls. They're proved for every axis, and never run.

part of brokenaxis

pub proof fn larger_values_are_never_drawn_earlier(axis: Axis, smaller: F64, larger: F64) {
  require smaller <= larger

  claim if axis.position_of(smaller) is some(first) and axis.position_of(larger) is some(second) {
    first <= second
  }

  at = axis.stretches.partition_point(stretch => stretch.high < smaller)
  if axis.stretches.get(at) is some(stretch) {
    layout.maps_in_order(stretch, smaller, larger, axis.shared)
  }
}

pub proof fn later_positions_never_have_smaller_values(axis: Axis, earlier: F64, later: F64) {
  require earlier <= later

  claim if axis.value_at(earlier) is some(first) and axis.value_at(later) is some(second) {
    first <= second
  }

  at = axis.stretches.partition_point(stretch => stretch.end < earlier)
  if axis.stretches.get(at) is some(stretch) {
    layout.maps_in_order(stretch, earlier, later, axis.shared)
  }
}

// The lengths of the stretches and the markers add up to the axis's, with no rounding at all.
pub proof fn lengths_add_up_exactly(axis: Axis) {
  claim exact_total(axis.stretches) == exactly(axis.length)

  total_is_the_span(axis.stretches)
}

proof fn total_is_the_span(stretches: [Stretch]) {
  require stretches.size > 0

  claim exact_total(stretches)
    == exactly(stretches[stretches.size - 1].end) - exactly(stretches[0].start)
}

// Adds up the length of each stretch, and of the marker below it.
pub spec fn exact_total(stretches: [Stretch]) -> Int {
  last = stretches.last() else return 0
  rest = stretches[..stretches.size - 1]
  marker = if rest.last() is some(below) { exactly(last.start) - exactly(below.end) } else { 0 }
  exact_total(rest) + marker + (exactly(last.end) - exactly(last.start))
}

// A position as a whole number of the smallest F64, which is 2^-1074.
pub spec fn exactly(position: F64) -> Int {
  exponent = Int(position.bits() >> 52) % 2048
  fraction = Int(position.bits() % (1 << 52))
  if exponent == 0 { fraction } else { ((1 << 52) + fraction) << (exponent - 1) }
}
