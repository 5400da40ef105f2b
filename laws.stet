// Laws that compare two calls. They're proved for every axis, and never run.

part of brokenaxis

pub proof fn larger_values_are_never_drawn_earlier(axis: Axis, smaller: F64, larger: F64) {
  require smaller <= larger

  claim if axis.position_of(smaller) is some(first) and axis.position_of(larger) is some(second) {
    first <= second
  }

  at = axis.stretches.partition_point(stretch => stretch.high < smaller)
  if axis.stretches.get(at) is some(stretch) {
    layout.maps_in_order(stretch, smaller, larger, axis.shared)
  }
}

pub proof fn later_positions_never_have_smaller_values(axis: Axis, earlier: F64, later: F64) {
  require earlier <= later

  claim if axis.value_at(earlier) is some(first) and axis.value_at(later) is some(second) {
    first <= second
  }

  at = axis.stretches.partition_point(stretch => stretch.end < earlier)
  if axis.stretches.get(at) is some(stretch) {
    layout.maps_in_order(stretch, earlier, later, axis.shared)
  }
}
