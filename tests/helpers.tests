// Shorthands and checks that the other tests share.
import brokenaxis { Axis }

// Returns the position of a value that the axis has to show.
pub fn position_on(axis: Axis, value: F64) -> F64 {
  axis.position_of(value) else panic("{value} is hidden")
}

// Returns the value at a position that the axis has to keep.
pub fn value_on(axis: Axis, position: F64) -> F64 {
  axis.value_at(position) else panic("{position} is in a marker")
}
