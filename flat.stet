// An axis is flat if all of its data is one single point, whose width is at most a rounding error.
//
// It has one stretch, which fills the axis and has all of its data drawn in the middle, and a Scale
// whose width is 0. No other axis has such a Scale. So only `plan` measures the data, and the rest
// of the code asks `is_flat`. The claims on Axis prove that the two always agree.
//
// With that Scale, positions and bars need no special case. Only these have one:
// - `layout.value_in` gives the lowest value for every position.
// - `Axis.candidates` gives one lead and no multiples.
// - `Axis.crossing` puts a line that the other axis cuts in the middle.
// - `Axis.is_dwarfed_by` finds no line too long.

part of brokenaxis

fn Axis.flat(point: Interval, length: F64) -> Axis {
  proved require is_single_point(point.low, point.high), 0.0 < length < F64.infinity()

  Axis { length, stretches: [layout.centered(point, length)], shared: Scale.flat(length) }
}

fn Axis.is_flat(self) -> Bool { @shared.is_flat() }
