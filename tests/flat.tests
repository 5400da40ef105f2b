// Axes whose data is all one single point.
import brokenaxis { Axis, BarEnd, BarPiece, Options, Point, Tick, split_line }

const usual = Options { length: 400.0, max_breaks: 2, min_gain: 200.0 }

fn flat_axis() -> Axis { Axis.new([0.3, 0.1 + 0.2, 0.3], usual) }

test "a flat series with a rounding error is drawn in the middle" {
  axis = flat_axis()
  expect axis.position_of(each(0.3, 0.1 + 0.2)) == 200.0
  expect (axis.low(), axis.high(), axis.scale()) == (0.3, 0.1 + 0.2, F64.infinity())
  expect axis.stretches.map(kept => (kept.start, kept.end)) == [(0.0, 400.0)]
  expect axis.value_at(each(0.0, 200.0, 400.0)) == 0.3
}

test "it has one tick, at its lowest value or at a pin" {
  lowest = Tick { value: 0.3, position: 200.0, step: 0.0, stretch: 0 }
  expect flat_axis().ticks(40.0) == [lowest]
  expect flat_axis().ticks(40.0, pinned: [0.1 + 0.2]) == [Tick { ..lowest, value: 0.1 + 0.2 }]
}

test "a bar ends in its middle" {
  from = BarEnd { value: 0.3, position: 0.0, edge: :clipped }
  to = BarEnd { value: 0.1 + 0.2, position: 200.0, edge: :tip }
  expect flat_axis().split_bar(0.0, 0.1 + 0.2) == [BarPiece { from, to }]
}

test "its line is level, on both sides of a break in the other axis" {
  x_axis = Axis.new([12.0, 30.0, 47.0, 943.0], usual, protected: [0.0])
  (from, to) = (Point { x: 12.0, y: 0.3 }, Point { x: 943.0, y: 0.1 + 0.2 })
  pieces = split_line(x_axis, flat_axis(), from, to)
  expect pieces.map(piece => (piece.from.x, piece.from.y, piece.to.x, piece.to.y))
    == [(96.0, 200.0, 384.0, 200.0), (392.0, 200.0, 400.0, 200.0)]
}

test "a small difference that's real still fills the axis" {
  (low, high) = each((100.0, 100.000000001), (0.0, 1e-17))
  axis = Axis.new([low, high], usual)
  expect axis.position_of(low) == 0.0 and axis.position_of(high) == 400.0
}

test "times since 1970 are flat within about 0.18 ms" {
  start = 1_799_020_800.0
  expect Axis.new([start, start + 0.000_17], usual).position_of(start) == 200.0
  expect Axis.new([start, start + 0.000_19], usual).position_of(start) == 0.0
}
