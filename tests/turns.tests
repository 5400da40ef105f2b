// Which gaps are cut, on the owner's examples.
import brokenaxis { Axis, Options, Range }
import ./helpers { position_on }
import ./samples { low_gain }

// Each gap is given by the data at its two ends.
fn expect_breaks_in(axis: Axis, gaps: [(F64, F64)]) {
  expect axis.breaks().size == gaps.size
  for at, cut in axis.breaks() { expect gaps[at].0 <= cut.low and cut.high <= gaps[at].1 }
}

fn expect_positions(axis: Axis, values: [F64], positions: [F64]) {
  for at, value in values { expect position_on(axis, value).is_near(positions[at], 1e-6) }
}

test "evenly spaced values aren't cut, however many breaks are allowed" {
  options = Options { ..low_gain, length: 1000.0, max_breaks: each(26, 28, 100) }
  expect Axis.new(List.filled_by(30, at => F64(at)), options).breaks().size == 0
}

test "nor are they once an outlier's gap is cut" {
  values = [0.0, 10.0, 20.0, 30.0, 40.0, 50.0, 1000.0]
  axis = Axis.new(values, Options { ..low_gain, max_breaks: each(1, 5, 9) })
  expect_breaks_in(axis, [(50.0, 1000.0)])
  expect_positions(axis, [10.0, 50.0, 1000.0], [75.2, 376.0, 400.0])
}

test "equal gaps are cut from the lowest up, if the first gains enough by itself" {
  values = [0.0, 25.0, 50.0, 75.0, 100.0]
  expect_breaks_in(Axis.new(values, Options { ..low_gain, max_breaks: 4, min_gain: 77.0 }), [])

  axis = Axis.new(values, Options { ..low_gain, max_breaks: 4, min_gain: 76.0 })
  expect_breaks_in(axis, [(0.0, 25.0), (25.0, 50.0), (50.0, 75.0)])
  expect_positions(axis, [25.0, 50.0, 75.0, 100.0], [24.0, 48.0, 72.0, 400.0])
}

test "a gap that gains next to nothing isn't cut, in whole numbers or in tenths" {
  // The first gap gains 0, 0.02 or 0.1, against a limit of 0.024.
  (length, breaks) = each((240.0, 0), (240.2, 0), (241.0, 9))
  parts = each(1.0, 10.0)
  values = List.filled_by(11, at => F64(at) / parts)
  expect Axis.new(values, Options { length, max_breaks: 20, min_gain: 0.0 }).breaks().size == breaks
}

test "a gap is measured with the wider ones cut" {
  ranges = [Range { from: 0.0, to: 50.0 }]
  axis = Axis.new([1000.0, 1e6], Options { ..low_gain, min_gain: 200.0 }, ranges)
  expect_breaks_in(axis, [(50.0, 1000.0), (1000.0, 1e6)])
  expect_positions(axis, [50.0, 1000.0, 1e6], [352.0, 376.0, 400.0])
}

test "equal nights are all cut if the first gains enough, and otherwise none is" {
  days = List.filled_by(5, day => Range { from: F64(24 * day + 9), to: F64(24 * day + 17) })
  options = Options { length: 1040.0, max_breaks: 10, min_gain: 136.0 }
  axis = Axis.new([], options, days)
  expect_breaks_in(axis, [(17.0, 33.0), (41.0, 57.0), (65.0, 81.0), (89.0, 105.0)])
  expect axis.scale().is_near(23.6, 1e-6)
  expect_positions(axis, [17.0, 33.0], [188.8, 212.8])

  expect_breaks_in(Axis.new([], Options { ..options, min_gain: 137.0 }, days), [])
}

test "a rounding error isn't left to fill the axis" {
  values = [0.0, 0.3, 0.1 + 0.2, 1.0]
  axis = Axis.new(values, low_gain)
  expect_breaks_in(axis, [(0.1 + 0.2, 1.0)])
  expect_positions(axis, values, [0.0, 376.0, 376.0, 400.0])
}

test "a small difference that's real may fill it" {
  axis = Axis.new([0.0, 0.3, 0.301, 1.0], low_gain)
  expect_breaks_in(axis, [(0.0, 0.3), (0.301, 1.0)])
  expect_positions(axis, [0.3, 0.301], [24.0, 376.0])

  expect_positions(Axis.new([0.0, 1e-17, 1.0], low_gain), [0.0, 1e-17], [0.0, 376.0])
}

test "so may a millisecond between two times" {
  times = [1_700_000_000_000.0, 1_700_000_000_001.0, 1_700_086_400_000.0]
  axis = Axis.new(times, low_gain)
  expect_breaks_in(axis, [(times[1], times[2])])
  expect_positions(axis, times, [0.0, 376.0, 400.0])
}

test "a range or a lower max_breaks keeps a small difference small" {
  values = [0.0, 0.3, 0.301, 1.0]
  with_range = Axis.new(values, low_gain, [Range { from: 0.0, to: 0.3 }])
  for axis in [with_range, Axis.new(values, Options { ..low_gain, max_breaks: 1 })] {
    expect_positions(axis, values, [0.0, 376.0 * 0.3 / 0.301, 376.0, 400.0])
  }
}

test "a difference of exactly 1e-13 of the larger value is a point, and no more is" {
  sign = each(1.0, -1.0)
  expect Axis.new([0.0, sign * (1e13 - 1.0), sign * 1e13], low_gain).breaks().size == 0
  expect Axis.new([0.0, sign * (1e13 - 2.0), sign * (1e13 - 1.0)], low_gain).breaks().size == 1
}

test "a gap that's kept for leaving only points ends the search" {
  // The gap of 1 would gain a little, if it had a turn.
  options = Options { ..low_gain, min_gain: 0.0, marker: 1e-12, margin: 0.0 }
  expect Axis.new([0.0, 1e13 - 1.0, 1e13], options).breaks().size == 0
}

test "the same limit decides whether a whole axis is one point" {
  sign = each(1.0, -1.0)
  point = [sign * (1e13 - 1.0), sign * 1e13]
  expect_positions(Axis.new(point, low_gain), point, [200.0, 200.0])

  wider = [sign * (1e13 - 2.0), sign * (1e13 - 1.0)].sorted()
  expect_positions(Axis.new(wider, low_gain), wider, [0.0, 400.0])
}
