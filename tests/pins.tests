// The ticks of pinned values.
import brokenaxis { Axis, Tick, Unit }
import ./helpers { expect_ticks, from_zero, tick }
import ./samples { low_gain, single_value_axis, with_outlier, working_days }

// Multiples of 5, in the first stretch of an axis that starts at 0 and whose scale is 8.
fn fives(values: [F64]) -> List<Tick> { values.map(value => tick(value, value * 8.0, 5.0, 0)) }

test "a pinned value gets a tick, and the multiples near it give way" {
  expect_ticks(
    with_outlier(943.0).ticks(40.0, pinned: [33.0]),
    from_zero(6, 5.0)
      + [tick(33.0, 264.0, 0.0, 0)]
      + fives([40.0, 45.0])
      + [tick(943.0, 400.0, 0.0, 1)],
  )
}

test "a pinned lead or multiple has one tick, with a step of 0" {
  var expected = from_zero(10, 5.0) + [tick(943.0, 400.0, 0.0, 1)]
  expected[4] = tick(20.0, 160.0, 0.0, 0)
  expect_ticks(with_outlier(943.0).ticks(40.0, pinned: [943.0, 20.0]), expected)
  expect_ticks(with_outlier(943.0).ticks(40.0, pinned: [20.0, 943.0, 20.0]), expected)
}

test "an outlier gives way to a pin across its marker" {
  expect_ticks(
    with_outlier(943.0).ticks(40.0, pinned: [47.0, 12.0]),
    fives([0.0, 5.0])
      + [tick(12.0, 96.0, 0.0, 0)]
      + fives([20.0, 25.0, 30.0, 35.0, 40.0])
      + [tick(47.0, 376.0, 0.0, 0)],
  )
}

test "even the lowest lead gives way to a pin, and -0 is pinned as 0" {
  axis = with_outlier(-943.0)
  above_zero = List.filled_by(9, at => tick(5.0 * F64(at + 1), 64.0 + 40.0 * F64(at), 5.0, 1))
  expect_ticks(axis.ticks(40.0), [tick(-943.0, 0.0, 0.0, 0)] + above_zero)

  ticks = axis.ticks(40.0, pinned: [each(0.0, -0.0)])
  expect_ticks(ticks, [tick(0.0, 24.0, 0.0, 1)] + above_zero)
  expect ticks[0].value.bits() == 0
  expect axis.ticks(40.0, pinned: [0.0, -0.0]) == ticks
}

test "a time is pinned in the axis's unit, whatever the clock's offset" {
  (unit, second) = each((Unit.seconds, 1.0), (Unit.milliseconds, 1000.0))
  axis = working_days(second)
  unpinned = axis.ticks(60.0, unit, offset: 19_800)
  second_day: List<Tick> = [
    tick(1_799_119_800.0 * second, 216.0, 10_800.0 * second, 1),
    tick(1_799_136_000.0 * second, 324.0, 0.0, 1),
  ]

  expect_ticks(
    axis.ticks(60.0, unit, offset: 19_800, pinned: [1_799_136_000.0 * second]),
    unpinned[..3] + second_day + unpinned[6..],
  )
}

test "of two pins that are too close, the lower is kept, even across a marker" {
  axis = with_outlier(943.0)
  (lower, higher) = each((33.0, 37.0), (0.3, 0.1 + 0.2), (47.0, 943.0))
  expect axis.ticks(40.0, pinned: [lower, higher]) == axis.ticks(40.0, pinned: [lower])
  expect axis.ticks(40.0, pinned: [higher, lower]) == axis.ticks(40.0, pinned: [lower])
}

test "pins that are just the spacing apart are all kept" {
  ticks = with_outlier(943.0).ticks(40.0, pinned: [38.0, 28.0, 33.0])
  expect ticks.filter(it => it.step == 0.0).map(it => it.value) == [28.0, 33.0, 38.0, 943.0]
}

test "a pin that's hidden or off the axis gets no tick, and takes no room" {
  axis = each(with_outlier(943.0), single_value_axis())
  unseen = each(F64.min_value(), -0.1, 48.1, 500.0, 941.9, 943.1, F64.max_value())
  expect axis.ticks(40.0, pinned: [unseen]) == axis.ticks(40.0)
}

test "a pin at the edge of a marker gets its tick" {
  pin = each(tick(48.0, 384.0, 0.0, 0), tick(942.0, 392.0, 0.0, 1))
  expect_ticks(with_outlier(943.0).ticks(40.0, pinned: [pin.value]), from_zero(9, 5.0) + [pin])
}

test "the first pinned value that isn't finite is refused" {
  axis = each(with_outlier(943.0), single_value_axis())
  expect axis.ticks(40.0, pinned: [33.0, F64.nan(), F64.infinity()]) fails :bad_pinned(1)
  expect axis.ticks(40.0, pinned: [500.0, 33.0, -F64.infinity()]) fails :bad_pinned(2)
}

test "a bad pin is reported after a bad spacing or offset, and before a bad step" {
  pinned = [33.0, F64.nan(), F64.infinity()]
  expect with_outlier(943.0).ticks(0.0, pinned: pinned) fails :bad_spacing
  expect with_outlier(943.0).ticks(40.0, offset: 86_400, pinned: pinned) fails :bad_offset

  (tiny, huge) = (Axis.new([0.0, 4e-300], low_gain), Axis.new([0.0, 4e300], low_gain))
  expect tiny.ticks(50.0, pinned: pinned) fails :bad_pinned(1)
  expect huge.ticks(101.0, pinned: pinned) fails :bad_pinned(1)
  expect tiny.ticks(50.0, pinned: [0.0]) fails :step_too_small
  expect huge.ticks(101.0, pinned: [0.0]) fails :step_too_large
}
