// Examples of the main step, the leads and the multiples, for numbers and times.
import brokenaxis { Axis, Options, Range, Unit }
import ./helpers { expect_ticks, from_zero, tick }
import ./samples { low_gain, single_value_axis, usual, with_outlier, working_days }

test "the step is the smallest that's long enough, and an outlier gets a tick of its own" {
  axis = with_outlier(943.0)
  expect_ticks(axis.ticks(40.0), from_zero(10, 5.0) + [tick(943.0, 400.0, 0.0, 1)])
  expect_ticks(axis.ticks(41.0), from_zero(5, 10.0) + [tick(943.0, 400.0, 0.0, 1)])
  expect_ticks(axis.ticks(1000.0), from_zero(1, 200.0))
}

test "a huge outlier gets just one" {
  outlier = each(1e20, 1e300, F64.max_value())
  expect_ticks(
    with_outlier(outlier).ticks(41.0),
    from_zero(5, 10.0) + [tick(outlier, 400.0, 0.0, 1)],
  )
}

test "a stretch with no multiple of the main step leads with a smaller one" {
  axis = Axis.new([], low_gain, [Range { from: 0.0, to: 44.0 }, Range { from: 941.0, to: 944.0 }])
  expect_ticks(axis.ticks(40.0), from_zero(9, 5.0) + [tick(942.0, 384.0, 2.0, 1)])
  expect_ticks(axis.ticks(20.0), from_zero(10, 5.0) + [tick(942.0, 384.0, 2.0, 1)])
}

fn two_outliers() -> Axis {
  Axis.new([500.0, 940.0], low_gain, [Range { from: 0.0, to: 44.0 }])
}

test "the highest lead goes before the others, and they go before the multiples" {
  highest = tick(940.0, 400.0, 0.0, 2)
  expect_ticks(two_outliers().ticks(40.0), from_zero(10, 5.0) + [highest])
  expect_ticks(
    two_outliers().ticks(20.0),
    from_zero(9, 5.0) + [tick(500.0, 376.0, 0.0, 1), highest],
  )
}

test "values are the nearest floats to their decimals" {
  ticks = Axis.new([-0.2, 0.7], Options { ..low_gain, length: 450.0 }).ticks(50.0)
  values = [-0.2, -0.1, 0.0, 0.1, 0.2, 0.3, 0.4, 0.5, 0.6, 0.7]
  expect_ticks(ticks, List.filled_by(10, at => tick(values[at], 50.0 * F64(at), 0.1, 0)))
  expect ticks[2].value.bits() == 0
}

// 9:00 on the first of the working days.
const first_morning = 1_799_033_400.0

test "times are round on the user's clock, in seconds or milliseconds" {
  (unit, second) = each((Unit.seconds, 1.0), (Unit.milliseconds, 1000.0))
  expected = List.filled_by(9, at => {
    time = first_morning + F64(at / 3 * 86_400 + at % 3 * 10_800)
    tick(time * second, 72.0 * F64(at), 10_800.0 * second, at / 3)
  })

  expect_ticks(working_days(second).ticks(60.0, unit, offset: 19_800), expected)
  expect expected[8].value == 1_799_227_800.0 * second
}

test "days with no midnight lead with their noons" {
  noons = [tick(1_799_044_200.0, 72.0, 43_200.0, 0), tick(1_799_217_000.0, 504.0, 43_200.0, 2)]
  expect_ticks(working_days(1.0).ticks(400.0, :seconds, offset: 19_800), noons)
}

test "with no offset, times are round in UTC" {
  positions = [60.0, 132.0, 276.0, 348.0, 492.0, 564.0]
  expected = List.filled_by(6, at => {
    tick(1_799_042_400.0 + F64(at / 2 * 86_400 + at % 2 * 10_800), positions[at], 10_800.0, at / 2)
  })

  expect_ticks(working_days(1.0).ticks(60.0, :seconds), expected)
}

test "times before 1970 are round too, on a clock that's behind UTC" {
  times = [-68_400.0, -46_800.0, -25_200.0, -3600.0]
  expected = List.filled_by(4, at => tick(times[at], 83.333_333 + 100.0 * F64(at), 21_600.0, 0))
  expect_ticks(Axis.new([-86_400.0, 0.0], usual).ticks(100.0, :seconds, offset: -18_000), expected)
}

// Expects a window of time to have a tick at each step. Both are given in milliseconds.
fn expect_even_ticks(unit: Unit, window: Int, step: Int) {
  start = 1_799_020_800_000
  exponent = if unit is :seconds { -3 } else { 0 }
  times = List.filled_by(window / step + 1, at => F64.from_decimal(start + at * step, exponent))
  ticks = Axis.new([times[0], times[times.size - 1]], usual).ticks(40.0, unit)

  expect ticks.map(it => it.value) == times
  for at, found in ticks {
    expect found.step == F64.from_decimal(step, exponent)
    expect found.position.is_near(400.0 * F64(at * step) / F64(window), 0.01)
  }
}

test "times get the next step, if rounding would make their ticks ragged" {
  (window, step) = each((10, 2), (200, 50))
  expect_even_ticks(:seconds, window, step)
}

test "otherwise they keep a step that's just as long as the spacing" {
  expect_even_ticks(:seconds, 1000, 100)
  expect_even_ticks(:milliseconds, 10, 1)
}

// Returns the main step of some times from 0 and a later range, where a millisecond is 40 long.
// Rounding draws 1799020800 only 39.997 from the next millisecond, and that 40.006 from its next.
fn step_beside(later: Range, early_until: F64, margin: F64) -> F64 {
  options = Options { ..low_gain, length: 368.0 + 2.0 * margin, margin }
  axis = Axis.new([], options, [Range { from: 0.0, to: early_until }, later])
  axis.ticks(39.999, :seconds)[0].step
}

test "multiples that crowd each other in a margin count, but not those across a marker" {
  later = Range { from: 1_799_020_800.001, to: 1_799_020_800.002 }
  expect step_beside(later, 0.008, 44.0) == 0.002
  expect step_beside(later, 0.008, 8.0) == 0.001
}

test "nor do those around a single point" {
  later = Range { from: 1_799_020_800.001, to: 1_799_020_800.001 }
  expect step_beside(later, 0.009, 44.0) == 0.001
  expect step_beside(Range { ..later, to: 1_799_020_800.0011 }, 0.0089, 44.0) == 0.001
}

test "plain numbers ignore an offset" {
  expect two_outliers().ticks(40.0, offset: 3) == two_outliers().ticks(40.0)
}

test "a step that falls short by under a millionth is long enough" {
  axis = Axis.new([0.0, 1.0], Options { ..low_gain, length: 999_999.0 })
  expect axis.ticks(999_999.999).map(it => it.step) == [1.0, 1.0]
  expect axis.ticks(1e6).map(it => it.step) == [2.0]
}

test "a spacing has to be finite, and at least a millionth of the length" {
  axis = each(two_outliers(), single_value_axis())
  expect axis.ticks(each(0.0, -1.0, 0.0003, F64.infinity(), F64.nan())) fails :bad_spacing
}

expect single_value_axis().ticks(0.0004).size == 1
expect Axis.new([0.0, 1.0], Options { ..low_gain, length: 1e-320 }).ticks(0.0) fails :bad_spacing

test "an offset has to be less than a day" {
  (unit, sign) = (each(Unit.all), each(1, -1))
  expect two_outliers().ticks(40.0, unit, sign * each(86_400, Int.max_value())) fails :bad_offset
  expect two_outliers().ticks(40.0, unit, sign * 86_399).size > 0
}

test "the main step has to be from 1e-300 to 1e300" {
  tiny = Axis.new([0.0, 4e-300], low_gain)
  expect tiny.ticks(51.0, each(Unit.all))[0].step == 1e-300
  expect tiny.ticks(50.0, each(Unit.all)) fails :step_too_small

  huge = Axis.new([0.0, 4e300], low_gain)
  expect huge.ticks(100.0)[0].step == 1e300
  expect huge.ticks(101.0) fails :step_too_large
  expect huge.ticks(86.4, :seconds)[0].step == 8.64e299
  expect huge.ticks(87.0, :seconds) fails :step_too_large
}

test "so does a lead's" {
  expect Axis.new([1.1e-300, 1.9e-300], low_gain).ticks(1000.0) fails :step_too_small
}

test "a step whose multiples crowd each other is passed over at those limits too" {
  tiny = Axis.new([1e-290, 1.000_000_000_5e-290], low_gain)
  expect tiny.ticks(39.9) fails :step_too_small
  expect tiny.ticks(40.0)[0].step == 1e-300

  // The middle multiple is drawn 0.000002 from the middle of the axis.
  huge = Axis.new([1.000_024_74e308, 1.000_024_76e308], low_gain)
  expect huge.ticks(200.000_197)[0].step == 1e300
  expect huge.ticks(200.000_199) fails :step_too_large
}

test "the step is right where the scale or a step's length would overflow" {
  expect Axis.new([0.0, 1e-100], Options { ..low_gain, length: 1e300 }).ticks(5e299)[0].step
    == 5e-101
  expect Axis.new([0.0, 1e10], Options { ..low_gain, length: 1e10 }).ticks(5e299)[0].step == 5e299
}
