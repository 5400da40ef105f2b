// Which gaps are cut, by what they gain. points.tests has the rule on single points.
import brokenaxis { Axis, Options, Range }
import ./helpers { expect_breaks_in, expect_positions }
import ./samples { Digits, Few, SafeZoom, Tenths, low_gain, usual, with_outlier }

test "evenly spaced values aren't cut, however many breaks are allowed" {
  options = Options { ..low_gain, length: 1000.0, max_breaks: each(26, 28, 100) }
  expect Axis.new(List.filled_by(30, at => F64(at)), options).breaks().size == 0
}

test "nor are they once an outlier's gap is cut" {
  values = [0.0, 10.0, 20.0, 30.0, 40.0, 50.0, 1000.0]
  axis = Axis.new(values, Options { ..low_gain, max_breaks: each(1, 5, 9) })
  expect_breaks_in(axis, [(50.0, 1000.0)])
  expect_positions(axis, [10.0, 50.0, 1000.0], [75.2, 376.0, 400.0])
}

test "equal gaps are cut from the lowest up, if the first gains enough by itself" {
  values = [0.0, 25.0, 50.0, 75.0, 100.0]
  expect_breaks_in(Axis.new(values, Options { ..low_gain, max_breaks: 4, min_gain: 77.0 }), [])

  axis = Axis.new(values, Options { ..low_gain, max_breaks: 4, min_gain: 76.0 })
  expect_breaks_in(axis, [(0.0, 25.0), (25.0, 50.0), (50.0, 75.0)])
  expect_positions(axis, [25.0, 50.0, 75.0, 100.0], [24.0, 48.0, 72.0, 400.0])
}

test "rounding decides between gaps that are only equal as decimals" {
  options = Options { ..usual, max_breaks: 1, min_gain: 50.0 }
  whole = Axis.new([0.0, 1.0, 2.0, 3.0, 4.0], options)
  expect_breaks_in(whole, [(0.0, 1.0)])
  expect whole.breaks().map(cut => (cut.start, cut.end)) == [(8.0, 16.0)]

  tenths = Axis.new([0.0, 0.1, 0.2, 0.3, 0.4], options)
  expect_breaks_in(tenths, [(0.3, 0.4)])
  expect tenths.breaks().map(cut => (cut.start, cut.end)) == [(384.0, 392.0)]
}

test "a gap that gains next to nothing isn't cut, in whole numbers or in tenths" {
  // The first gap gains 0, 0.02 or 0.1, against a limit of 0.024.
  (length, breaks) = each((240.0, 0), (240.2, 0), (241.0, 9))
  parts = each(1.0, 10.0)
  values = List.filled_by(11, at => F64(at) / parts)
  expect Axis.new(values, Options { length, max_breaks: 20, min_gain: 0.0 }).breaks().size == breaks
}

test "in any unit, evenly spaced decimals are cut just if that gains over a thousandth of its cost" (
  first: Digits,
  exponent: Digits,
  more_gaps: Few,
  marker: Tenths,
  margin: Tenths,
  lengths: SafeZoom,
) {
  gaps = 2 + more_gaps
  values = List.filled_by(gaps + 1, at => F64.from_decimal(first + at, exponent))
  tenth = F64(0.1).ldexp(lengths.exponent)
  cost = F64(marker + 1 + 2 * margin) * tenth

  // The first gap gains so many millionths of its cost, and each later one gains more.
  for millionths in [0, 1, 999, 1001, 5000] {
    options = Options {
      length: F64(gaps) * cost * (1.0 + F64(millionths) / 1e6),
      max_breaks: gaps,
      min_gain: 0.0,
      marker: F64(marker + 1) * tenth,
      margin: F64(margin) * tenth,
    }

    expect Axis.new(values, options).breaks().size == if millionths > 1000 { gaps - 1 } else { 0 }
  }
}

test "a gap is measured with the wider ones cut" {
  ranges = [Range { from: 0.0, to: 50.0 }]
  axis = Axis.new([1000.0, 1e6], Options { ..low_gain, min_gain: 200.0 }, ranges)
  expect_breaks_in(axis, [(50.0, 1000.0), (1000.0, 1e6)])
  expect_positions(axis, [50.0, 1000.0, 1e6], [352.0, 376.0, 400.0])
}

test "equal nights are all cut if the first gains enough, and otherwise none is" {
  days = List.filled_by(5, day => Range { from: F64(24 * day + 9), to: F64(24 * day + 17) })
  options = Options { length: 1040.0, max_breaks: 10, min_gain: 136.0 }
  axis = Axis.new([], options, days)
  expect_breaks_in(axis, [(17.0, 33.0), (41.0, 57.0), (65.0, 81.0), (89.0, 105.0)])
  expect axis.scale().is_near(23.6, 1e-6)
  expect_positions(axis, [17.0, 33.0], [188.8, 212.8])

  expect_breaks_in(Axis.new([], Options { ..options, min_gain: 137.0 }, days), [])
}

test "a marker that can't fit means no breaks" {
  options = Options { ..usual, min_gain: 0.0, marker: each(384.0, 400.0, F64.max_value()) }
  expect Axis.new([0.0, 1.0, 1e30], options).breaks() == []
}

test "on an axis whose length is 1, a break needs a smaller marker and margin than the default" {
  options = Options { ..usual, length: 1.0, min_gain: 0.5 }
  expect with_outlier(943.0, options).breaks() == []

  axis = with_outlier(943.0, Options { ..options, marker: 0.02, margin: 0.02 })
  expect axis.breaks() is [cut] and cut.start.is_near(0.96, 1e-6) and cut.end.is_near(0.98, 1e-6)
  expect_positions(axis, [30.0], [0.6])
}

test "a break that gains exactly min_gain is made, and no other" {
  // The gap would take up 60, and the marker and margins take 10.
  values = [0.0, 20.0, 40.0, 100.0]
  options = Options { length: 100.0, max_breaks: 1, min_gain: 50.0, marker: 4.0, margin: 3.0 }
  expect Axis.new(values, options).breaks().size == 1
  expect Axis.new(values, Options { ..options, min_gain: options.min_gain.nextafter(99.0) })
      .breaks()
    == []
}
