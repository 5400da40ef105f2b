// What Axis.new refuses, and how it lays out the stretches and the markers.
import brokenaxis { Axis, Break, Options, Range }
import ./samples { Chart, outlier_axis }

const roomy = Options { length: 400.0, max_breaks: 3, min_gain: 200.0 }

test "an outlier's gap is cut, apart from a margin on each side" {
  axis = outlier_axis()
  expect axis.breaks() == [Break { low: 42.0, high: 998.0, start: 84.0, end: 96.0 }]
  expect (axis.low(), axis.high(), axis.scale()) == (0.0, 1000.0, 2.0)
  expect axis.stretches.map(kept => (kept.start, kept.end)) == [(0.0, 84.0), (96.0, 100.0)]
}

test "a protected value splits the gap that it's in" {
  options = Options { ..roomy, min_gain: 176.0 }
  axis = Axis.new([1000.0], options, [Range { from: 44.0, to: 0.0 }], protected: [500.0])
  expect axis.breaks().map(cut => (cut.low, cut.high)) == [(45.0, 499.0), (501.0, 999.0)]
}

test "a range is never cut, however long it is" {
  expect Axis.new([0.0, 1.0], roomy, [Range { from: 1.0, to: 1000.0 }]).breaks() == []
}

test "margins that round to the same value still leave a break" {
  // Floats are 2 apart here, so each margin of 1.8 rounds to the middle of the gap of 4.
  base = 1e16
  options = Options { length: 166.0, max_breaks: 2, min_gain: 0.0, marker: 1.0, margin: 32.0 }
  axis = Axis.new([base + 2.0, base + 6.0], options, [Range { from: 0.0, to: 2.0 }])
  expect axis.breaks()[1] == Break { low: base + 2.0, high: base + 6.0, start: 133.0, end: 134.0 }
}

test "data that can't be drawn is refused" {
  bad = each(F64.nan(), F64.infinity(), -F64.infinity())
  expect Axis.new([], roomy) fails :no_values
  expect Axis.new([1.0, bad], roomy) fails :bad_value(1)
  expect Axis.new([1.0], roomy, [Range { from: bad, to: 1.0 }]) fails :bad_range(0)
  expect Axis.new([1.0], roomy, [Range { from: 1.0, to: bad }]) fails :bad_range(0)
  expect Axis.new([1.0], roomy, protected: [bad]) fails :bad_protected(0)
  expect Axis.new([-1e308, 1e308], roomy) fails :too_far_apart
}

test "a refusal gives the index of the first bad item in its own list" {
  at = each(0..4)
  numbers = List.filled_by(4, index => if index < at { 1.0 } else { F64.nan() })
  ranges = numbers.map(number => Range { from: 0.0, to: number })
  good = [Range { from: 0.0, to: 1.0 }]
  expect Axis.new(numbers, roomy, good, [1.0]) fails :bad_value(index) and index == at
  expect Axis.new([1.0], roomy, ranges, [1.0]) fails :bad_range(index) and index == at
  expect Axis.new([1.0], roomy, good, numbers) fails :bad_protected(index) and index == at
}

test "a range or a protected value is enough for an axis" {
  expect Axis.new([], roomy, [Range { from: 2.0, to: 1.0 }]).high() == 2.0
  expect Axis.new([], roomy, protected: [3.0]).high() == 3.0
}

test "options that make no sense are refused" {
  bad = each(-1.0, F64.nan())
  expect Axis.new([1.0], Options { ..roomy, min_gain: bad }) fails :bad_min_gain
  for size in [bad, F64.infinity()] {
    expect Axis.new([1.0], Options { ..roomy, margin: size }) fails :bad_margin
  }

  for size in [bad, F64.infinity(), 0.0] {
    expect Axis.new([1.0], Options { ..roomy, length: size }) fails :bad_length
    expect Axis.new([1.0], Options { ..roomy, marker: size }) fails :bad_marker
  }
}

test "of several problems, the options' are reported in their order, and then the data's" {
  var options = Options { length: 0.0, max_breaks: 2, min_gain: -1.0, marker: 0.0, margin: -1.0 }
  expect Axis.new([], options) fails :bad_length
  options.length = 400.0
  expect Axis.new([], options) fails :bad_min_gain
  options.min_gain = 200.0
  expect Axis.new([], options) fails :bad_marker
  options.marker = 8.0
  expect Axis.new([], options) fails :bad_margin
  options.margin = 8.0
  expect Axis.new([], options) fails :no_values
}

test "an axis reaches from the lowest thing that it's given to the highest" (chart: Chart) {
  all = chart.values()
    + chart.protected()
    + chart.ranges().flat_map(range => [range.from, range.to])
  expect all.min() == chart.axis().low() and all.max() == chart.axis().high()
}

test "no break hides a value, a range or a protected value" (chart: Chart) {
  for cut in chart.axis().breaks() {
    expect not (chart.values() + chart.protected()).any(value => cut.low < value < cut.high)
    for range in chart.ranges() {
      expect max(range.from, range.to) <= cut.low or cut.high <= min(range.from, range.to)
    }
  }
}

test "each break gains the room that was asked for" (chart: Chart) {
  axis = chart.axis()
  kept = axis.stretches.sum(stretch => stretch.high - stretch.low)
  room = axis.stretches.sum(stretch => stretch.end - stretch.start)
  expect axis.breaks().size <= chart.max_breaks
  for cut in axis.breaks() {
    // Put the break back, and see how much room the rest of the data loses.
    options = chart.options()
    smaller_scale = (room + options.marker) / (kept + (cut.high - cut.low))
    gap = cut.high - cut.low + 2.0 * options.margin / axis.scale()
    gain = gap * smaller_scale - options.marker - 2.0 * options.margin
    expect gain >= options.min_gain - 1e-4
  }
}

test "all stretches share one scale, and all markers one size" (chart: Chart) {
  axis = chart.axis()
  if axis.low() == axis.high() { return }

  for kept in axis.stretches {
    expect ((kept.high - kept.low) * axis.scale()).is_near(kept.end - kept.start, 1e-4)
  }

  for cut in axis.breaks() {
    expect (cut.end - cut.start).is_near(chart.options().marker, 1e-12)
  }
}

fn expect_exact_total(axis: Axis, length: F64) {
  kept = axis.stretches.map(stretch => stretch.end - stretch.start)
  markers = axis.breaks().map(cut => cut.end - cut.start)
  expect markers.all(marker => marker > 0.0)
  expect (kept + markers).sum() == length
  expect (kept + markers).reversed().sum() == length
}

test "the stretches and markers add up exactly to the axis" (chart: Chart) {
  expect_exact_total(chart.axis(), chart.options().length)
}

// Makes a size that Options allows out of any float.
fn as_size(number: F64) -> F64 {
  if number.is_finite() and number != 0.0 { number.abs() } else { 1.0 }
}

test "they add up for floats of any size" (all: List<F64>, length: F64, marker: F64, margin: F64) {
  values = all.filter(value => value.is_finite())
  options = Options {
    length: as_size(length),
    max_breaks: 4,
    min_gain: 0.0,
    marker: as_size(marker),
    margin: if margin == 0.0 { margin } else { as_size(margin) },
  }

  is_too_wide = values.any(a => values.any(b => a - b == F64.infinity()))
  axis = Axis.new(values, options) catch problem {
    expect problem == if is_too_wide { :too_far_apart } else { :no_values }
    expect is_too_wide or values.is_empty()
    return
  }

  expect_exact_total(axis, options.length)
}
