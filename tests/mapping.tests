// How values and positions map to each other.
import brokenaxis { Axis, Options }
import ./helpers { position_on, value_on }
import ./samples { Chart, Tenths, outlier_axis }

const one_break = Options { length: 400.0, max_breaks: 1, min_gain: 100.0 }

test "values and positions map to each other on both sides of a break" {
  (value, position) = each((0.0, 0.0), (10.0, 20.0), (42.0, 84.0), (998.0, 96.0), (1000.0, 100.0))
  expect outlier_axis().position_of(value) == position
  expect outlier_axis().value_at(position) == value
}

test "what's hidden or off the axis maps to nothing" {
  expect outlier_axis().position_of(each(-0.1, 42.1, 997.9, 1000.1, F64.nan())) is none
  expect outlier_axis().value_at(each(-0.1, 84.1, 95.9, 100.1, F64.nan())) is none
}

test "an outlier of any size keeps its margin, and leaves the rest their room" {
  outlier = each(1e6, 1e20, 1e300, F64.max_value())
  axis = Axis.new([0.0, 2.0, 4.0, outlier], one_break)
  expect [0.0, 2.0, 4.0, outlier].map(value => axis.position_of(value))
    == [0.0, 188.0, 376.0, 400.0]
  expect axis.breaks().map(cut => (cut.start, cut.end)) == [(384.0, 392.0)]
  expect axis.value_at(400.0) == outlier
}

test "data is drawn at the shared scale, a margin away from any marker" (chart: Chart) {
  axis = chart.axis()
  if axis.low() == axis.high() { return }

  expect axis.position_of(axis.low()) == 0.0 and axis.position_of(axis.high()) == axis.length
  margin = chart.options().margin - 1e-9
  for value in chart.values() + chart.protected() + chart.ranges().map(range => range.to) {
    position = position_on(axis, value)
    expect axis.breaks().all(cut => position <= cut.start - margin or cut.end + margin <= position)

    // Walk up from the low end, through each stretch and marker below the value.
    var expected = 0.0, from = axis.low()
    for cut in axis.breaks().filter(cut => cut.high <= value) {
      expected += (cut.low - from) * axis.scale() + chart.options().marker
      from = cut.high
    }

    expect position.is_near(expected + (value - from) * axis.scale(), 1e-4)
  }
}

test "a position leads back to its value" (chart: Chart) {
  axis = chart.axis()
  for value in chart.values() + chart.protected() {
    back = value_on(axis, position_on(axis, value))
    expect back.is_near(value, 1e-9)
  }
}

test "a value leads back to its position" (chart: Chart, step: Tenths) {
  axis = chart.axis()
  position = axis.length * (F64(step) / 200.0)
  is_in_marker = axis.breaks().any(cut => cut.start < position < cut.end)
  expect (axis.value_at(position) is none) == is_in_marker
  if axis.low() < axis.high() and axis.value_at(position) is some(value) {
    expect position_on(axis, value).is_near(position, 1e-4)
  }
}
