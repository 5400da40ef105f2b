// The rules that hold exactly, on floats from the smallest to the largest.
import brokenaxis { Axis, Options, Point, Unit, split_line }
import ./helpers { position_on }
import ./samples { Digits, Few }

table Magnitude | factor: F64 {
  subnormal     | 5e-324
  tiny          | 1e-200
  one           | 1.0
  coarse        | 1e16
  huge          | 1e200
  largest       | 9e305
}

// A round number of some size, or a float that's a few steps above one.
data Odd { digits: Digits, magnitude: Magnitude, steps: Few }

fn Odd.value(self) -> F64 {
  var value = F64(@digits) * @magnitude.factor
  for _ in 0..@steps { value = value.nextafter(F64.infinity()) }
  value
}

type Portion = Int where 1 <= it <= 40

fn kept_width(axis: Axis, sorted: [F64]) -> F64 {
  axis.stretches.sum(kept => {
    inside = sorted.filter(value => kept.low <= value <= kept.high)
    inside[inside.size - 1] - inside[0]
  })
}

test "floats of any size keep their data, their order and their total" (
  data: [Odd; 5],
  size: Magnitude,
  marker: Portion,
  margin: Few,
  max_breaks: Few,
  stray: Odd,
) {
  values = data.map(odd => odd.value()).sorted()
  length = 101.0 * size.factor
  options = Options {
    length,
    max_breaks,
    min_gain: 0.0,
    marker: F64(marker) * size.factor,
    margin: F64(margin) * size.factor,
  }

  axis = Axis.new(values, options)
  markers = axis.breaks().map(cut => cut.end - cut.start)
  expect markers.all(each_marker => each_marker >= options.marker)
  expect axis.stretches.sum(kept => kept.end - kept.start) + markers.sum() == length

  positions = values.map(value => position_on(axis, value))
  expect positions.is_sorted()
  is_point = (values[4] - values[0]) * 1e13 <= max(-values[0], values[4])
  expect (positions[0], positions[4])
    == if is_point { (length / 2.0, length / 2.0) } else { (0.0, length) }
  expect positions.all(position => axis.value_at(position) is not none)

  expect axis.split_bar(values[0], values[4]).size == axis.stretches.size

  // A line is refused just if both axes split it and it's past the limit, to within rounding.
  top = Point { x: values[4], y: values[4] }
  is_split = axis.breaks().last() is some(cut) and not (cut.high <= stray.value() <= top.y)
  reach = max(top.x - values[0], (top.y - stray.value()).abs())
  excess = reach.log10() - kept_width(axis, values).log10() - 400.0
  pieces = split_line(axis, axis, Point { x: values[0], y: stray.value() }, top) catch problem {
    expect problem is :line_too_long and is_split and excess > -1e-12
    return
  }

  expect not is_split or excess < 1e-12
  expect pieces.last() is some(last) and last.to.edge is :tip
  expect pieces.last()?.to.x == positions[4] and pieces.last()?.to.y == positions[4]
}

test "among floats of any size, ticks are shown, apart, and leave no stretch without one nearby" (
  data: [Odd; 5],
  size: Magnitude,
  margin: Few,
  max_breaks: Few,
  portion: Portion,
  unit: Unit,
  offset: Digits,
) {
  values = data.map(odd => odd.value())
  options = Options {
    length: 101.0 * size.factor,
    max_breaks,
    min_gain: 0.0,
    marker: size.factor,
    margin: F64(margin) * size.factor,
  }

  axis = Axis.new(values, options)
  spacing = F64(portion) * size.factor
  ticks = axis.ticks(spacing, unit, offset * 871) catch problem {
    // Only data that's near one of the limits on a step can need one beyond it.
    expect match problem {
      :step_too_small => values.any(value => 0.0 < value.abs() < 1e-300)
      :step_too_large => values.any(value => value.abs() > 1e300)
      else => false
    }

    return
  }

  for at, tick in ticks {
    stretch = axis.stretches[tick.stretch]
    expect axis.position_of(tick.value) == tick.position
      and stretch.low <= tick.value <= stretch.high
    expect at == 0 or tick.position - ticks[at - 1].position >= spacing * 0.999_999
  }

  expect ticks[0].stretch == 0
  for stretch in axis.stretches {
    expect ticks.any(tick => stretch.start - spacing <= tick.position <= stretch.end + spacing)
  }
}
