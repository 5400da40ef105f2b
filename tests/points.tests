// Which gaps are cut beside values so close together that they count as a single point.
// flat.tests has the axes that are nothing but one such point.
import brokenaxis { Axis, Options, Range }
import ./helpers { expect_breaks_in, expect_positions, position_on }
import ./samples { Few, Number, Span, Zoom, low_gain }

test "a rounding error isn't left to fill the axis" {
  values = [0.0, 0.3, 0.1 + 0.2, 1.0]
  axis = Axis.new(values, low_gain)
  expect_breaks_in(axis, [(0.1 + 0.2, 1.0)])
  expect_positions(axis, values, [0.0, 376.0, 376.0, 400.0])
}

test "a small difference that's real may fill it" {
  axis = Axis.new([0.0, 0.3, 0.301, 1.0], low_gain)
  expect_breaks_in(axis, [(0.0, 0.3), (0.301, 1.0)])
  expect_positions(axis, [0.3, 0.301], [24.0, 376.0])

  expect_positions(Axis.new([0.0, 1e-17, 1.0], low_gain), [0.0, 1e-17], [0.0, 376.0])
}

test "so may a millisecond between two times" {
  times = [1_700_000_000_000.0, 1_700_000_000_001.0, 1_700_086_400_000.0]
  axis = Axis.new(times, low_gain)
  expect_breaks_in(axis, [(times[1], times[2])])
  expect_positions(axis, times, [0.0, 376.0, 400.0])
}

test "a range or a lower max_breaks keeps a small difference small" {
  values = [0.0, 0.3, 0.301, 1.0]
  with_range = Axis.new(values, low_gain, [Range { from: 0.0, to: 0.3 }])
  for axis in [with_range, Axis.new(values, Options { ..low_gain, max_breaks: 1 })] {
    expect_positions(axis, values, [0.0, 376.0 * 0.3 / 0.301, 376.0, 400.0])
  }
}

test "a difference of exactly 1e-13 of the larger value is a point, and no more is" {
  sign = each(1.0, -1.0)
  expect Axis.new([0.0, sign * (1e13 - 1.0), sign * 1e13], low_gain).breaks().size == 0
  expect Axis.new([0.0, sign * (1e13 - 2.0), sign * (1e13 - 1.0)], low_gain).breaks().size == 1
}

test "a gap that's kept for leaving only points ends the search" {
  // The gap of 1 would gain a little, if it had a turn.
  options = Options { ..low_gain, min_gain: 0.0, marker: 1e-12, margin: 0.0 }
  expect Axis.new([0.0, 1e13 - 1.0, 1e13], options).breaks().size == 0
}

test "copies that differ by rounding are drawn together, alone or beside any other value" (
  copies: [(Number, Few); 4],
  max_breaks: Few,
  min_gain: Few,
) {
  // Each number comes with a copy that's a few floats nearer to 0.
  pairs = copies[..].map(((number, steps)) => {
    var rounded = number.value()
    for _ in 0..steps { rounded = rounded.nextafter(0.0) }
    (number.value(), rounded)
  })

  options = Options { length: 400.0, max_breaks, min_gain: 30.0 * F64(min_gain) }
  axis = Axis.new(pairs.flat_map(((value, rounded)) => [value, rounded]), options)
  for (value, rounded) in pairs {
    position = position_on(axis, value)
    expect position.is_near(position_on(axis, rounded), 0.001)
  }
}

type Near = Int where -3 <= it <= 3

// Whole numbers near a multiple of 1e13, where a difference of a few may or may not be real.
data Item { cluster: Near, from: Near, to: Near, is_range: Bool }

const ten_trillion = 10_000_000_000_000

fn Item.spans(self) -> List<Span> {
  (low, high) =
    (@cluster * ten_trillion + min(@from, @to), @cluster * ten_trillion + max(@from, @to))
  if @is_range { return [Span { low, high }] }
  [Span { low, high: low }, Span { low: high, high }]
}

fn is_point(span: Span) -> Bool {
  i128(span.width()) * ten_trillion <= max(span.low.abs(), span.high.abs())
}

// Follows the rules in README.md in whole numbers, on an axis of 400 where a break costs 24.
// Returns the data that each stretch has.
fn stretches_by_the_rules(occupied: [Span], max_breaks: Size, min_gain: Int) -> List<Span> {
  sorted = occupied.sorted_by(span => span.low)
  var gaps = List<Span>(), reach = sorted[0].low
  for span in sorted {
    if span.low > reach { gaps.push(Span { low: reach, high: span.low }) }
    reach = max(reach, span.high)
  }

  var stretches: List<Span> = [Span { low: sorted[0].low, high: reach }]
  for turn, gap in gaps.sorted_by(gap => (-gap.width(), gap.low)) {
    width = stretches.sum(kept => kept.width())
    gain_times_width = gap.width() * (400 - 24 * turn) - 24 * width
    gains_nothing = i128(gain_times_width) * 1000 <= 24 * width
    if turn == max_breaks or gains_nothing or gain_times_width < min_gain * width { break }

    after_cut = stretches.flat_map(kept => if kept.low <= gap.low and gap.high <= kept.high {
      [Span { low: kept.low, high: gap.low }, Span { low: gap.high, high: kept.high }]
    } else {
      [kept]
    })

    if after_cut.all(kept => is_point(kept)) { break }
    stretches = after_cut
  }

  stretches
}

// Any larger, and the items would overflow.
type FiniteZoom = Zoom where it.exponent <= 970

test "gaps are cut until only single points would be left" (
  items: [Item; 4],
  count: Few,
  zoom: FiniteZoom,
  max_breaks: Few,
) {
  occupied = items[..count % 4 + 1].flat_map(item => item.spans())
  size = zoom.factor()
  ranges = occupied.map(span => Range { from: F64(span.low) * size, to: F64(span.high) * size })

  // A gain is rounded at extreme sizes, so min_gain is one that no gap comes very close to.
  for min_gain in [1, 41, 101, 197] {
    expected = stretches_by_the_rules(occupied, max_breaks, min_gain)
    axis = Axis.new([], Options { length: 400.0, max_breaks, min_gain: F64(min_gain) }, ranges)
    expect axis.stretches.size == expected.size
    for at, kept in axis.stretches {
      expect kept.low / size <= F64(expected[at].low) and F64(expected[at].high) <= kept.high / size
    }
  }
}
