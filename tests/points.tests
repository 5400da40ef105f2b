// Values that are so close together that they count as a single point.
import brokenaxis { Axis, Options, Range }
import ./helpers { position_on }
import ./samples { Few, Number, Span, Zoom }

test "copies that differ by rounding are drawn together, alone or beside any other value" (
  copies: [(Number, Few); 4],
  max_breaks: Few,
  min_gain: Few,
) {
  // Each number comes with a copy that's a few floats nearer to 0.
  pairs = copies[..].map(((number, steps)) => {
    var rounded = number.value()
    for _ in 0..steps { rounded = rounded.nextafter(0.0) }
    (number.value(), rounded)
  })

  options = Options { length: 400.0, max_breaks, min_gain: 30.0 * F64(min_gain) }
  axis = Axis.new(pairs.flat_map(((value, rounded)) => [value, rounded]), options)
  for (value, rounded) in pairs {
    position = position_on(axis, value)
    expect position.is_near(position_on(axis, rounded), 0.001)
  }
}

type Near = Int where -3 <= it <= 3

// Whole numbers near a multiple of 1e13, where a difference of a few may or may not be real.
data Item { cluster: Near, from: Near, to: Near, is_range: Bool }

const ten_trillion = 10_000_000_000_000

fn Item.spans(self) -> List<Span> {
  (low, high) =
    (@cluster * ten_trillion + min(@from, @to), @cluster * ten_trillion + max(@from, @to))
  if @is_range { return [Span { low, high }] }
  [Span { low, high: low }, Span { low: high, high }]
}

fn is_point(span: Span) -> Bool {
  i128(span.width()) * ten_trillion <= max(span.low.abs(), span.high.abs())
}

// Follows the rules in README.md in whole numbers, on an axis of 400 where a break costs 24.
// Returns the data that each stretch has.
fn stretches_by_the_rules(occupied: [Span], max_breaks: Size, min_gain: Int) -> List<Span> {
  sorted = occupied.sorted_by(span => span.low)
  var gaps = List<Span>(), reach = sorted[0].low
  for span in sorted {
    if span.low > reach { gaps.push(Span { low: reach, high: span.low }) }
    reach = max(reach, span.high)
  }

  var stretches: List<Span> = [Span { low: sorted[0].low, high: reach }]
  for turn, gap in gaps.sorted_by(gap => (-gap.width(), gap.low)) {
    width = stretches.sum(kept => kept.width())
    gain_times_width = gap.width() * (400 - 24 * turn) - 24 * width
    gains_nothing = i128(gain_times_width) * 1000 <= 24 * width
    if turn == max_breaks or gains_nothing or gain_times_width < min_gain * width { break }

    after_cut = stretches.flat_map(kept => if kept.low <= gap.low and gap.high <= kept.high {
      [Span { low: kept.low, high: gap.low }, Span { low: gap.high, high: kept.high }]
    } else {
      [kept]
    })

    if after_cut.all(kept => is_point(kept)) { break }
    stretches = after_cut
  }

  stretches
}

// Any larger, and the items would overflow.
type FiniteZoom = Zoom where it.exponent <= 970

test "gaps are cut until only single points would be left" (
  items: [Item; 4],
  count: Few,
  zoom: FiniteZoom,
  max_breaks: Few,
) {
  occupied = items[..count % 4 + 1].flat_map(item => item.spans())
  size = zoom.factor()
  ranges = occupied.map(span => Range { from: F64(span.low) * size, to: F64(span.high) * size })

  // A gain is rounded at extreme sizes, so min_gain is one that no gap comes very close to.
  for min_gain in [1, 41, 101, 197] {
    expected = stretches_by_the_rules(occupied, max_breaks, min_gain)
    axis = Axis.new([], Options { length: 400.0, max_breaks, min_gain: F64(min_gain) }, ranges)
    expect axis.stretches.size == expected.size
    for at, kept in axis.stretches {
      expect kept.low / size <= F64(expected[at].low) and F64(expected[at].high) <= kept.high / size
    }
  }
}
