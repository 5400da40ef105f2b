// How bars are split.
import brokenaxis { Axis, BarEnd, BarPiece, Edge, Options, Range }
import ./helpers { position_on }
import ./samples { Chart, Number, low_gain, outlier_axis, usual, with_outlier }

fn end(value: F64, position: F64, edge: Edge) -> BarEnd { BarEnd { value, position, edge } }

test "a bar within one stretch stays whole" {
  expect outlier_axis().split_bar(0.0, 40.0)
    == [BarPiece { from: end(0.0, 0.0, :tip), to: end(40.0, 80.0, :tip) }]
}

test "a bar is cut on both sides of a break" {
  expect outlier_axis().split_bar(0.0, 1000.0) == [
    BarPiece { from: end(0.0, 0.0, :tip), to: end(42.0, 84.0, :cut) },
    BarPiece { from: end(998.0, 96.0, :cut), to: end(1000.0, 100.0, :tip) },
  ]
}

test "a bar that points down, and leaves the axis at both ends, is clipped" {
  expect outlier_axis().split_bar(2000.0, -5.0) == [
    BarPiece { from: end(1000.0, 100.0, :clipped), to: end(998.0, 96.0, :cut) },
    BarPiece { from: end(42.0, 84.0, :cut), to: end(0.0, 0.0, :clipped) },
  ]
}

test "a bar that ends in a break is cut, and one that only reaches it isn't" {
  expect outlier_axis().split_bar(0.0, 500.0).map(piece => piece.to) == [end(42.0, 84.0, :cut)]
  expect outlier_axis().split_bar(0.0, 42.0).map(piece => piece.to) == [end(42.0, 84.0, :tip)]
}

test "a bar that's all hidden or off the axis has no pieces" {
  (from, to) = each((50.0, 900.0), (-9.0, -1.0), (1001.0, 1002.0))
  expect outlier_axis().split_bar(from, to) == []
}

test "a bar with no length has one piece, unless it's hidden" {
  tip = end(30.0, 240.0, :tip)
  expect with_outlier(943.0).split_bar(30.0, 30.0) == [BarPiece { from: tip, to: tip }]
  expect with_outlier(943.0).split_bar(500.0, 500.0) == []
}

test "a bar that points down across two breaks has its pieces from the top down" {
  axis = Axis.new([-900.0, 943.0], low_gain, [Range { from: 0.0, to: 44.0 }])
  expect axis.split_bar(943.0, -900.0) == [
    BarPiece { from: end(943.0, 400.0, :tip), to: end(942.0, 392.0, :cut) },
    BarPiece { from: end(45.0, 384.0, :cut), to: end(-1.0, 16.0, :cut) },
    BarPiece { from: end(-899.0, 8.0, :cut), to: end(-900.0, 0.0, :tip) },
  ]
}

test "with a margin of 0, a lone outlier's bar is no taller than the next one" {
  axis = with_outlier(943.0, Options { ..usual, margin: 0.0 })
  baseline = end(0.0, 0.0, :tip)
  expect axis.split_bar(0.0, 47.0) == [BarPiece { from: baseline, to: end(47.0, 392.0, :tip) }]
  expect axis.split_bar(0.0, 943.0) == [
    BarPiece { from: baseline, to: end(47.0, 392.0, :cut) },
    BarPiece { from: end(943.0, 400.0, :cut), to: end(943.0, 400.0, :tip) },
  ]
}

test "the bar of an outlier too large for its margin still shows past the marker" {
  axis = Axis.new([0.0, 4.0, 1e30], Options { length: 400.0, max_breaks: 1, min_gain: 0.0 })
  expect axis.split_bar(0.0, 1e30).last()
    == BarPiece { from: end(1e30, 392.0, :cut), to: end(1e30, 400.0, :tip) }
}

test "a bar's ends have to be finite" {
  bad = each(F64.nan(), F64.infinity())
  expect outlier_axis().split_bar(bad, 1.0) fails :bad_end
  expect outlier_axis().split_bar(1.0, bad) fails :bad_end
}

test "a bar between data is its pieces and the markers that it crosses" (chart: Chart) {
  axis = chart.axis()
  values = chart.values()
  (from, to) = (values[0], values[values.size - 1])
  pieces = axis.split_bar(from, to)
  var crossed = axis.breaks().filter(cut => min(from, to) <= cut.low and cut.high <= max(from, to))
  if from > to { crossed.reverse() }

  expect pieces.size == crossed.size + 1
  expect pieces[0].from == end(from, position_on(axis, from), :tip)
  expect pieces[crossed.size].to == end(to, position_on(axis, to), :tip)
  for at, cut in crossed {
    (below, above) = (end(cut.low, cut.start, :cut), end(cut.high, cut.end, :cut))
    expect (pieces[at].to, pieces[at + 1].from)
      == if from < to { (below, above) } else { (above, below) }
  }
}

test "any bar's pieces cover each of its values that's shown, once" (
  chart: Chart,
  from: Number,
  to: Number,
  probe: Number,
) {
  axis = chart.axis()
  pieces = axis.split_bar(from.value(), to.value())
  for value in chart.values() + [probe.value(), from.value(), to.value()] {
    is_shown = is_between(value, from.value(), to.value()) and axis.position_of(value) is not none
    covering = pieces.count(piece => is_between(value, piece.from.value, piece.to.value))
    expect covering == if is_shown { 1 } else { 0 }
  }
}

fn is_between(value: F64, a: F64, b: F64) -> Bool { min(a, b) <= value <= max(a, b) }
