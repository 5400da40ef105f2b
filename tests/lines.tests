// How lines are split on ordinary charts. far_lines.tests has those with huge outliers.
import brokenaxis { Axis, LineEnd, LinePiece, Point, split_line }
import ./helpers { piece, point, value_on }
import ./samples { Chart, Number, Tenths, outlier_axis, plain_axis }

test "a line is cut where it crosses a break in x" {
  expect split_line(outlier_axis(), plain_axis(), point(0.0, 0.0), point(1000.0, 500.0)) == [
    piece((0.0, 0.0, :tip), (84.0, 21.0, :cut)),
    piece((96.0, 499.0, :cut), (100.0, 500.0, :tip)),
  ]
}

test "a falling line is cut where it crosses a break in y" {
  expect split_line(plain_axis(), outlier_axis(), point(0.0, 1000.0), point(500.0, 0.0)) == [
    piece((0.0, 100.0, :tip), (1.0, 96.0, :cut)),
    piece((479.0, 84.0, :cut), (500.0, 0.0, :tip)),
  ]
}

test "a line can cross a break in each axis" {
  expect split_line(outlier_axis(), outlier_axis(), point(0.0, 0.0), point(40.0, 1000.0)).size == 2
  expect split_line(outlier_axis(), outlier_axis(), point(1000.0, 0.0), point(0.0, 1000.0))
    == [piece((100.0, 0.0, :tip), (96.0, 4.0, :cut)), piece((4.0, 96.0, :cut), (0.0, 100.0, :tip))]
}

test "upright and level lines, and single points, stay where they are" {
  axis = outlier_axis()
  expect split_line(axis, axis, point(5.0, 0.0), point(5.0, 1000.0)) == [
    piece((10.0, 0.0, :tip), (10.0, 84.0, :cut)),
    piece((10.0, 96.0, :cut), (10.0, 100.0, :tip)),
  ]
  expect split_line(axis, axis, point(0.0, 5.0), point(1000.0, 5.0)) == [
    piece((0.0, 10.0, :tip), (84.0, 10.0, :cut)),
    piece((96.0, 10.0, :cut), (100.0, 10.0, :tip)),
  ]
  expect split_line(axis, axis, point(5.0, 5.0), point(5.0, 5.0))
    == [piece((10.0, 10.0, :tip), (10.0, 10.0, :tip))]
  expect split_line(axis, axis, point(0.0, 500.0), point(1000.0, 500.0)) == []
}

test "a line that leaves the chart is clipped" {
  expect split_line(plain_axis(), plain_axis(), point(-100.0, 0.0), point(900.0, 2000.0))
    == [piece((0.0, 200.0, :clipped), (400.0, 1000.0, :clipped))]
}

test "a line that's hidden at both ends shows where it crosses a corner" {
  axis = outlier_axis()
  expect split_line(axis, axis, point(-10.0, 20.0), point(50.0, 80.0))
    == [piece((0.0, 60.0, :clipped), (24.0, 84.0, :cut))]
  expect split_line(axis, axis, point(0.0, 80.0), point(80.0, 0.0))
    == [piece((76.0, 84.0, :cut), (84.0, 76.0, :cut))]
}

test "a line that stops just at a corner has the x axis's edge" {
  (from, to) = (point(0.0, 0.0), point(84.0, 2000.0))
  expect split_line(outlier_axis(), plain_axis(), from, to)
    == [piece((0.0, 0.0, :tip), (84.0, 1000.0, :cut))]
  expect split_line(plain_axis(), outlier_axis(), from, point(to.y, to.x))
    == [piece((0.0, 0.0, :tip), (1000.0, 84.0, :clipped))]
}

test "a line that can't be measured is refused" {
  axis = plain_axis()
  bad = each(point(F64.nan(), 0.0), point(0.0, F64.infinity()))
  expect split_line(axis, axis, bad, point(0.0, 0.0)) fails :bad_end
  expect split_line(axis, axis, point(0.0, 0.0), bad) fails :bad_end
  expect split_line(axis, axis, point(-1e308, 0.0), point(1e308, 0.0)) fails :too_far_apart
  expect split_line(axis, axis, point(0.0, -1e308), point(0.0, 1e308)) fails :too_far_apart
}

// Returns a value of the chart's data, or else the number, which may be hidden or off the axis.
fn pick(chart: Chart, index: Tenths, number: Number?) -> F64 {
  values = chart.values()
  number?.value() else values[index % values.size]
}

fn line_among(across: Chart, up: Chart, picks: [(Tenths, Number?); 4]) -> (Point, Point) {
  from = point(pick(across, picks[0].0, picks[0].1), pick(up, picks[1].0, picks[1].1))
  to = point(pick(across, picks[2].0, picks[2].1), pick(up, picks[3].0, picks[3].1))
  (from, to)
}

test "a line's pieces are the parts of it that both axes show" (
  across: Chart,
  up: Chart,
  picks: [(Tenths, Number?); 4],
) {
  (x_axis, y_axis) = (across.axis(), up.axis())
  (from, to) = line_among(across, up, picks)
  pieces = split_line(x_axis, y_axis, from, to)

  // Its own ends are its tips, if they're shown.
  var tips = List<LineEnd>()
  for end in [from, to] {
    if x_axis.position_of(end.x) is some(x) and y_axis.position_of(end.y) is some(y) {
      tips.push(LineEnd { x, y, edge: :tip })
    }
  }

  ends = pieces.flat_map(part => [part.from, part.to])
  expect ends.filter(end => end.edge is :tip) == tips

  // It never turns back, and is only cut at a marker.
  for at in 1..ends.size {
    expect (ends[at].x - ends[at - 1].x) * (to.x - from.x).sign() >= -1e-9
    expect (ends[at].y - ends[at - 1].y) * (to.y - from.y).sign() >= -1e-9
  }

  for end in ends.filter(end => end.edge is :cut) {
    expect touches_marker(x_axis, end.x) or touches_marker(y_axis, end.y)
  }

  // Each point along it that's shown is on a piece.
  for step in 1..97 {
    along = F64(step) / 97.0
    x = x_axis.position_of(from.x + along * (to.x - from.x)) else continue
    y = y_axis.position_of(from.y + along * (to.y - from.y)) else continue
    expect pieces.any(part => distance_to(part, x, y) < 1e-3)
  }
}

test "each piece is on the line, and is only clipped at the end of an axis" (
  across: Chart,
  up: Chart,
  picks: [(Tenths, Number?); 4],
) {
  (x_axis, y_axis) = (across.axis(), up.axis())
  (from, to) = line_among(across, up, picks)
  if x_axis.low() == x_axis.high() or y_axis.low() == y_axis.high() { return }

  // This is the whole line at the axes' scales, as if they had no breaks.
  (x_scale, y_scale) = (x_axis.scale(), y_axis.scale())
  whole = piece((from.x * x_scale, from.y * y_scale, :tip), (to.x * x_scale, to.y * y_scale, :tip))
  for end in split_line(x_axis, y_axis, from, to).flat_map(part => [part.from, part.to]) {
    x = value_on(x_axis, end.x)
    y = value_on(y_axis, end.y)
    expect distance_to(whole, x * x_scale, y * y_scale) < 1e-3
    is_at_an_end = [0.0, x_axis.length].has(end.x) or [0.0, y_axis.length].has(end.y)
    expect end.edge is not :clipped or is_at_an_end
  }
}

fn touches_marker(axis: Axis, position: F64) -> Bool {
  axis.breaks().any(cut => position == cut.start or position == cut.end)
}

fn distance_to(part: LinePiece, x: F64, y: F64) -> F64 {
  (run, rise) = (part.to.x - part.from.x, part.to.y - part.from.y)
  squared = run * run + rise * rise
  projected = (x - part.from.x) * run + (y - part.from.y) * rise
  along = if squared == 0.0 { 0.0 } else { (projected / squared).clamp(0.0, 1.0) }
  (part.from.x + along * run - x).hypot(part.from.y + along * rise - y)
}
