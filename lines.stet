// Splits line segments at the breaks of two axes.

part of brokenaxis

// A pair of values.
pub data Point { x: F64, y: F64 }

// A pair of positions.
pub data LineEnd { x: F64, y: F64, edge: Edge }

// The part of a line that's in one stretch of each axis. It points the same way as the line.
pub data LinePiece { from: LineEnd, to: LineEnd }

// Returns the parts of a straight line that both axes show, in order from `from` to `to`. All of
// them have the same slope. For an axis that shouldn't be broken, set its max_breaks to 0.
pub fn split_line(x_axis: Axis, y_axis: Axis, from: Point, to: Point) -> List<LinePiece>
    fails Problem {
  // No piece is drawn through a marker of either axis.
  claim if succeeds {
    every piece in result {
      x_axis.is_kept_between(piece.from.x, piece.to.x)
        and y_axis.is_kept_between(piece.from.y, piece.to.y)
    }
  }

  if not (from.is_finite() and to.is_finite()) { fail :bad_end }
  if not (difference(from.x, to.x).is_finite() and difference(from.y, to.y).is_finite()) {
    fail :too_far_apart
  }

  // The line is cut into columns by the x axis, and then each column by the y axis.
  var pieces = List<LinePiece>()
  for column in x_axis.split_bar(from.x, to.x) {
    enters = if column.from.edge is :tip { from.y } else { y_on_line(from, to, column.from.value) }
    leaves = if column.to.edge is :tip { to.y } else { y_on_line(from, to, column.to.value) }
    proof can_measure_within(from.y, to.y, enters, leaves)
    proof can_measure_within(0.0, x_axis.length, column.from.position, column.to.position)
    for row in y_axis.split_bar(enters, leaves) {
      pieces.push(LinePiece {
        from: line_end(column.from, row.from, column, enters, leaves),
        to: line_end(column.to, row.to, column, enters, leaves),
      })
    }
  }

  pieces
}

fn Point.is_finite(self) -> Bool { @x.is_finite() and @y.is_finite() }

fn y_on_line(from: Point, to: Point, x: F64) -> F64 {
  proved require can_measure(from.x, to.x), can_measure(from.y, to.y)

  interpolate(x, from.x, to.x, from.y, to.y)
}

fn difference(a: F64, b: F64) -> F64 { max(a, b) - min(a, b) }

pub spec fn can_measure(a: F64, b: F64) -> Bool {
  a.is_finite() and b.is_finite() and (max(a, b) - min(a, b)).is_finite()
}

proof fn can_measure_within(from: F64, to: F64, a: F64, b: F64) {
  require can_measure(from, to)
  require min(from, to) <= a <= max(from, to), min(from, to) <= b <= max(from, to)

  claim can_measure(a, b)

  prove 0.0 <= difference(a, b) <= max(a, b) - min(from, to) <= difference(from, to)
}

// Returns one end of a piece, in a column that the line enters and leaves at two y values. It's at
// the column's own end unless the y axis stops it sooner.
fn line_end(x: BarEnd, y: BarEnd, column: BarPiece, enters: F64, leaves: F64) -> LineEnd {
  proved require can_measure(enters, leaves), can_measure(column.from.position, column.to.position)

  if y.edge is :tip {
    return LineEnd { x: x.position, y: y.position, edge: x.edge }
  }

  position = interpolate(y.value, enters, leaves, column.from.position, column.to.position)
  LineEnd { x: position, y: y.position, edge: y.edge }
}

// Returns the number that's as far along from first to last as `at` is from `from` to `to`.
fn interpolate(at: F64, from: F64, to: F64, first: F64, last: F64) -> F64 {
  proved require can_measure(from, to), can_measure(first, last)

  claim min(first, last) <= result <= max(first, last)

  slope = Scale { width: difference(from, to), room: difference(first, last) }
  direction = if first <= last { 1.0 } else { -1.0 }

  // It measures from the nearer end, since the other may be an outlier that would swamp the answer.
  answer = if (at - from).abs() <= (to - at).abs() {
    first + direction * slope.distance_of((at - from).abs())
  } else {
    last - direction * slope.distance_of((to - at).abs())
  }

  layout.confine(answer, min(first, last), max(first, last))
}
