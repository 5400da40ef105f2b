// Splits line segments at the breaks of two axes.

part of brokenaxis

// A pair of values.
pub data Point { x: F64, y: F64 }

// A pair of positions.
pub data LineEnd { x: F64, y: F64, edge: Edge }

// The part of a line that's in one stretch of each axis. It points the same way as the line.
pub data LinePiece { from: LineEnd, to: LineEnd }

// Returns the parts of a straight line that both axes show, in order from `from` to `to`. All of
// them have the same slope. For an axis that shouldn't be broken, set its max_breaks to 0.
pub fn split_line(x_axis: Axis, y_axis: Axis, from: Point, to: Point) -> List<LinePiece>
    fails Problem {
  claim succeeds == (can_measure(from.x, to.x) and can_measure(from.y, to.y))
  claim if fails problem {
    problem == if from.is_finite() and to.is_finite() { :too_far_apart } else { :bad_end }
  }

  // No piece is drawn through a marker of either axis.
  claim if succeeds {
    every piece in result {
      x_axis.is_kept_between(piece.from.x, piece.to.x)
        and y_axis.is_kept_between(piece.from.y, piece.to.y)
    }
  }

  // An end that both axes show is a tip, just where position_of puts it.
  claim if succeeds and tip_at(x_axis, y_axis, from) is some(tip) {
    result.size > 0 and result[0].from == tip
  }

  claim if succeeds and tip_at(x_axis, y_axis, to) is some(tip) {
    result.size > 0 and result[result.size - 1].to == tip
  }

  // If one axis shows all of the line, then along the other it has just the pieces of a bar.
  claim if succeeds and y_axis.shows_all(min(from.y, to.y), max(from.y, to.y)) {
    goes_across_like(result, x_axis.split_bar(from.x, to.x))
  }

  claim if succeeds and x_axis.shows_all(min(from.x, to.x), max(from.x, to.x)) {
    goes_up_like(result, y_axis.split_bar(from.y, to.y))
  }

  if not (from.is_finite() and to.is_finite()) { fail :bad_end }
  if not (difference(from.x, to.x).is_finite() and difference(from.y, to.y).is_finite()) {
    fail :too_far_apart
  }

  // The line is cut into columns by the x axis, and then each column by the y axis.
  var pieces = List<LinePiece>()
  columns = x_axis.split_bar(from.x, to.x)
  for at, column in columns {
    invariant every piece in pieces {
      x_axis.is_kept_between(piece.from.x, piece.to.x)
        and y_axis.is_kept_between(piece.from.y, piece.to.y)
    }

    invariant if at == 0 { pieces.size == 0 }
    invariant if at > 0 and tip_at(x_axis, y_axis, from) is some(tip) {
      pieces.size > 0 and pieces[0].from == tip
    }

    invariant if 0 < at == columns.size and tip_at(x_axis, y_axis, to) is some(tip) {
      pieces.size > 0 and pieces[pieces.size - 1].to == tip
    }

    invariant if y_axis.shows_all(min(from.y, to.y), max(from.y, to.y)) {
      goes_across_like(pieces, columns[..at])
    }

    invariant if at > 0 and x_axis.shows_all(min(from.x, to.x), max(from.x, to.x)) {
      goes_up_like(pieces, y_axis.split_bar(from.y, to.y))
    }

    enters = if column.from.edge is :tip { from.y } else { y_on_line(from, to, column.from.value) }
    leaves = if column.to.edge is :tip { to.y } else { y_on_line(from, to, column.to.value) }
    proof can_measure_within(from.y, to.y, enters, leaves)
    proof can_measure_within(0.0, x_axis.length, column.from.position, column.to.position)
    add_column(edit pieces, column, y_axis.split_bar(enters, leaves), enters, leaves)
  }

  pieces
}

// Adds a piece for each row of a column that the line enters and leaves at two y values.
fn add_column(
  edit pieces: List<LinePiece>,
  column: BarPiece,
  rows: [BarPiece],
  enters: F64,
  leaves: F64,
) {
  proved require can_measure(enters, leaves), can_measure(column.from.position, column.to.position)
  spec before = old pieces.size

  claim pieces.size == before + rows.size and identical(pieces[..before], old pieces)
  claim every at, row in rows {
    is_in(pieces[before + at].from, column.from, row.from, column)
      and is_in(pieces[before + at].to, column.to, row.to, column)
  }

  for row in rows {
    pieces.push(LinePiece {
      from: line_end(column.from, row.from, column, enters, leaves),
      to: line_end(column.to, row.to, column, enters, leaves),
    })
  }
}

// Whether a piece ends at the height of y, and at x unless the y axis stops it sooner.
spec fn is_in(end: LineEnd, x: BarEnd, y: BarEnd, column: BarPiece) -> Bool {
  identical(end.y, y.position)
    and if y.edge is :tip {
      identical(end.x, x.position) and end.edge == x.edge
    } else {
      min(column.from.position, column.to.position)
          <= end.x
          <= max(column.from.position, column.to.position)
        and end.edge == y.edge
    }
}

fn Point.is_finite(self) -> Bool { @x.is_finite() and @y.is_finite() }

fn y_on_line(from: Point, to: Point, x: F64) -> F64 {
  proved require can_measure(from.x, to.x), can_measure(from.y, to.y)

  interpolate(x, from.x, to.x, from.y, to.y)
}

// This equals (a - b).abs(), in a form whose order the prover can follow.
fn difference(a: F64, b: F64) -> F64 { max(a, b) - min(a, b) }

pub spec fn can_measure(a: F64, b: F64) -> Bool {
  a.is_finite() and b.is_finite() and (max(a, b) - min(a, b)).is_finite()
}

proof fn can_measure_within(from: F64, to: F64, a: F64, b: F64) {
  require can_measure(from, to)
  require min(from, to) <= a <= max(from, to), min(from, to) <= b <= max(from, to)

  claim can_measure(a, b)

  prove 0.0 <= difference(a, b) <= max(a, b) - min(from, to) <= difference(from, to)
}

// Returns one end of a piece, in a column that the line enters and leaves at two y values. It's at
// the column's own end unless the y axis stops it sooner.
fn line_end(x: BarEnd, y: BarEnd, column: BarPiece, enters: F64, leaves: F64) -> LineEnd {
  proved require can_measure(enters, leaves), can_measure(column.from.position, column.to.position)

  if y.edge is :tip {
    return LineEnd { x: x.position, y: y.position, edge: x.edge }
  }

  position = interpolate(y.value, enters, leaves, column.from.position, column.to.position)
  LineEnd { x: position, y: y.position, edge: y.edge }
}

// Returns the number that's as far along from first to last as `at` is from `from` to `to`.
fn interpolate(at: F64, from: F64, to: F64, first: F64, last: F64) -> F64 {
  proved require can_measure(from, to), can_measure(first, last)

  claim min(first, last) <= result <= max(first, last)

  slope = Scale { width: difference(from, to), room: difference(first, last) }
  direction = if first <= last { 1.0 } else { -1.0 }

  // It measures from the nearer end, since the other may be an outlier that would swamp the answer.
  answer = if (at - from).abs() <= (to - at).abs() {
    first + direction * slope.distance_of((at - from).abs())
  } else {
    last - direction * slope.distance_of((to - at).abs())
  }

  layout.confine(answer, min(first, last), max(first, last))
}

// The end of a line at a point, if both axes show it.
pub spec fn tip_at(x_axis: Axis, y_axis: Axis, point: Point) -> LineEnd? {
  LineEnd { x: try x_axis.position_of(point.x), y: try y_axis.position_of(point.y), edge: :tip }
}

// Whether a line has the same pieces as a bar along the x axis, or below, along the y axis.
pub spec fn goes_across_like(line: [LinePiece], bar: [BarPiece]) -> Bool {
  line.size == bar.size and every at, piece in line {
    (piece.from.x, piece.from.edge) == (bar[at].from.position, bar[at].from.edge)
      and (piece.to.x, piece.to.edge) == (bar[at].to.position, bar[at].to.edge)
  }
}

pub spec fn goes_up_like(line: [LinePiece], bar: [BarPiece]) -> Bool {
  line.size == bar.size and every at, piece in line {
    (piece.from.y, piece.from.edge) == (bar[at].from.position, bar[at].from.edge)
      and (piece.to.y, piece.to.edge) == (bar[at].to.position, bar[at].to.edge)
  }
}
