// Splits line segments at the breaks of two axes.

part of brokenaxis

// A pair of values.
pub data Point { x: F64, y: F64 }

// A pair of positions.
pub data LineEnd { x: F64, y: F64, edge: Edge }

// The part of a line that's in one stretch of each axis. It points the same way as the line.
pub data LinePiece { from: LineEnd, to: LineEnd }

// Returns the parts of a straight line that both axes show, in order from `from` to `to`. All of
// them have the same slope. For an axis that shouldn't be broken, set its max_breaks to 0.
pub fn split_line(x_axis: Axis, y_axis: Axis, from: Point, to: Point) -> List<LinePiece>
    fails Problem {
  spec is_measurable = can_measure(from.x, to.x) and can_measure(from.y, to.y)

  claim succeeds == (is_measurable and can_place(x_axis, y_axis, from, to))
  claim if fails problem {
    problem
      == if is_measurable {
        :line_too_long
      } else if from.is_finite() and to.is_finite() {
        :too_far_apart
      } else {
        :bad_end
      }
  }

  // No piece is drawn through a marker of either axis.
  claim if succeeds {
    every piece in result {
      x_axis.is_kept_between(piece.from.x, piece.to.x)
        and y_axis.is_kept_between(piece.from.y, piece.to.y)
    }
  }

  // A piece only stops at the line's own end, a marker or the end of an axis, and says which.
  claim if succeeds {
    every piece in result {
      is_true_line_end(x_axis, y_axis, piece.from, from)
        and is_true_line_end(x_axis, y_axis, piece.to, to)
    }
  }

  // An end that both axes show is a tip, just where position_of puts it.
  claim if succeeds and tip_at(x_axis, y_axis, from) is some(tip) {
    result.size > 0 and result[0].from == tip
  }

  claim if succeeds and tip_at(x_axis, y_axis, to) is some(tip) {
    result.size > 0 and result[result.size - 1].to == tip
  }

  // If one axis shows all of the line, then along the other it has just the pieces of a bar.
  claim if succeeds and y_axis.shows_all(min(from.y, to.y), max(from.y, to.y)) {
    goes_across_like(result, x_axis.split_bar(from.x, to.x))
  }

  claim if succeeds and x_axis.shows_all(min(from.x, to.x), max(from.x, to.x)) {
    goes_up_like(result, y_axis.split_bar(from.y, to.y))
  }

  if not (from.is_finite() and to.is_finite()) { fail :bad_end }
  if not (difference(from.x, to.x).is_finite() and difference(from.y, to.y).is_finite()) {
    fail :too_far_apart
  }

  // If one axis shows all of the line, the other alone decides which pieces it has.
  if (x_axis.is_dwarfed_by(from.x, to.x) or y_axis.is_dwarfed_by(from.y, to.y))
      and not (x_axis.has_in_one_stretch(from.x, to.x) or y_axis.has_in_one_stretch(from.y, to.y)) {
    fail :line_too_long
  }

  // Each axis splits the line's values as it would a bar's. That makes a grid, and the line has a
  // piece in each cell that it passes through.
  columns = x_axis.split_bar(from.x, to.x)
  rows = y_axis.split_bar(from.y, to.y)
  line = Line { x_axis, y_axis, course: Course.new(from.x, to.x, from.y, to.y) }
  var pieces = List<LinePiece>()
  for at, column in columns {
    invariant every piece in pieces {
      x_axis.is_kept_between(piece.from.x, piece.to.x)
        and y_axis.is_kept_between(piece.from.y, piece.to.y)
    }

    invariant every piece in pieces {
      is_true_line_end(x_axis, y_axis, piece.from, from)
        and is_true_line_end(x_axis, y_axis, piece.to, to)
    }

    invariant if at == 0 { pieces.size == 0 }
    invariant if at > 0 and tip_at(x_axis, y_axis, from) is some(tip) {
      pieces.size > 0 and pieces[0].from == tip
    }

    invariant if 0 < at == columns.size and tip_at(x_axis, y_axis, to) is some(tip) {
      pieces.size > 0 and pieces[pieces.size - 1].to == tip
    }

    invariant if y_axis.shows_all(min(from.y, to.y), max(from.y, to.y)) {
      goes_across_like(pieces, columns[..at])
    }

    invariant if at > 0 and x_axis.shows_all(min(from.x, to.x), max(from.x, to.x)) {
      goes_up_like(pieces, rows)
    }

    first = rows.partition_point(row => line.leaves_before(row, column))
    past_last = rows.partition_point(row => not line.enters_after(row, column))
    line.add_column(edit pieces, column, rows[first..max(first, past_last)])
  }

  pieces
}

fn Point.is_finite(self) -> Bool { @x.is_finite() and @y.is_finite() }

// This equals (a - b).abs(), in a form whose order the prover can follow.
fn difference(a: F64, b: F64) -> F64 { max(a, b) - min(a, b) }

// Whether a line's ends are over 1e400 kept widths apart, so that its Course could lose the digits
// that tell the stretches apart. The extra 1e-14 keeps rounding from refusing one at the limit.
fn Axis.is_dwarfed_by(self, from: F64, to: F64) -> Bool {
  claim result == @is_past_the_limit(from, to)

  not @is_flat() and difference(from, to) / 1e200 > @shared.width * 1.000_000_000_000_01e200
}

fn Axis.has_in_one_stretch(self, a: F64, b: F64) -> Bool {
  proved require a.is_finite(), b.is_finite()

  claim result == @shows_all(min(a, b), max(a, b))

  @stretch_showing(min(a, b), max(a, b)) is not none
}

// A line, and the axes that it's drawn on.
type Line { x_axis: read Axis, y_axis: read Axis, course: Course }

// Returns how much later the line reaches x than y. It's negative if the line reaches x first.
fn Line.lag(self, x: BarEnd, y: BarEnd) -> F64 {
  @course.lag(@x_axis.unrounded(x), @y_axis.unrounded(y))
}

// Returns the value that's really at the end of a piece of a bar.
fn Axis.unrounded(self, end: BarEnd) -> Unrounded {
  if end.edge is :tip { return Unrounded { value: end.value, error: 0.0 } }

  // The last stretch isn't searched, so it's the answer if no other is.
  others = @stretches[..@stretches.size - 1]
  stretch = @stretches[stretches_below(others, end.value)]
  Unrounded { value: end.value, error: layout.error_at(stretch, end.position, @shared) }
}

// Whether the line has left a row before it enters a column. Nothing is before or after a tip.
fn Line.leaves_before(self, row: BarPiece, column: BarPiece) -> Bool {
  row.to.edge is not :tip and column.from.edge is not :tip and @lag(column.from, row.to) > 0.0
}

// Whether the line only enters a row after it has left a column.
fn Line.enters_after(self, row: BarPiece, column: BarPiece) -> Bool {
  row.from.edge is not :tip and column.to.edge is not :tip and @lag(column.to, row.from) < 0.0
}

// Adds a piece for each of the rows that the line passes through in a column.
fn Line.add_column(self, edit pieces: List<LinePiece>, column: BarPiece, rows: [BarPiece]) {
  proved require column.is_placed(), every row in rows { row.is_placed() }
  spec before = old pieces.size

  claim pieces.size == before + rows.size and identical(pieces[..before], old pieces)
  claim every at, row in rows {
    comes_in_at(pieces[before + at].from, column, row)
      and comes_in_at(pieces[before + at].to, column.reversed(), row.reversed())
  }

  // A line leaves a cell where it would come in if it went the other way.
  for row in rows {
    pieces.push(LinePiece {
      from: @entry(column, row, (x, y) => @lag(x, y)),
      to: @entry(column.reversed(), row.reversed(), (x, y) => -@lag(x, y)),
    })
  }
}

fn BarPiece.reversed(self) -> BarPiece { BarPiece { from: @to, to: @from } }

// Returns where a line comes into a cell. That's through the side that it reaches last.
fn Line.entry(
  self,
  column: BarPiece,
  row: BarPiece,
  lag: pure fn(BarEnd, BarEnd) -> F64,
) -> LineEnd {
  (x, y) = (column.from, row.from)
  if x.edge is :tip and y.edge is :tip {
    return LineEnd { x: x.position, y: y.position, edge: :tip }
  }

  at_corner = lag(x, y)
  if y.edge is :tip or (x.edge is not :tip and at_corner >= 0.0) {
    LineEnd { x: x.position, y: @y_axis.crossing(row, at_corner, lag(x, row.to)), edge: x.edge }
  } else {
    LineEnd {
      x: @x_axis.crossing(column, at_corner, lag(column.to, y)),
      y: y.position,
      edge: y.edge,
    }
  }
}

// Returns where a line crosses a cell's side along this axis, from its lags at that side's ends.
fn Axis.crossing(self, side: BarPiece, at_from: F64, at_to: F64) -> F64 {
  claim if side.is_placed() { side.has(result) }

  (from, to) = (side.from.position, side.to.position)
  if at_from == 0.0 { return from }

  // A side that's clipped reaches an end of a flat axis, but its values are all in the middle.
  position = if @is_flat() {
    @length / 2.0
  } else {
    from + at_from / (at_from - at_to) * (to - from)
  }

  layout.confine(position, min(from, to), max(from, to))
}
