// The terms that the claims about lines use.

part of brokenaxis

pub spec fn can_measure(a: F64, b: F64) -> Bool {
  a.is_finite() and b.is_finite() and (max(a, b) - min(a, b)).is_finite()
}

// Whether one axis shows all of a line, or else it's within the limit on both.
pub spec fn can_place(x_axis: Axis, y_axis: Axis, from: Point, to: Point) -> Bool {
  x_axis.shows_all(min(from.x, to.x), max(from.x, to.x))
    or y_axis.shows_all(min(from.y, to.y), max(from.y, to.y))
    or not (x_axis.is_past_the_limit(from.x, to.x) or y_axis.is_past_the_limit(from.y, to.y))
}

// Whether two values are over 1e400 kept widths apart, by 1e-14 of that. No F64 holds the factor.
pub spec fn Axis.is_past_the_limit(self, a: F64, b: F64) -> Bool {
  not is_single_point(@low(), @high())
    and (max(a, b) - min(a, b)) / 1e200 > @kept_width() * 1.000_000_000_000_01e200
}

// Whether an end is on one of the two sides that a line can come into a cell by, and has that
// side's edge. It's only a tip at their corner.
spec fn comes_in_at(end: LineEnd, column: BarPiece, row: BarPiece) -> Bool {
  is_on_x = end.x == column.from.position and end.edge == column.from.edge
  is_on_y = end.y == row.from.position and end.edge == row.from.edge
  column.has(end.x)
    and row.has(end.y)
    and if end.edge is :tip { is_on_x and is_on_y } else { is_on_x or is_on_y }
}

spec fn BarPiece.is_placed(self) -> Bool { @from.position.is_finite() and @to.position.is_finite() }

spec fn BarPiece.has(self, position: F64) -> Bool {
  min(@from.position, @to.position) <= position <= max(@from.position, @to.position)
}

// The end of a line at a point, if both axes show it.
pub spec fn tip_at(x_axis: Axis, y_axis: Axis, point: Point) -> LineEnd? {
  LineEnd { x: try x_axis.position_of(point.x), y: try y_axis.position_of(point.y), edge: :tip }
}

// Whether the end of a piece is where its edge says, for a line that goes on toward a point.
pub spec fn is_true_line_end(x_axis: Axis, y_axis: Axis, end: LineEnd, toward: Point) -> Bool {
  if end.edge is :tip {
    tip_at(x_axis, y_axis, toward) == end
  } else {
    x_axis.stops_at(end.x, end.edge, toward.x) or y_axis.stops_at(end.y, end.edge, toward.y)
  }
}

// Whether a line has the same pieces as a bar along the x axis, or below, along the y axis.
pub spec fn goes_across_like(line: [LinePiece], bar: [BarPiece]) -> Bool {
  line.size == bar.size and every at, piece in line {
    (piece.from.x, piece.from.edge) == (bar[at].from.position, bar[at].from.edge)
      and (piece.to.x, piece.to.edge) == (bar[at].to.position, bar[at].to.edge)
  }
}

pub spec fn goes_up_like(line: [LinePiece], bar: [BarPiece]) -> Bool {
  line.size == bar.size and every at, piece in line {
    (piece.from.y, piece.from.edge) == (bar[at].from.position, bar[at].from.edge)
      and (piece.to.y, piece.to.edge) == (bar[at].to.position, bar[at].to.edge)
  }
}
