// Shorthands and checks that the other tests share.
import brokenaxis { Axis, Edge, LineEnd, LinePiece, Point, Tick }

// Returns the position of a value that the axis has to show.
pub fn position_on(axis: Axis, value: F64) -> F64 {
  axis.position_of(value) else panic("{value} is hidden")
}

// Returns the value at a position that the axis has to keep.
pub fn value_on(axis: Axis, position: F64) -> F64 {
  axis.value_at(position) else panic("{position} is in a marker")
}

pub fn expect_positions(axis: Axis, values: [F64], positions: [F64]) {
  for at, value in values { expect position_on(axis, value).is_near(positions[at], 1e-6) }
}

// Each gap is given by the data at its two ends.
pub fn expect_breaks_in(axis: Axis, gaps: [(F64, F64)]) {
  expect axis.breaks().size == gaps.size
  for at, cut in axis.breaks() { expect gaps[at].0 <= cut.low and cut.high <= gaps[at].1 }
}

pub fn point(x: F64, y: F64) -> Point { Point { x, y } }

pub fn piece(from: (F64, F64, Edge), to: (F64, F64, Edge)) -> LinePiece {
  LinePiece {
    from: LineEnd { x: from.0, y: from.1, edge: from.2 },
    to: LineEnd { x: to.0, y: to.1, edge: to.2 },
  }
}

pub fn to_nine_places(pieces: [LinePiece]) -> List<LinePiece> {
  pieces.map(
    part => piece(
      (part.from.x.round_to(9), part.from.y.round_to(9), part.from.edge),
      (part.to.x.round_to(9), part.to.y.round_to(9), part.to.edge),
    )
  )
}

pub fn tick(value: F64, position: F64, step: F64, stretch: Size) -> Tick {
  Tick { value, position, step, stretch }
}

// So many ticks from 0, in the first stretch of an axis whose scale is 8.
pub fn from_zero(count: Size, step: F64) -> List<Tick> {
  List.filled_by(count, at => tick(F64(at) * step, F64(at) * step * 8.0, step, 0))
}

pub fn expect_ticks(actual: [Tick], expected: [Tick]) {
  expect actual.map(it => (it.value, it.step, it.stretch))
    == expected.map(it => (it.value, it.step, it.stretch))
  for at, found in actual { expect found.position.is_near(expected[at].position, 1e-6) }
}
