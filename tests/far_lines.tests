// Measures how far each piece is from the true line, on axes whose outliers have any size. It works
// in big integers, since a float loses a pixel's worth of value beside a huge one.
import big { Integer }
import brokenaxis { Axis, BarPiece, LinePiece, Options, Point, split_line }
import ./helpers { position_on }
import ./samples { Digits, Few, Zoom }

// A distance along an axis that's too small to matter.
const tolerance = 1e-6

table Remoteness | factor: F64 {
  near           | 1e3
  losing_margins | 1e14
  coarse         | 1e16
  huge           | 1e30
  largest        | 9e305
}

// A whole number.
data Far { digits: Digits, remoteness: Remoteness }

fn Far.value(self) -> F64 { F64(@digits) * @remoteness.factor }

// The largest outliers would overflow if they grew, and so would the scale of subnormal data.
type ZoomOut = Zoom where -1000 <= it.exponent <= 0

// One end of the line is at an item of the axis's data, or else at a stray value.
type Choice = Int where 0 <= it <= 4

// An axis, and a line's two values on it. They're all whole numbers, times the zoom.
data Side {
  ordinary: Digits,
  width: Few,
  outliers: [Far; 2],
  stray: Far,
  from: Choice,
  to: Choice,
  zoom: ZoomOut,
  max_breaks: Few,
  margin: Few,
}

fn Side.values(self) -> List<F64> {
  numbers = [
    F64(@ordinary),
    F64(@ordinary + @width + 1),
    @outliers[0].value(),
    @outliers[1].value(),
  ]
  numbers[..].map(number => number.ldexp(@zoom.exponent))
}

fn Side.value(self, choice: Choice) -> F64 {
  @values().get(choice) else @stray.value().ldexp(@zoom.exponent)
}

fn Side.axis(self) -> Axis {
  options = Options { length: 400.0, max_breaks: @max_breaks, min_gain: 0.0, margin: F64(@margin) }
  Axis.new(@values(), options)
}

// Returns a value less the one at the start of the line, without the zoom.
fn Side.past_start(self, value: F64) -> Integer {
  whole(value.ldexp(-@zoom.exponent)).sub(whole(@value(@from).ldexp(-@zoom.exponent)))
}

fn whole(number: F64) -> Integer { Integer.from_float(number) else panic("not finite") }

fn quotient(a: Integer, b: Integer) -> F64 { a.divide_to_float(b) else panic("too large") }

// What one stretch shows of the line's values. The other fields say where one item of its data is.
data Band { bar: BarPiece, past_start: Integer, position: F64, per_unit: F64 }

fn Side.bands(self) -> List<Band> {
  axis = @axis()
  axis.split_bar(@value(@from), @value(@to)).map(bar => {
    kept = axis.stretches.first_where(kept => kept.low <= bar.from.value <= kept.high)
      else panic("hidden")
    value = @values().sorted().first_where(value => kept.low <= value) else panic("empty")
    Band {
      bar,
      past_start: @past_start(value),
      position: position_on(axis, value),
      per_unit: axis.scale().ldexp(@zoom.exponent),
    }
  })
}

fn Band.has(self, position: F64) -> Bool {
  min(@bar.from.position, @bar.to.position) <= position <= max(@bar.from.position, @bar.to.position)
}

// The true line, as it would be drawn in one stretch of each axis if they went on for ever.
data TrueLine { column: Band, row: Band, right: F64, up: F64, offset: F64 }

fn TrueLine.new(column: Band, row: Band, run: Integer, rise: Integer) -> TrueLine {
  total = run.abs().add(rise.abs())
  (right, up) = (quotient(run, total) * column.per_unit, quotient(rise, total) * row.per_unit)
  length = right.hypot(up)
  cross = quotient(column.past_start.mul(rise).sub(row.past_start.mul(run)), total)
  offset =
    cross * min(column.per_unit, row.per_unit) * (max(column.per_unit, row.per_unit) / length)
  TrueLine { column, row, right: right / length, up: up / length, offset }
}

// Returns how far a point is to the right of the line.
fn TrueLine.distance_to(self, x: F64, y: F64) -> F64 {
  @offset + (x - @column.position) * @up - (y - @row.position) * @right
}

fn TrueLine.expect_drawn_by(self, here: [LinePiece]) {
  (across, upward) = (@column.bar, @row.bar)
  expect here.size <= 1

  // If it passes between two corners, it has to be drawn.
  corners = [
    @distance_to(across.from.position, upward.to.position),
    @distance_to(across.to.position, upward.from.position),
  ]

  if corners.any(distance => distance > tolerance)
      and corners.any(distance => distance < -tolerance) {
    expect here.size == 1
  }

  // What's drawn is on it, points the same way, and goes as far as the two stretches allow.
  for piece in here {
    expect @distance_to(piece.from.x, piece.from.y).abs() <= tolerance
    expect @distance_to(piece.to.x, piece.to.y).abs() <= tolerance
    expect (piece.to.x - piece.from.x) * @right + (piece.to.y - piece.from.y) * @up >= -tolerance
    expect piece.from.x == across.from.position or piece.from.y == upward.from.position
    expect piece.to.x == across.to.position or piece.to.y == upward.to.position
  }
}

fn expect_true_pieces(x: Side, y: Side) {
  from = Point { x: x.value(x.from), y: y.value(y.from) }
  to = Point { x: x.value(x.to), y: y.value(y.to) }
  if from == to { return }

  pieces = split_line(x.axis(), y.axis(), from, to)
  var in_order = List<LinePiece>()
  for column in x.bands() {
    for row in y.bands() {
      here = pieces.filter(piece => column.has(piece.from.x) and row.has(piece.from.y))
      TrueLine.new(column, row, x.past_start(to.x), y.past_start(to.y)).expect_drawn_by(here)
      in_order.extend(here)
    }
  }

  expect pieces == in_order
}

test "a line is drawn just where it is, however far away its ends are" (x: Side, y: Side) {
  for from in 0..=4 {
    for to in 0..=4 { expect_true_pieces(x, Side { ..y, from, to }) }
  }
}
