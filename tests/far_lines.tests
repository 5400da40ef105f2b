// Lines whose ends are far beyond the rest of the data, up to the 1e400 limit and past it.
import big { Integer }
import brokenaxis { Axis, BarPiece, LinePiece, Options, Point, Range, split_line }
import ./helpers { piece, point, position_on, to_nine_places }
import ./samples { Digits, Few, Zoom, plain_axis }

// It keeps 0 to 4 at positions 0 to 376, has a marker from 384 to 392, and draws 1e30 at 400.
fn huge_outlier_axis() -> Axis {
  Axis.new([0.0, 4.0, 1e30], Options { length: 400.0, max_breaks: 1, min_gain: 0.0 })
}

test "a line down from a huge outlier still reaches the small value" {
  expect split_line(plain_axis(), huge_outlier_axis(), point(10.0, 1e30), point(20.0, 2.0)) == [
    piece((10.0, 400.0, :tip), (10.0, 392.0, :cut)),
    piece((20.0, 384.0, :cut), (20.0, 188.0, :tip)),
  ]
}

test "a line to or from a huge outlier is cut at the right height near its other end" {
  x_axis =
    Axis.new([0.0, 4.0, 1e30], Options { length: 400.0, max_breaks: 1, min_gain: 0.0, margin: 0.0 })
  (near, far) = (point(0.0, 0.0), point(1e30, 1e30))
  expect split_line(x_axis, plain_axis(), near, far)
    == [piece((0.0, 0.0, :tip), (392.0, 4.0, :cut))]
  expect split_line(x_axis, plain_axis(), far, near)
    == [piece((392.0, 4.0, :cut), (0.0, 0.0, :tip))]
}

test "a line from an outlier of one axis to an outlier of the other only crosses two corners" {
  axis = huge_outlier_axis()
  expect to_nine_places(split_line(axis, axis, point(0.0, 1e30), point(1e30, 0.0))) == [
    piece((0.0, 400.0, :tip), (8.0, 392.0, :cut)),
    piece((392.0, 8.0, :cut), (400.0, 0.0, :tip)),
  ]
}

test "a line to an outlier of both axes has the same slope beyond the breaks" {
  axis = huge_outlier_axis()
  expect to_nine_places(split_line(axis, axis, point(0.0, 0.0), point(1e30, 1e30))) == [
    piece((0.0, 0.0, :tip), (384.0, 384.0, :cut)),
    piece((392.0, 392.0, :cut), (400.0, 400.0, :tip)),
  ]
}

test "a line whose ends are both far away still crosses the chart" {
  far = each(1e30, 8e307)
  expect split_line(plain_axis(), plain_axis(), point(-far, -far), point(far, far))
    == [piece((0.0, 0.0, :clipped), (1000.0, 1000.0, :clipped))]
}

test "an outlier can be 1e400 times the size of the other data" {
  axis = Axis.new([0.0, 4e-93, 4e307], Options { length: 400.0, max_breaks: 1, min_gain: 0.0 })
  expect to_nine_places(split_line(axis, axis, point(0.0, 0.0), point(4e307, 2e307)))
    == [piece((0.0, 0.0, :tip), (384.0, 192.0, :cut))]
}

// Its kept width is 1e-300, and it has three breaks.
fn tiny_axis_up_to(outlier: F64) -> Axis {
  options = Options { length: 400.0, max_breaks: 9, min_gain: 100.0 }
  Axis.new([1e-300, 2e-300, 1e-290, 1e-280, outlier], options)
}

fn diagonal_of(axis: Axis) -> List<LinePiece> {
  split_line(axis, axis, point(axis.low(), axis.low()), point(axis.high(), axis.high()))
}

test "past that limit a line is refused, and within it the line has just its true pieces" {
  expect diagonal_of(tiny_axis_up_to(1e300)) fails :line_too_long
  expect to_nine_places(diagonal_of(tiny_axis_up_to(1e90))) == [
    piece((0.0, 0.0, :tip), (336.0, 336.0, :cut)),
    piece((344.0, 344.0, :cut), (360.0, 360.0, :cut)),
    piece((368.0, 368.0, :cut), (384.0, 384.0, :cut)),
    piece((392.0, 392.0, :cut), (400.0, 400.0, :tip)),
  ]
}

test "a line that one axis shows whole has no such limit" {
  axis = tiny_axis_up_to(1e300)
  expect to_nine_places(split_line(axis, axis, point(1e-300, 1e-300), point(1e300, 2e-300))) == [
    piece((0.0, 0.0, :tip), (336.0, 0.0, :cut)),
    piece((344.0, 0.0, :cut), (360.0, 0.0, :cut)),
    piece((368.0, 0.0, :cut), (384.0, 0.0, :cut)),
    piece((392.0, 328.0, :cut), (400.0, 328.0, :tip)),
  ]
}

test "either axis can be past the limit, and other refusals go first" {
  (tiny, plain) = (tiny_axis_up_to(1e300), plain_axis())
  (from, to) = (point(0.0, 0.0), point(1e300, 1e300))
  expect split_line(tiny, plain, from, to) fails :line_too_long
  expect split_line(plain, tiny, to, from) fails :line_too_long

  expect split_line(tiny, tiny, from, point(1e300, F64.infinity())) fails :bad_end
  expect split_line(tiny, tiny, point(0.0, -1e308), point(1e300, 1e308)) fails :too_far_apart
}

type Power = Int where -320 <= it <= 307

test "at any size, a diagonal has just its true pieces, or else is past the limit and refused" (
  powers: [Power; 4],
  margin: Few,
) {
  // The kept width is the smallest power of ten, and each of the others is an outlier.
  options = Options { length: 400.0, max_breaks: 9, min_gain: 100.0, margin: F64(margin) }
  lowest = powers.min() else panic("empty")
  for highest in (lowest + 1)..=307 {
    // Right at the limit, rounding may decide.
    if highest - lowest == 400 { continue }

    outliers = powers.filter(power => lowest < power < highest) + [highest]
    range = Range { from: F64.from_decimal(1, lowest), to: F64.from_decimal(2, lowest) }
    axis = Axis.new(outliers.map(power => F64.from_decimal(1, power)), options, [range])
    if highest - lowest > 400 {
      expect diagonal_of(axis) fails :line_too_long
    } else {
      corners = axis.stretches.map(kept => (kept.start.round_to(9), kept.end.round_to(9)))
      expect to_nine_places(diagonal_of(axis)).map(it => (it.from.x, it.from.y, it.to.x, it.to.y))
        == corners.map(((start, end)) => (start, start, end, end))
    }
  }
}

// The rest of this file measures how far each piece is from the true line. It works in big
// integers, since a float loses a pixel's worth of value beside a huge one.

// A distance along an axis that's too small to matter.
const tolerance = 1e-6

table Remoteness | factor: F64 {
  near           | 1e3
  losing_margins | 1e14
  coarse         | 1e16
  huge           | 1e30
  largest        | 9e305
}

// A whole number.
data Far { digits: Digits, remoteness: Remoteness }

fn Far.value(self) -> F64 { F64(@digits) * @remoteness.factor }

// The largest outliers would overflow if they grew, and so would the scale of subnormal data.
type ZoomOut = Zoom where -1000 <= it.exponent <= 0

// One end of the line is at an item of the axis's data, or else at a stray value.
type Choice = Int where 0 <= it <= 4

// An axis, and a line's two values on it. They're all whole numbers, times the zoom.
data Side {
  ordinary: Digits,
  width: Few,
  outliers: [Far; 2],
  stray: Far,
  from: Choice,
  to: Choice,
  zoom: ZoomOut,
  max_breaks: Few,
  margin: Few,
}

fn Side.values(self) -> List<F64> {
  numbers = [
    F64(@ordinary),
    F64(@ordinary + @width + 1),
    @outliers[0].value(),
    @outliers[1].value(),
  ]
  numbers[..].map(number => number.ldexp(@zoom.exponent))
}

fn Side.value(self, choice: Choice) -> F64 {
  @values().get(choice) else @stray.value().ldexp(@zoom.exponent)
}

fn Side.axis(self) -> Axis {
  options = Options { length: 400.0, max_breaks: @max_breaks, min_gain: 0.0, margin: F64(@margin) }
  Axis.new(@values(), options)
}

// Returns a value less the one at the start of the line, without the zoom.
fn Side.past_start(self, value: F64) -> Integer {
  whole(value.ldexp(-@zoom.exponent)).sub(whole(@value(@from).ldexp(-@zoom.exponent)))
}

fn whole(number: F64) -> Integer { Integer.from_float(number) else panic("not finite") }

fn quotient(a: Integer, b: Integer) -> F64 { a.divide_to_float(b) else panic("too large") }

// What one stretch shows of the line's values. The other fields say where one item of its data is.
data Band { bar: BarPiece, past_start: Integer, position: F64, per_unit: F64 }

fn Side.bands(self) -> List<Band> {
  axis = @axis()
  axis.split_bar(@value(@from), @value(@to)).map(bar => {
    kept = axis.stretches.first_where(kept => kept.low <= bar.from.value <= kept.high)
      else panic("hidden")
    value = @values().sorted().first_where(value => kept.low <= value) else panic("empty")
    Band {
      bar,
      past_start: @past_start(value),
      position: position_on(axis, value),
      per_unit: axis.scale().ldexp(@zoom.exponent),
    }
  })
}

fn Band.has(self, position: F64) -> Bool {
  min(@bar.from.position, @bar.to.position) <= position <= max(@bar.from.position, @bar.to.position)
}

// The true line, as it would be drawn in one stretch of each axis if they went on for ever.
data TrueLine { column: Band, row: Band, right: F64, up: F64, offset: F64 }

fn TrueLine.new(column: Band, row: Band, run: Integer, rise: Integer) -> TrueLine {
  total = run.abs().add(rise.abs())
  (right, up) = (quotient(run, total) * column.per_unit, quotient(rise, total) * row.per_unit)
  length = right.hypot(up)
  cross = quotient(column.past_start.mul(rise).sub(row.past_start.mul(run)), total)
  offset =
    cross * min(column.per_unit, row.per_unit) * (max(column.per_unit, row.per_unit) / length)
  TrueLine { column, row, right: right / length, up: up / length, offset }
}

// Returns how far a point is to the right of the line.
fn TrueLine.distance_to(self, x: F64, y: F64) -> F64 {
  @offset + (x - @column.position) * @up - (y - @row.position) * @right
}

fn TrueLine.expect_drawn_by(self, here: [LinePiece]) {
  (across, upward) = (@column.bar, @row.bar)
  expect here.size <= 1

  // If it passes between two corners, it has to be drawn.
  corners = [
    @distance_to(across.from.position, upward.to.position),
    @distance_to(across.to.position, upward.from.position),
  ]

  if corners.any(distance => distance > tolerance)
      and corners.any(distance => distance < -tolerance) {
    expect here.size == 1
  }

  // What's drawn is on it, points the same way, and goes as far as the two stretches allow.
  for piece in here {
    expect @distance_to(piece.from.x, piece.from.y).abs() <= tolerance
    expect @distance_to(piece.to.x, piece.to.y).abs() <= tolerance
    expect (piece.to.x - piece.from.x) * @right + (piece.to.y - piece.from.y) * @up >= -tolerance
    expect piece.from.x == across.from.position or piece.from.y == upward.from.position
    expect piece.to.x == across.to.position or piece.to.y == upward.to.position
  }
}

fn expect_true_pieces(x: Side, y: Side) {
  from = Point { x: x.value(x.from), y: y.value(y.from) }
  to = Point { x: x.value(x.to), y: y.value(y.to) }
  if from == to { return }

  pieces = split_line(x.axis(), y.axis(), from, to)
  var in_order = List<LinePiece>()
  for column in x.bands() {
    for row in y.bands() {
      here = pieces.filter(piece => column.has(piece.from.x) and row.has(piece.from.y))
      TrueLine.new(column, row, x.past_start(to.x), y.past_start(to.y)).expect_drawn_by(here)
      in_order.extend(here)
    }
  }

  expect pieces == in_order
}

test "a line is drawn just where it is, however far away its ends are" (x: Side, y: Side) {
  for from in 0..=4 {
    for to in 0..=4 { expect_true_pieces(x, Side { ..y, from, to }) }
  }
}
