// Axes whose data is all one single point.
import brokenaxis {
  Axis, BarEnd, BarPiece, LineEnd, LinePiece, Options, Point, Range, Tick, Unit, split_line,
}
import ./helpers { expect_positions, expect_ticks, piece, point, tick, to_nine_places }
import ./samples { Few, outlier_axis, plain_axis, single_value_axis, usual, with_outlier }

test "a single value has the whole axis" {
  axis = Axis.new([7.0, 7.0], usual)
  expect axis.stretches.map(s => (s.low, s.high, s.start, s.end)) == [(7.0, 7.0, 0.0, 400.0)]
}

test "a single value is drawn in the middle" {
  axis = single_value_axis()
  expect axis.position_of(7.0) == 200.0
  expect axis.value_at(each(0.0, 200.0, 400.0)) == 7.0
}

test "a single value has just its lead, and needs no step" {
  value = each(7.0, 5e-324, 1e308)
  ticks = Axis.new([value], usual).ticks(each(50.0, 1e308), each(Unit.all))
  expect_ticks(ticks, [tick(value, 200.0, 0.0, 0)])
}

test "an axis's single value can be pinned" {
  expect_ticks(single_value_axis().ticks(40.0, pinned: [7.0]), [tick(7.0, 200.0, 0.0, 0)])
}

test "a line crosses all of an axis with a single value, at the place where it has that value" {
  single = Axis.new([7.0], Options { length: 400.0, max_breaks: 0, min_gain: 0.0 })
  (from, to) = (point(0.0, 0.0), point(14.0, 14.0))
  expect split_line(single, plain_axis(), from, to)
    == [piece((0.0, 7.0, :clipped), (400.0, 7.0, :clipped))]
  expect split_line(plain_axis(), single, from, to)
    == [piece((7.0, 0.0, :clipped), (7.0, 400.0, :clipped))]
  expect split_line(single, single, from, to)
    == [piece((0.0, 0.0, :clipped), (400.0, 400.0, :clipped))]
  expect split_line(single, single, from, point(14.0, 15.0)) == []
}

fn flat_axis() -> Axis { Axis.new([0.3, 0.1 + 0.2, 0.3], usual) }

test "a flat series with a rounding error is drawn in the middle" {
  axis = flat_axis()
  expect axis.position_of(each(0.3, 0.1 + 0.2)) == 200.0
  expect (axis.low(), axis.high(), axis.scale()) == (0.3, 0.1 + 0.2, F64.infinity())
  expect axis.stretches.map(kept => (kept.start, kept.end)) == [(0.0, 400.0)]
  expect axis.value_at(each(0.0, 200.0, 400.0)) == 0.3
}

test "it has one tick, at its lowest value or at a pin" {
  lowest = Tick { value: 0.3, position: 200.0, step: 0.0, stretch: 0 }
  expect flat_axis().ticks(40.0) == [lowest]
  expect flat_axis().ticks(40.0, pinned: [0.1 + 0.2]) == [Tick { ..lowest, value: 0.1 + 0.2 }]
}

test "a bar ends in its middle" {
  from = BarEnd { value: 0.3, position: 0.0, edge: :clipped }
  to = BarEnd { value: 0.1 + 0.2, position: 200.0, edge: :tip }
  expect flat_axis().split_bar(0.0, 0.1 + 0.2) == [BarPiece { from, to }]
}

test "its line is level, on both sides of a break in the other axis" {
  x_axis = with_outlier(943.0)
  (from, to) = (Point { x: 12.0, y: 0.3 }, Point { x: 943.0, y: 0.1 + 0.2 })
  pieces = split_line(x_axis, flat_axis(), from, to)
  expect pieces.map(piece => (piece.from.x, piece.from.y, piece.to.x, piece.to.y))
    == [(96.0, 200.0, 384.0, 200.0), (392.0, 200.0, 400.0, 200.0)]
}

test "two floats in a row have just one tick" {
  ticks = Axis.new([0.3, 0.1 + 0.2], usual).ticks(50.0)
  expect_ticks(ticks, [tick(0.3, 200.0, 0.0, 0)])
}

test "a small difference that's real still fills the axis" {
  (low, high) = each((100.0, 100.000000001), (0.0, 1e-17))
  axis = Axis.new([low, high], usual)
  expect axis.position_of(low) == 0.0 and axis.position_of(high) == 400.0
}

test "an axis is flat up to a difference of exactly 1e-13 of its larger value" {
  sign = each(1.0, -1.0)
  point = [sign * (1e13 - 1.0), sign * 1e13]
  expect_positions(Axis.new(point, usual), point, [200.0, 200.0])

  wider = [sign * (1e13 - 2.0), sign * (1e13 - 1.0)].sorted()
  expect_positions(Axis.new(wider, usual), wider, [0.0, 400.0])
}

test "times since 1970 are flat within about 0.18 ms" {
  start = 1_799_020_800.0
  expect Axis.new([start, start + 0.000_17], usual).position_of(start) == 200.0
  expect Axis.new([start, start + 0.000_19], usual).position_of(start) == 0.0
}

test "a flat axis is never past the 1e400 limit on lines" {
  options = Options { length: 400.0, max_breaks: 0, min_gain: 0.0 }
  flat = Axis.new([1e-300, each(1e-300, 1.000_000_000_000_01e-300)], options)
  expect to_nine_places(split_line(flat, plain_axis(), point(-1e300, -1e3), point(1e300, 2e3)))
    == [piece((0.0, 500.0, :clipped), (400.0, 500.0, :clipped))]
}

test "so no line is refused for its length when both axes are flat" {
  flat = Axis.new([1e-300], usual)
  expect split_line(flat, flat, point(0.0, 0.0), point(1e300, 1e300))
    == [piece((0.0, 0.0, :clipped), (400.0, 400.0, :clipped))]
}

// At any normal size, this many floats in a row are within 1e-13 of it.
type Spread = Int where 0 <= it <= 450
type Significand = Int where 1 <= it <= 99
type Exponent = Int where -305 <= it <= 305

// The floats from a round number to a few steps above it.
data Cluster { digits: Significand, exponent: Exponent, is_negative: Bool, spread: Spread }

fn Cluster.value(self, steps: Int) -> F64 {
  lowest = F64.from_decimal(if @is_negative { -@digits } else { @digits }, @exponent)
  F64.from_ordered_bits(u64(i128(lowest.ordered_bits()) + steps))
}

test "any single point is drawn in the middle, with one tick" (
  cluster: Cluster,
  max_breaks: Few,
  unit: Unit,
) {
  (low, high) = (cluster.value(0), cluster.value(cluster.spread))
  ranges = [Range { from: cluster.value(cluster.spread / 3), to: low }]
  options = Options { length: 400.0, max_breaks, min_gain: 0.0 }
  axis = Axis.new([cluster.value(cluster.spread / 2)], options, ranges, protected: [high])

  expect (axis.low(), axis.high(), axis.scale()) == (low, high, F64.infinity())
  for steps in 0..=cluster.spread { expect axis.position_of(cluster.value(steps)) == 200.0 }
  for position in 0..=400 { expect axis.value_at(F64(position)) == low }
  for spacing in [0.0004, 40.0, 1e308] {
    expect axis.ticks(spacing, unit)
      == [Tick { value: low, position: 200.0, step: 0.0, stretch: 0 }]
  }
}

type Steps = Int where -20 <= it <= 470

test "a line that's cut within a single point is in the middle there, wherever it ends" (
  cluster: Cluster,
  from: Steps,
  to: Steps,
) {
  flat = Axis.new([cluster.value(0), cluster.value(cluster.spread)], usual)
  (first, last) = (cluster.value(from), cluster.value(to))
  across =
    split_line(outlier_axis(), flat, Point { x: 0.0, y: first }, Point { x: 1000.0, y: last })
  up = split_line(flat, outlier_axis(), Point { x: first, y: 0.0 }, Point { x: last, y: 1000.0 })

  // The other axis's marker starts 42 thousandths of the way along the line, and ends at 998.
  // These differences have so few digits that nothing rounds.
  var cuts = List<LineEnd>()
  for (along, position) in [(42.0, 84.0), (998.0, 96.0)] {
    thousandths = 1000.0 * (first - flat.low()) + along * (last - first)
    if 0.0 <= thousandths <= 1000.0 * (flat.high() - flat.low()) {
      cuts.push(LineEnd { x: position, y: 200.0, edge: :cut })
    }
  }

  expect cut_ends(across) == cuts
  expect cut_ends(up) == cuts.map(end => LineEnd { ..end, x: end.y, y: end.x })
}

fn cut_ends(pieces: [LinePiece]) -> List<LineEnd> {
  pieces.flat_map(piece => [piece.from, piece.to]).filter(end => end.edge is :cut)
}
