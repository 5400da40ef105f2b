// Compares Axis.new with a search of every set of gaps, in whole numbers so that nothing rounds.
import brokenaxis { Axis, Options, Range }
import ./helpers { position_on, value_on }
import ./samples { Few, SafeZoom, Span }

type Spot = Int where -60 <= it <= 60
type Item = value(Spot) | protect(Spot) | range(Spot, Few)

data World { items: [Item; 6], length: Few, marker: Few, margin: Few, max_breaks: Few }

fn World.axis_length(self) -> Int { 20 + 13 * @length }

fn World.break_cost(self) -> Int { (@marker + 1) + 2 * @margin }

// Every value is multiplied by value_factor, and every distance by length_factor.
fn World.axis(self, min_gain: F64, value_factor: F64 = 1.0, length_factor: F64 = 1.0) -> Axis {
  var values = List<F64>(), ranges = List<Range>(), protected = List<F64>()
  for item in @items {
    match item {
      :value(spot) => values.push(F64(spot) * value_factor)
      :protect(spot) => protected.push(F64(spot) * value_factor)
      :range(spot, width) =>
        ranges.push(Range { from: F64(spot + width) * value_factor, to: F64(spot) * value_factor })
    }
  }

  options = Options {
    length: F64(@axis_length()) * length_factor,
    max_breaks: @max_breaks,
    min_gain: min_gain * length_factor,
    marker: F64(@marker + 1) * length_factor,
    margin: F64(@margin) * length_factor,
  }

  Axis.new(values, options, ranges, protected)
}

fn World.occupied(self) -> List<Span> {
  @items[..].map(item => match item {
    :value(spot) | :protect(spot) => Span { low: spot, high: spot }
    :range(spot, width) => Span { low: spot, high: spot + width }
  })
}

// A gap goes from the top of one item to the bottom of another, with nothing between them.
fn gaps_among(occupied: [Span]) -> List<Span> {
  var gaps = List<Span>()
  for below in occupied {
    for above in occupied {
      gap = Span { low: below.high, high: above.low }
      if gap.width() > 0 and occupied.all(span => span.high <= gap.low or gap.high <= span.low) {
        gaps.push_unique(gap)
      }
    }
  }

  gaps.sorted_by(gap => gap.low)
}

// A set of gaps to cut, and the room and the width that it leaves.
data Plan { cuts: List<Span>, room: Int, width: Int }

// Returns each plan that's within the limit on breaks, and leaves some room and some width.
fn World.plans(self) -> List<Plan> {
  occupied = @occupied()
  whole = occupied.flat_map(a => occupied.map(b => a.high - b.low)).max() else panic("empty")
  var sets = [List<Span>()] + List<List<Span>>()
  for gap in gaps_among(occupied) { sets = sets + sets.map(cuts => cuts + [gap]) }

  sets
    .map(cuts => Plan {
      cuts,
      room: @axis_length() - cuts.size * @break_cost(),
      width: whole - cuts.sum(cut => cut.width()),
    })
    .filter(plan => plan.cuts.size <= @max_breaks and plan.room > 0 and plan.width > 0)
}

// Gains are counted in these parts of a unit. No world is this wide, so no gain is ever exactly one
// part more than a whole number.
const parts = 1024

fn Plan.each_break_gains(self, cost: Int, min_parts: Int) -> Bool {
  @cuts.all(cut => {
    // At its turn, this gap and all that come after it are still there.
    uncut = @cuts.filter(other => (-other.width(), other.low) >= (-cut.width(), cut.low))
    room = @room + cost * uncut.size
    width = @width + uncut.sum(gap => gap.width())

    // This is the gain, times that width.
    gain = cut.width() * room - cost * width
    gain * 1000 > cost * width and gain * parts >= min_parts * width
  })
}

// Returns the allowed plan with the largest scale. Of equal ones, the first has the lowest gaps.
fn best_of(plans: [Plan], cost: Int, min_parts: Int) -> Plan {
  var best = plans[0]
  for plan in plans.filter(plan => plan.each_break_gains(cost, min_parts)) {
    if plan.room * best.width > best.room * plan.width { best = plan }
  }

  best
}

fn expect_cuts(axis: Axis, plan: Plan, value_factor: F64) {
  expect axis.breaks().size == plan.cuts.size
  for at, cut in axis.breaks() {
    expect F64(plan.cuts[at].low) <= cut.low / value_factor
    expect cut.high / value_factor <= F64(plan.cuts[at].high)
  }
}

test "for each min_gain, an axis has the allowed breaks that draw the data largest" (world: World) {
  plans = world.plans()

  // An axis with a single value has no scale to compare.
  if plans.is_empty() { return }

  for min_gain in 0..=world.axis_length() {
    best = best_of(plans, world.break_cost(), min_gain * parts)
    axis = world.axis(F64(min_gain))
    expect_cuts(axis, best, 1.0)
    expect axis.scale() == F64(best.room) / F64(best.width)
  }
}

test "so does an axis of tiny or huge numbers" (world: World, values: SafeZoom, lengths: SafeZoom) {
  plans = world.plans()
  if plans.is_empty() { return }

  (value_factor, length_factor) = (values.factor(), lengths.factor())
  for whole_gain in 0..=world.axis_length() {
    // At these sizes a gain is rounded, so it's only asked about where that can't matter.
    min_parts = whole_gain * parts + 1
    axis = world.axis(F64(min_parts) / F64(parts), value_factor, length_factor)
    expect_cuts(axis, best_of(plans, world.break_cost(), min_parts), value_factor)
  }
}

// The shared scale is only proved at ordinary sizes, so the others are compared with one of those.
test "tiny or huge numbers are drawn where ordinary ones are, and lead back" (
  world: World,
  values: SafeZoom,
  lengths: SafeZoom,
) {
  (value_factor, length_factor) = (values.factor(), lengths.factor())
  ordinary = world.axis(1.0 / F64(parts))
  extreme = world.axis(1.0 / F64(parts), value_factor, length_factor)
  for span in world.occupied() {
    for value in [F64(span.low), F64(span.low + span.high) / 2.0, F64(span.high)] {
      position = position_on(extreme, value * value_factor)
      expect (position / length_factor).is_near(position_on(ordinary, value), 1e-12)
      expect (value_on(extreme, position) / value_factor).is_near(value, 1e-12)
    }
  }
}
