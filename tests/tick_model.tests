// Compares the ticks with a slow model of the rules in README.md. It works in whole numbers of a
// small quantum, tries every step and every multiple, and measures each tick against all the
// others.
import brokenaxis { Axis, Options, Range, Stretch, Tick, Unit }
import ./helpers { position_on }
import ./samples { Digits, Few, Tenths }

// A quantum is 10^exponent in the values' unit. For times, it's a microsecond.
table Kind     | unit: Unit    | exponent: Int {
  fractions    | :numbers      | -6
  tiny         | :numbers      | -290
  huge         | :numbers      | 280
  seconds      | :seconds      | -6
  milliseconds | :milliseconds | -3
}

const second = 1_000_000

fn Kind.value(self, quanta: Int) -> F64 { F64.from_decimal(quanta, @exponent) }

fn round_numbers(decades: Int) -> List<Int> {
  List.filled_by(3 * decades, at => [1, 2, 5][at % 3] * 10.pow(at / 3))
}

fn Kind.steps(self) -> List<Int> {
  if @unit is :numbers { return round_numbers(18) }

  on_a_dial: List<Int> = [1, 2, 5, 10, 15, 30]
  hours: List<Int> = [1, 2, 3, 6, 12]
  round_numbers(6)
    + on_a_dial.map(count => count * second)
    + on_a_dial.map(count => count * 60 * second)
    + hours.map(count => count * 3600 * second)
    + round_numbers(7).map(count => count * 86_400 * second)
}

// A range that starts at a round number, or a little way from one.
data Item { start: Digits, remoteness: Few, nudge: Digits, width: Few }

type Offset = Int where -86_399 <= it <= 86_399
type Power = Int where 4 <= it <= 9

data Case {
  kind: Kind,
  offset: Offset,
  power: Power,
  items: [Item; 5],
  count: Few,
  max_breaks: Few,
  margin: Few,
  // So many of the items are measured from `recently`, and the rest from 0.
  recent_items: Few,
}

// A time in 2027. As a float, a value that's this large is rounded by up to 0.2 quanta.
const recently = 1_799_020_800 * second

fn Case.spans(self) -> List<(Int, Int)> {
  List.filled_by(min(@count + 1, 5), at => {
    item = @items[at]
    origin = if at < @recent_items { recently } else { 0 }
    low = origin + (item.start * 10.pow(item.remoteness / 2) + item.nudge) * 10.pow(@power)
    (low, low + item.width * item.width * 10.pow(@power))
  })
}

fn Case.axis(self) -> Axis {
  ranges = @spans().map(((low, high)) => Range { from: @kind.value(low), to: @kind.value(high) })
  margin = 4.0 * F64(@margin)
  Axis.new([], Options { length: 400.0, max_breaks: @max_breaks, min_gain: 1.0, margin }, ranges)
}

// Returns the multiples of a step from low to high.
fn Case.multiples(self, step: Int, low: Int, high: Int) -> List<Int> {
  ahead = if @kind.unit is :numbers { 0 } else { @offset * second }
  first = (low + ahead).ceil_div(step)
  count = max((high + ahead).floor_div(step) - first + 1, 0)
  List.filled_by(count, at => (first + at) * step - ahead)
}

// Returns a lead and its step.
fn Case.lead(self, low: Int, high: Int, main: Int) -> (Int, Int) {
  if low == high { return (low, 0) }
  for step in @kind.steps().filter(step => step <= main).reversed() {
    if @multiples(step, low, high).min_by(at => ((2 * at - low - high).abs(), at)) is some(lead) {
      return (lead, step)
    }
  }

  panic("a quantum always has a multiple")
}

fn reaches(distance: F64, spacing: F64) -> Bool { distance > spacing - spacing / 1e6 }

// Returns the lowest and highest data in a stretch.
fn Case.data_in(self, stretch: Stretch) -> (Int, Int) {
  data = @spans().filter(span => stretch.low <= @kind.value(span.0) <= stretch.high)
  low = data.map(span => span.0).min() else panic("no data")
  high = data.map(span => span.1).max() else panic("no data")
  (low, high)
}

// Returns the multiples that a stretch shows, of a step that's long enough.
fn Case.multiples_in(self, axis: Axis, stretch: Stretch, step: Int) -> List<Int> {
  // A single value needs no step. Otherwise a margin is less than 100 steps wide.
  if axis.low() == axis.high() { return [] }

  (low, high) = @data_in(stretch)
  @multiples(step, low - step * 100, high + step * 100)
    .filter(multiple => stretch.low <= @kind.value(multiple) <= stretch.high)
}

fn Case.crowds_itself(self, axis: Axis, step: Int, spacing: F64) -> Bool {
  for stretch in axis.stretches {
    (low, high) = @data_in(stretch)
    if low == high { continue }

    positions =
      @multiples_in(axis, stretch, step).map(multiple => position_on(axis, @kind.value(multiple)))
    for at, position in positions {
      if positions[..at].any(earlier => not reaches(position - earlier, spacing)) { return true }
    }
  }

  false
}

fn Case.ticks_by_the_rules(self, axis: Axis, spacing: F64, pinned: [Int] = []) -> List<Tick> {
  long_enough = @kind.steps().filter(step => reaches(@kind.value(step) * axis.scale(), spacing))
  main = long_enough.first_where(step => not @crowds_itself(axis, step, spacing))
    else panic("no step will do")

  var leads = List<(Int, Int, Size)>(), others = List<(Int, Int, Size)>()
  for at, stretch in axis.stretches {
    (low, high) = @data_in(stretch)
    (lead, step) = @lead(low, high, main)
    leads.push((lead, step, at))
    for multiple in @multiples_in(axis, stretch, main) {
      if multiple != lead { others.push((multiple, main, at)) }
    }
  }

  if leads.size > 2 { leads.insert(1, leads.pop() else panic("no lead")) }

  var pins = List<(Int, Int, Size)>()
  for pin in pinned.sorted() {
    for at, stretch in axis.stretches {
      if stretch.low <= @kind.value(pin) <= stretch.high { pins.push((pin, 0, at)) }
    }
  }

  var kept = List<Tick>()
  for (quanta, step, stretch) in pins + leads + others {
    value = @kind.value(quanta)
    position = position_on(axis, value)
    if kept.all(other => reaches((other.position - position).abs(), spacing)) {
      kept.push(Tick { value, position, step: @kind.value(step), stretch })
    }
  }

  kept.sorted_by(tick => tick.value)
}

test "the ticks are those that the rules give" (case: Case, more_spacing: Tenths) {
  axis = case.axis()
  for spacing in [2.0, 9.5, 20.0, 40.0, 77.0, 1000.0, 3.0 + F64(more_spacing)] {
    expect axis.ticks(spacing, case.kind.unit, case.offset)
      == case.ticks_by_the_rules(axis, spacing)
  }
}

test "so are they when a step is just as long as the spacing" (case: Case) {
  // Narrow data that's far from 0 is rounded the most.
  narrow = Case { ..case, power: 4 }
  axis = narrow.axis()
  lengths = case.kind.steps().map(step => case.kind.value(step) * axis.scale())
  for spacing in lengths.filter(length => 2.0 <= length <= 400.0) {
    expect axis.ticks(spacing, case.kind.unit, case.offset)
      == narrow.ticks_by_the_rules(axis, spacing)
  }
}

// A value at or near the start of one of the ranges. It may be in the data, a margin or a break, or
// off the axis.
data Pin { span: Few, nudge: Digits, fineness: Few }

fn Case.quanta_of(self, pin: Pin) -> Int {
  spans = @spans()
  spans[pin.span % spans.size].0 + pin.nudge * 10.pow(@power - pin.fineness / 2)
}

test "so are the ticks with some pinned" (case: Case, pins: List<Pin>, more_spacing: Tenths) {
  axis = case.axis()
  pinned = pins.map(pin => case.quanta_of(pin))
  values = pinned.map(quanta => case.kind.value(quanta))
  for spacing in [2.0, 9.5, 40.0, 1000.0, 3.0 + F64(more_spacing)] {
    expect axis.ticks(spacing, case.kind.unit, case.offset, values)
      == case.ticks_by_the_rules(axis, spacing, pinned)
  }
}
