import ./gaps

// Returns the ends of the gaps that are cut on an axis of 100, where a break costs 10.
fn cuts_among(values: [F64], max_breaks: Size, min_gain: F64) -> List<(F64, F64)> {
  found = gaps.survey(values.map(value => Interval { low: value, high: value })) else panic("empty")
  budget = Budget { ruler: Ruler.new(100.0, 10.0, 0.0), max_breaks, min_gain }
  choose(found, budget).map(cut => (cut.low, cut.high))
}

test "the widest gaps are cut, up to the limit" {
  values = [0.0, 1.0, 30.0, 31.0, 99.0, 100.0]
  expect cuts_among(values, 0, 0.0) == []
  expect cuts_among(values, 1, 0.0) == [(31.0, 99.0)]
  expect cuts_among(values, 2, 0.0) == [(1.0, 30.0), (31.0, 99.0)]
}

test "a break that gains exactly what was asked for is made" {
  values = [0.0, 20.0, 40.0, 100.0]
  expect cuts_among(values, 1, 50.0) == [(40.0, 100.0)]
  expect cuts_among(values, 1, 50.001) == []
}

test "a break that only pays for itself isn't made" {
  expect cuts_among(List.filled_by(11, i => F64(i)), 5, 0.0) == []
}

test "breaks that only gain enough once the other is made aren't made" {
  values = [0.0, 1.0, 49.0, 50.0, 99.0, 100.0]
  expect cuts_among(values, 1, 60.0) == []
  expect cuts_among(values, 2, 60.0) == []
  expect cuts_among(values, 2, 39.0) == [(1.0, 49.0), (50.0, 99.0)]
}

test "the lower of two equal gaps is cut" {
  expect cuts_among([0.0, 1.0, 50.0, 99.0], 1, 0.0) == [(1.0, 50.0)]
}

test "some width is always kept" {
  expect cuts_among([0.0, 1000.0], 9, 0.0) == []
  expect cuts_among([0.0, 10.0, 1000.0], 9, 0.0) == [(10.0, 1000.0)]
}

test "a huge outlier doesn't drown the widths of the other gaps" {
  values = [0.0, 1.0, 2.0, 50.0, each(1e30, F64.max_value())]
  expect cuts_among(values, 3, 60.0) == [(2.0, 50.0), (50.0, values[4])]
}

type Small = Int where 0 <= it <= 60
type Few = Int where 0 <= it <= 7

// A scale in exact numbers.
data Ratio { room: Int, width: Int }

// The scale when some gaps are cut out of the whole, or none if the spec rules that choice out.
fn scale_if_allowed(cut_widths: [Int], whole: Int, cost: Int, min_gain: Int) -> Ratio? {
  var room = 100, width = whole
  for gap in cut_widths.sorted().reversed() {
    // At its turn, the gap takes up this much, divided by width.
    taken = gap * room
    if taken * 1000 <= cost * width * 1001 or taken < (cost + min_gain) * width { return none }
    room -= cost
    width -= gap
  }

  if room <= 0 or width <= 0 { return none }
  Ratio { room, width }
}

test "the choice is allowed, and no other set of gaps gives a larger scale" (
  steps: [(Small, Few); 7],
  count: Few,
  cost: Small,
  max_breaks: Few,
  min_gain: Small,
) {
  var occupied = [Interval { low: -1.0, high: -1.0 }] + List<Interval>(), widths = List<Int>()
  var reach = -1
  for (gap, width) in steps[..count] {
    if gap > 0 { widths.push(gap) }
    occupied.push(Interval { low: F64(reach + gap), high: F64(reach + gap + width) })
    reach += gap + width
  }

  whole = reach + 1
  budget = Budget { ruler: Ruler.new(100.0, F64(cost), 0.0), max_breaks, min_gain: F64(min_gain) }

  cuts = choose(gaps.survey(occupied) else panic("empty"), budget)
  if whole == 0 {
    expect cuts == []
    return
  }

  cut_widths = cuts.map(cut => cut.width().to_int() else panic("too wide"))
  chosen =
    scale_if_allowed(cut_widths, whole, cost, min_gain) else panic("the choice isn't allowed")
  expect cuts.size <= max_breaks

  for subset in 0..(1 << widths.size) {
    var others = List<Int>()
    for at, width in widths {
      if ((subset >> at) & 1) == 1 { others.push(width) }
    }

    if others.size <= max_breaks
        and scale_if_allowed(others, whole, cost, min_gain) is some(other) {
      expect other.room * chosen.width <= chosen.room * other.width
    }
  }
}
