// Chooses up to a million ticks, and the leads of a hundred thousand stretches, at extreme sizes.
// Then pins up to a million values.
import brokenaxis { Axis, Options, Range, Tick, Unit }
import ./checks { insist }

const many = 100_000

fn timed_ticks(
  name: Str,
  axis: Axis,
  spacing: F64,
  unit: Unit = :numbers,
  pinned: [F64] = [],
) -> List<Tick> {
  started = Clock.monotonic()
  ticks = axis.ticks(spacing, unit, offset: 19_800, pinned: pinned)
  Log.line("{name}: {ticks.size} ticks in {Clock.monotonic() - started}")

  for at, tick in ticks {
    insist(axis.position_of(tick.value) == tick.position, "a tick is where its value is drawn")
    insist(at == 0 or tick.position - ticks[at - 1].position > spacing * 0.999_999, "it has room")
  }

  ticks
}

fn main() {
  fill_one_stretch()
  mark_huge_outliers()
  lead_narrow_ranges()
  pin_one_stretch()
  pin_many_stretches()
}

fn fill_one_stretch() {
  options = Options { length: 400.0, max_breaks: 0, min_gain: 0.0 }
  ticks = timed_ticks("the least spacing", Axis.new([0.0, 1.0], options), 0.0004)
  insist(ticks.size == 1_000_001, "each millionth has a tick")
  for at, tick in ticks {
    insist(tick.value == F64(at) / 1e6, "it's the nearest float")
  }

  recent = Axis.new([1_799_020_800.0, 1_799_021_800.0], options)
  even = timed_ticks("a million crowded multiples", recent, 0.0004, :seconds)
  insist(even.size == 500_001 and even.all(tick => tick.step == 0.002), "the next step is used")

  for exponent in [9, 20, 295] {
    axis = Axis.new([0.0, F64.from_decimal(864, exponent)], options)
    days = timed_ticks("days to 864e{exponent}", axis, 0.004, :seconds)
    insist(days.size >= many, "each step has a tick")
  }
}

// The margins of each outlier hold thousands of multiples, which all round to it.
fn mark_huge_outliers() {
  for unit in Unit.all {
    for size in [1e20, 1e300] {
      outliers = List.filled_by(many, at => F64(at + 1) * size)
      options = Options { length: 1e8, max_breaks: many, min_gain: 0.0, margin: 200.0 }
      axis = Axis.new(outliers, options, [Range { from: 0.0, to: 1e9 }])
      ticks = timed_ticks("outliers from {size}, as {unit}", axis, 100.0, unit)
      insist(
        ticks.count(tick => tick.stretch > 0 and tick.step == 0.0) == many,
        "each has its lead",
      )
    }
  }
}

// Each range is so narrow that its lead needs a much smaller step, and has many to choose from.
fn lead_narrow_ranges() {
  for unit in Unit.all {
    for exponent in [-280, -3, 20, 280] {
      ranges = List.filled_by(many, at => Range {
        from: F64.from_decimal((at + 1) * 86_400_000 - 1, exponent),
        to: F64.from_decimal((at + 1) * 86_400_000 + 1, exponent),
      })

      axis = Axis.new([], Options { length: 1e8, max_breaks: many, min_gain: 0.0 }, ranges)
      insist(axis.stretches.size == many, "each gap is cut")
      ticks = timed_ticks("ranges of 2e{exponent}, as {unit}", axis, 100.0, unit)
      insist(ticks.size >= many, "each range has a tick")
      ends = timed_ticks("the same, with a huge spacing", axis, 1e20, unit)
      insist(ends.size == 1 and ends[0].stretch == 0, "only the lowest lead is kept")
    }
  }
}

// Returns the whole numbers below a power of ten, out of order.
fn scrambled(count: Size) -> List<F64> { List.filled_by(count, at => F64(at * 618_033 % count)) }

fn pin_one_stretch() {
  for count in [many, 10 * many] {
    axis = Axis.new([0.0, F64(count)], Options { length: F64(count), max_breaks: 0, min_gain: 0.0 })
    pinned = scrambled(count).map(whole => whole + 0.25)
    roomy = timed_ticks("{count} pins with room", axis, 1.0, pinned: pinned)
    insist(roomy.map(tick => tick.value) == pinned.sorted(), "just the pins have ticks")
    crowded = timed_ticks("{count} crowded pins", axis, F64(count / 10), pinned: pinned)
    insist(crowded.count(tick => tick.step == 0.0) == 10, "ten pins have room")
  }
}

// Of the pins, a third are in the ranges, and the rest are hidden or off the axis.
fn pin_many_stretches() {
  starts = scrambled(many).map(whole => whole * 1e6)
  ranges = starts.map(from => Range { from, to: from + 10.0 })
  axis = Axis.new([], Options { length: 1e8, max_breaks: many, min_gain: 0.0 }, ranges)
  shown = starts.map(start => start + 3.3)
  pinned = starts.map(start => start - 500.0) + shown + starts.map(start => start + 500.0)
  ticks = timed_ticks("pins in and around every stretch", axis, 100.0, pinned: pinned)
  insist(
    ticks.filter(tick => tick.step == 0.0).map(tick => tick.value) == shown.sorted(),
    "just the pins that are shown have ticks",
  )
}
