// Plans an axis for a million timestamps with 9,999 idle nights, and maps everything across it.
import brokenaxis { Axis, Options, Point, Range, split_line }
import random
import ./checks { insist }

const days = 10_000
const events_per_day = 100
const hour = 3_600_000

fn main() {
  var rng = random.new(1), times = List<F64>()
  for day in 0..days {
    opens = 900_000_000_000 + day * 24 * hour
    for _ in 0..events_per_day { times.push(F64(opens + rng.below(8 * hour))) }
  }

  rng.shuffle(edit times)
  started = Clock.monotonic()
  length = 1_000_000.1
  x_axis = Axis.new(times, Options { length, max_breaks: times.size, min_gain: 40.0, marker: 7.3 })
  Log.line("planned in {Clock.monotonic() - started}")

  breaks = x_axis.breaks()
  insist(breaks.size == days - 1, "each night is cut, and nothing else")
  total =
    x_axis.stretches.sum(kept => kept.end - kept.start) + breaks.sum(cut => cut.end - cut.start)
  insist(total == length, "the lengths add up exactly")
  insist(
    x_axis.split_bar(x_axis.low(), x_axis.high()).size == days,
    "a bar has a piece for each day",
  )

  times.sort()
  for time in times {
    position = x_axis.position_of(time) else panic("{time} is hidden")
    insist(x_axis.value_at(position) is some(back) and back.is_near(time, 0.001), "it maps back")
  }

  y_axis = Axis.new([0.0, F64(times.size)], Options { length: 400.0, max_breaks: 0, min_gain: 0.0 })
  var pieces = 0
  for at in 1..times.size {
    from = Point { x: times[at - 1], y: F64(at - 1) }
    pieces += split_line(x_axis, y_axis, from, Point { x: times[at], y: F64(at) }).size
  }

  insist(pieces == times.size - 1 + breaks.size, "each night splits one segment")
  Log.line("done in {Clock.monotonic() - started}")

  cut_between_ranges()
  measure_a_gain_beside_many_gaps()
}

// Only max_breaks limits the breaks, however many there are.
fn cut_between_ranges() {
  ranges = List.filled_by(500_000, at => Range { from: F64(at) * 1e6, to: F64(at) * 1e6 + 1.0 })
  options = Options { length: 1e8, max_breaks: ranges.size, min_gain: 175.0 }
  insist(Axis.new([], options, ranges).breaks().size == ranges.size - 1, "each gap is cut")
}

// Adding up a million gaps of about 0.1 would be off by 1e-11 of their total.
fn measure_a_gain_beside_many_gaps() {
  var values = List.filled_by(1_000_001, at => F64(at) * 0.1)
  values.push(200_000.0)

  // The outlier's gap takes half of the axis, and so gains 176.
  options = Options { length: 400.0, max_breaks: values.size, min_gain: 176.0 }
  insist(Axis.new(values, options).breaks().size == 1, "a gap that gains enough is cut")
  too_much = Options { ..options, min_gain: 176.0 + 1e-12 }
  insist(Axis.new(values, too_much).breaks().size == 0, "one that gains less isn't")
}
