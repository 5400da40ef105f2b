// What changes when more breaks are allowed.
import brokenaxis { Axis, Options }
import ./samples { Chart }

fn axis_with(chart: Chart, max_breaks: Size, min_gain: F64) -> Axis {
  options = Options { ..chart.options(), max_breaks, min_gain }
  Axis.new(chart.values(), options, chart.ranges(), chart.protected())
}

const most_breaks = 9

fn expect_each_to_add_one_or_nothing(chart: Chart, min_gain: F64) {
  for allowed in 0..most_breaks {
    axis = axis_with(chart, allowed, min_gain)
    next = axis_with(chart, allowed + 1, min_gain)
    if axis.breaks().size < allowed { expect have_same_layout(axis, next) }

    // Margins narrow as the scale grows, so all that was hidden stays hidden.
    for cut in axis.breaks() {
      expect next.position_of(cut.low + (cut.high - cut.low) / 2.0) is none
    }
  }
}

fn have_same_layout(a: Axis, b: Axis) -> Bool {
  a.breaks() == b.breaks() and a.scale() == b.scale()
}

test "allowing more breaks restores no gap, and changes nothing if some weren't used" (
  chart: Chart,
) {
  expect_each_to_add_one_or_nothing(chart, chart.options().min_gain)
}

test "that holds where the last digit of min_gain decides" (chart: Chart) {
  // Close in on the largest min_gain that still gets so many breaks.
  wanted = axis_with(chart, chart.max_breaks, 0.0).breaks().size
  var enough = 0.0, too_much = chart.options().length
  for _ in 0..70 {
    middle = (enough + too_much) / 2.0
    gets_them = axis_with(chart, wanted, middle).breaks().size == wanted
    if gets_them { enough = middle } else { too_much = middle }
  }

  expect_each_to_add_one_or_nothing(chart, enough)
  expect_each_to_add_one_or_nothing(chart, too_much)
}
