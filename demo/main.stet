// Prints an SVG of two charts, each drawn without breaks and with them: bars with one huge outlier,
// and a line with two idle nights and a spike.
import brokenaxis { Axis, Options, Point, Range, split_line }
import markup

const width = 380.0
const height = 200.0

// Positions go up from the low end of an axis, and SVG's y goes down.
fn flipped(position: F64) -> F64 { height - position }

const downloads: List<(Text, F64)> = [
  ("Mon", 22.0),
  ("Tue", 31.0),
  ("Wed", 14.0),
  ("Thu", 940.0),
  ("Fri", 38.0),
  ("Sat", 9.0),
]

fn bar_chart(max_breaks: Size) -> Html {
  options = Options { length: height, max_breaks, min_gain: height / 2.0, margin: 16.0 }
  axis = Axis.new(downloads.map(((_, count)) => count), options, protected: [0.0])

  var shapes = List<Html>()
  slot = width / F64(downloads.size)
  for at, (day, count) in downloads {
    middle = slot * (F64(at) + 0.5)
    for piece in axis.split_bar(0.0, count) {
      shapes.push("""
        <rect x="{middle - 20.0}" y="{flipped(piece.to.position)}" width="40" height="{piece.to.position - piece.from.position}" fill="#3b78b5"/>
        """)
    }

    shapes.push(label(middle, height + 16.0, "middle", day))
  }

  "{y_guides(axis)}{shapes}"
}

// Times are in seconds. This is the start of 4 January 2027, in UTC.
const monday = 1_799_020_800.0
const hour = 3600.0

// The requests in each half hour from 9:00 to 15:00, on three days.
const requests: List<List<F64>> = [
  [12.0, 20.0, 31.0, 38.0, 35.0, 27.0, 18.0, 24.0, 36.0, 42.0, 33.0, 21.0, 14.0],
  [16.0, 25.0, 34.0, 44.0, 40.0, 610.0, 30.0, 26.0, 37.0, 45.0, 39.0, 24.0, 11.0],
  [19.0, 23.0, 29.0, 41.0, 47.0, 36.0, 22.0, 28.0, 33.0, 40.0, 30.0, 17.0, 10.0],
]

fn line_chart(max_breaks: Size) -> Html {
  var points = List<Point>(), open_hours = List<Range>()
  for day, counts in requests {
    opens = monday + (24.0 * F64(day) + 9.0) * hour
    open_hours.push(Range { from: opens, to: opens + 6.0 * hour })
    for at, count in counts {
      points.push(Point { x: opens + F64(at) * hour / 2.0, y: count })
    }
  }

  across = Options { length: width, max_breaks, min_gain: width / 4.0 }
  up = Options { length: height, max_breaks, min_gain: height / 2.0, margin: 12.0 }
  x_axis = Axis.new([], across, ranges: open_hours)
  y_axis = Axis.new(points.map(point => point.y), up, protected: [0.0])

  var shapes = List<Html>()
  for at in 1..points.size {
    for piece in split_line(x_axis, y_axis, points[at - 1], points[at]) {
      shapes.push("""
        <line x1="{piece.from.x}" y1="{flipped(piece.from.y)}" x2="{piece.to.x}" y2="{flipped(piece.to.y)}" stroke="#3b78b5" stroke-width="2" stroke-linecap="round"/>
        """)
    }
  }

  "{y_guides(y_axis)}{x_guides(x_axis)}{shapes}"
}

// Draws the ticks, and a band across the chart for each break.
fn y_guides(axis: Axis) -> Html {
  var shapes = List<Html>()
  for tick in axis.ticks(24.0) {
    y = flipped(tick.position)
    shapes.push("<line x2='{width}' y1='{y}' y2='{y}' stroke='#ddd'/>")
    shapes.push(label(-8.0, y + 4.0, "end", "{tick.value}"))
  }

  for cut in axis.breaks() {
    shapes.push(band(0.0, flipped(cut.end), width, cut.end - cut.start))
  }

  "{shapes}"
}

fn x_guides(axis: Axis) -> Html {
  var shapes = List<Html>()
  for tick in axis.ticks(70.0, :seconds) {
    shapes.push(label(tick.position, height + 16.0, "middle", day_and_time(tick.value)))
  }

  for cut in axis.breaks() {
    shapes.push(band(cut.start, 0.0, cut.end - cut.start, height))
  }

  "{shapes}"
}

fn day_and_time(time: F64) -> Text {
  minutes = ((time - monday) / 60.0).to_int() else panic("{time} isn't a time")
  day = ["Mon", "Tue", "Wed"][minutes / (24 * 60)]
  "{day} {minutes / 60 % 24}:{(minutes % 60).zero_pad(2)}"
}

fn band(x: F64, y: F64, across: F64, down: F64) -> Html {
  "<rect x='{x}' y='{y}' width='{across}' height='{down}' fill='url(#hatch)'/>"
}

fn label(x: F64, y: F64, anchor: Str, text: Str) -> Html {
  "<text x='{x}' y='{y}' text-anchor='{anchor}'>{text}</text>"
}

fn panel(column: Int, row: Int, title: Str, chart: Html) -> Html {
  """
    <g transform="translate({50 + 450 * column} {45 + 280 * row})"><text y="-18" font-weight="bold">{title}</text>{chart}</g>
    """
}

fn picture() -> Html {
  panels: List<Html> = [
    panel(0, 0, "Downloads, without breaks", bar_chart(0)),
    panel(1, 0, "Downloads, with up to 2 breaks", bar_chart(2)),
    panel(0, 1, "Requests, without breaks", line_chart(0)),
    panel(1, 1, "Requests, with up to 2 breaks on each axis", line_chart(2)),
  ]

  """
    <svg xmlns="http://www.w3.org/2000/svg" width="910" height="560" font-family="sans-serif" font-size="12">
    <pattern id="hatch" width="5" height="5" patternUnits="userSpaceOnUse" patternTransform="rotate(45)"><rect width="2" height="5" fill="#d9822b"/></pattern>
    <rect width="910" height="560" fill="white"/>
    {panels}
    </svg>
    """
}

fn main() { Console.print(picture().text()) }
