# brokenaxis
One huge outlier or a long idle night can squeeze the rest of a chart into a corner. This Stet package decides which empty stretches of an axis to cut out, and then maps values, bars and lines across the cuts. It draws nothing itself: it tells you where everything goes, including each break's marker.

Add it to your program with `stet add DIR charts/brokenaxis`, where DIR is this folder.

```stet
import charts/brokenaxis { Axis, Options }

fn main() {
  // An axis of 400 pixels, with up to 2 breaks that each have to gain 200 pixels.
  options = Options { length: 400.0, max_breaks: 2, min_gain: 200.0 }
  axis = Axis.new([12.0, 30.0, 47.0, 940.0], options, protected: [0.0])

  for cut in axis.breaks() {
    Console.print("{cut.low} to {cut.high} is hidden, with a marker from {cut.start} to {cut.end}")
  }

  if axis.position_of(30.0) is some(position) { Console.print("30 is at {position}") }
  for piece in axis.split_bar(0.0, 940.0) {
    Console.print("a bar from {piece.from.position} to {piece.to.position} ({piece.to.edge})")
  }
}
```
```
48 to 939 is hidden, with a marker from 384 to 392
30 is at 240
a bar from 0 to 384 (cut)
a bar from 392 to 400 (tip)
```

demo/main.stet draws a bar chart and a line chart as SVG, with and without breaks:

    stet build demo/main.stet -o tmp/demo && tmp/demo > tmp/demo.svg

## The calls
Values and positions are F64s. A position is a distance from the axis's low end, so where y points down, draw at `length - position`. For times, pass seconds or milliseconds.

| Call | What it does |
|-|-|
| `Axis.new(values, options, ranges: …, protected: …)` | Plans an axis from the lowest to the highest of all that it's given, in any order. No part of a `Range` is cut. Protect a value to keep a baseline or a threshold in view, or to extend the axis. |
| `axis.stretches`, `axis.breaks()` | What's kept and what's cut, from lowest to highest. Each has the values `low` and `high`, and the positions `start` and `end`. |
| `axis.low()`, `axis.high()`, `axis.scale()` | The axis's extreme values, and the length that a difference of 1 has. |
| `axis.position_of(value)` | Where a value is drawn, or none if it's hidden or off the axis. |
| `axis.value_at(position)` | The value that's drawn there, or none inside a marker or off the axis. |
| `axis.split_bar(from, to)` | The pieces of a bar that the axis shows, in order. |
| `split_line(x_axis, y_axis, from, to)` | The same for a line between two `Point`s. Either axis may have breaks. For a plain one, set `max_breaks` to 0. |

Each end of a piece has an `edge`: `:tip` where the bar or line really ends, `:cut` where it goes into a break, or `:clipped` where it leaves the axis. Calls fail with a `Problem` on a number that isn't finite, an option that's out of range, or an axis with nothing on it.

| Option | What it means |
|-|-|
| `length` | The axis's length, in pixels or any other unit. |
| `max_breaks` | The most breaks to make. |
| `min_gain` | The room that each break has to gain. Any gap can be cut, even between evenly spaced values, so ask for a good part of the length. |
| `marker` | The space for each marker. It's 8 unless you set it. |
| `margin` | How much of the gap stays on each side of a marker, so that no data touches it. It's 8 unless you set it. |

A break's **gain** is the length that its gap would have if that one break weren't made, less its marker and two margins. Of all the sets of breaks in which each gains at least `min_gain`, and more than nothing, the package picks the one that draws the data largest.

Planning sorts the data, and takes about 0.15 s for a million values. Each mapping is a binary search of the stretches.

## What's proved
These hold for all inputs, rounding included, whenever the call returns an answer.
- No break hides a value, any part of a range or a protected value, and each of those has a position.
- There are never more breaks than `max_breaks`.
- The stretches and markers lie end to end, from 0 to `length`, with no hole or overlap.
- A larger value is never drawn before a smaller one, and a later position never has a smaller value.
- No value is drawn inside a marker, and no position leads to a hidden value.
- No piece of a bar or a line is drawn through a marker.
- A bar's pieces cover all of its values that the axis shows, and none beyond its ends.

That no stretch ends before it starts is checked each time that an axis is planned, and the proofs rely on that check.

## What's only tested
- Each break gains what was asked for, and no other choice gives a larger scale. On small inputs, this is compared with a search of every set of gaps in exact arithmetic.
- All stretches share one scale, each marker and margin has its size, and the two mappings undo each other, all to within rounding.
- Adding up the lengths of the stretches and markers as F64s gives exactly `length`.
- The order, positions and edges of a bar's pieces, and that a line's pieces follow the line and leave out nothing that's shown.
- Which inputs `Axis.new` and `split_line` accept and refuse.
