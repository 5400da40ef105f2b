# brokenaxis
One huge outlier or a long idle night can squeeze the rest of a chart into a corner. This Stet package decides which empty stretches of an axis to cut out, and then maps values, bars and lines across the cuts, and chooses ticks. It draws nothing itself: it tells you where everything goes, including each break's marker.

## Getting started
Add the package to your program with `stet add DIR charts/brokenaxis`, where DIR is this folder. Then save this as src/main.stet, and run it with `stet run src/main.stet`.

```stet
import charts/brokenaxis { Axis, Options }

fn main() {
  // An axis of 400 pixels, with up to 2 breaks that each have to gain 200 pixels.
  options = Options { length: 400.0, max_breaks: 2, min_gain: 200.0 }
  axis = Axis.new([12.0, 30.0, 47.0, 940.0], options, protected: [0.0])

  for cut in axis.breaks() {
    Console.print("{cut.low} to {cut.high} is hidden, with a marker from {cut.start} to {cut.end}")
  }

  if axis.position_of(30.0) is some(position) { Console.print("30 is at {position}") }
  for piece in axis.split_bar(0.0, 940.0) {
    Console.print("a bar from {piece.from.position} to {piece.to.position} ({piece.to.edge})")
  }
}
```
```
48 to 939 is hidden, with a marker from 384 to 392
30 is at 240
a bar from 0 to 384 (cut)
a bar from 392 to 400 (tip)
```

For a fuller example, demo/main.stet draws a bar chart and a line chart as SVG, with and without breaks. Run it from this folder:

    stet build demo/main.stet -o tmp/demo && tmp/demo > tmp/demo.svg

## The options
| Option | What it means |
|-|-|
| `length` | The axis's length, in pixels or any other unit. |
| `max_breaks` | The most breaks to make. For a plain axis, set it to 0. |
| `min_gain` | The room that each break has to gain. See [Choosing `min_gain`](#choosing-min_gain). |
| `marker` | The space for each break's marker. It's 8 unless you set it. |
| `margin` | How much of the gap stays on each side of a marker, so that no data touches it. It's 8 unless you set it. |

**The default marker and margin suit pixels.** On an axis whose length is 1, they leave no room for a break, so the call succeeds but cuts nothing. Give them in your own unit, such as 0.02 each.

**With a margin of 0, a lone outlier's bar is no taller than the next one.** The outlier's stretch has no length, and nor has the piece of its bar beyond the marker. Keep some margin, or mark the end where a bar is cut.

## The calls
A **value** is a number in your data. For times, pass seconds or milliseconds. A **position** is a distance from the axis's low end, so where y points down, draw at `length - position`. Both are F64s. The parts of the axis that are kept are its **stretches**, and there's a **break** between each and the next.

| Call | What it does |
|-|-|
| `Axis.new(values, options, ranges: …, protected: …)` | Plans an axis from the lowest to the highest of all that it's given, in any order. Give a `Range` for what must stay in one piece. Protect a value to keep a baseline or a threshold in view, or to extend the axis. |
| `axis.stretches`, `axis.breaks()` | Give what's kept and what's cut, from lowest to highest. Each has the values `low` and `high`, and the positions `start` and `end`. |
| `axis.low()`, `axis.high()`, `axis.scale()` | Return the axis's extreme values, and the length that a difference of 1 has. |
| `axis.position_of(value)` | Returns where a value is drawn, or none if it's hidden or off the axis. |
| `axis.value_at(position)` | Returns the value that's drawn there, or none inside a marker or off the axis. |
| `axis.ticks(spacing, unit, offset: …, pinned: …)` | Chooses the [ticks](#ticks). |
| `axis.split_bar(from, to)` | Returns the pieces of a bar that the axis shows, in order. |
| `split_line(x_axis, y_axis, from, to)` | Does the same for a line between two `Point`s. Either axis may have breaks. |

For a bar chart, give each bar's end as a value, and protect the baseline, as the example does. A bar that's given as a range could never cross a break.

Each end of a piece has an `edge`: `:tip` where the bar or line really ends, `:cut` where it goes into a break, or `:clipped` where it leaves the axis.

A call fails with a `Problem` on a number that isn't finite, an option that's out of range, or an axis with nothing on it. Print the problem to see what's wrong. There are also some [extreme limits](#extreme-limits), which everyday data doesn't reach.

## Which gaps are cut
The gaps take turns, from the widest down. Of two that are equally wide, the lower goes first. A gap's **gain** is the length that it has at its turn, with just the earlier gaps cut, less its marker and two margins. It's cut if that gain is at least `min_gain` and more than nothing, and `max_breaks` isn't yet reached. Whatever `min_gain` is, a gain counts as nothing if it's no more than a thousandth of the marker and its two margins together, which is 0.024 with the defaults. The first gap that isn't cut ends the search.

### Choosing `min_gain`
Any gap can be cut, even between evenly spaced values, so ask for as much as the gaps that you want cut can give. For an outlier, that's a good part of the length.

A run of equal idle nights needs less, because the first is measured while all the others still take up room. It gains `length * night / (highest - lowest) - marker - 2 * margin`, and each later one gains more. So set `min_gain` a little below that, and above what the gaps within a day would gain once the nights are cut. Five days from 9:00 to 17:00 span 104 hours, so on an axis of 1040 the first night gains 1040 * 16 / 104 - 24 = 136. A `min_gain` of 136 cuts all four nights, and 137 cuts none. If the first night gains nothing, use a longer axis, or a smaller marker and margin.

### Single points
A gap also isn't cut if that would leave only single points, which have no scale to share, and that ends the search too. So an axis with just two values is never broken. A stretch counts as a single point if its lowest and highest data differ by no more than 1e-13 times the larger of their absolute values. Margins aren't data. So 0, 0.3, 0.1 + 0.2 and 1 get just one break, above the middle two, which are drawn together.

If all of an axis's data, with its ranges and protected values, is one single point, the axis is **flat**. It still reaches from its lowest value to its highest, but every value in that span is drawn in the middle, as 0.3 and 0.1 + 0.2 are at 200 on an axis of 400. Its `scale()` is infinite, and every position leads back to its lowest value. **Real differences that small are drawn flat too,** such as times since 1970 that are within about 0.18 ms of each other. To see those, subtract the start from each first.

The package can't know which differences matter. Any larger one, such as 0.3 against 0.301, or 0 against 1e-17, is taken as real and may fill the axis: with two breaks on an axis of 400, the values 0, 0.3, 0.301 and 1 are drawn at 0, 24, 376 and 400. To prevent that, give a `Range` that has to stay whole, such as 0 to 0.3, or lower `max_breaks`, here to 1. Either keeps a wider stretch, which then sets the scale.

## Ticks
`axis.ticks(spacing)` returns ticks from lowest to highest, at least `spacing` apart along the axis. Each has its `value`, its `position`, its `step` and the index of its `stretch`. You write the labels.

```stet
import charts/brokenaxis { Axis, Options, Range }

fn main() {
  options = Options { length: 400.0, max_breaks: 2, min_gain: 200.0 }
  axis = Axis.new([12.0, 30.0, 47.0, 943.0], options, protected: [0.0])
  for tick in axis.ticks(100.0) {
    Console.print("{tick.value} at {tick.position}, with step {tick.step}, in stretch {tick.stretch}")
  }

  // A working day in seconds, from 9:00 to 17:00 on a clock that's 5:30 ahead of UTC.
  day = Axis.new([], options, ranges: [Range { from: 1799033400.0, to: 1799062200.0 }])
  for tick in day.ticks(120.0, :seconds, offset: 19800) {
    Console.print("{(tick.value + 19800.0).floor_mod(86400.0) / 3600.0}:00 at {tick.position}")
  }
}
```
```
0 at 0, with step 20, in stretch 0
20 at 160, with step 20, in stretch 0
943 at 400, with step 0, in stretch 1
9:00 at 0
12:00 at 150
15:00 at 300
```

| Unit | Its steps |
|-|-|
| `:numbers`, the default | 1, 2 and 5 times any power of ten. Multiples count from 0. |
| `:seconds`, `:milliseconds` | 1, 2, 5, 10, 15 and 30 seconds, the same in minutes, and 1, 2, 3, 6 and 12 hours. Above those come 1, 2 and 5 days times 1, 10, 100 and so on. Below a second they're as for numbers. |

Times count from 1970 in UTC. `offset` is how many whole seconds your clock is ahead of UTC, in either unit, and multiples count from the start of 1970 on that clock. **Months and daylight saving aren't handled.** Long steps are counted in days, so they don't fall on the first of a month or a year, and one offset holds for the whole axis.

The call fails if the spacing isn't finite or is under a millionth of the axis's length, if the offset is a day or more either way, or if a pinned value isn't finite. It reports the first of those that applies.

### Pinning a value
To label a threshold that isn't round, or a baseline that an outlier would crowd out, pin it. Give the `pinned` values in any order, in the same unit as the axis's values. They needn't be data. Pinning doesn't change the axis, so protect a value too if it has to be in view whatever the data is.

```stet
import charts/brokenaxis { Axis, Options }

fn main() {
  limit = 33.0
  options = Options { length: 400.0, max_breaks: 2, min_gain: 200.0 }
  axis = Axis.new([12.0, 30.0, 47.0, 943.0], options, protected: [0.0, limit])
  for tick in axis.ticks(80.0, pinned: [limit]) {
    Console.print("{tick.value} at {tick.position}, with step {tick.step}")
  }
}
```
```
0 at 0, with step 10
10 at 80, with step 10
20 at 160, with step 10
33 at 264, with step 0
943 at 400, with step 0
```

A pinned tick has exactly the value that you gave, except that -0 becomes 0. Its step is 0, even if it's round. The other ticks are chosen from the same values as before, but any of them gives way if it's too close to a pinned tick, as 30 and 40 do above.

Ticks are never hidden or crowded, so **a pinned value gets no tick in two cases**, and the call still succeeds:
- A break hides it, or it's off the axis. It then takes no room from other ticks.
- It's too close to the tick of a lower pinned value, since they're tried from low to high. To get both, use a smaller spacing or a longer axis.

### How the ticks are chosen
The **main step** is the smallest whose length is at least the spacing, and whose own multiples don't crowd each other. It's the same for every stretch. Here and below, a distance that falls short by under a millionth of the spacing is enough. A multiple's value is the F64 nearest to the exact decimal, such as 0.3, and so is a step, in the values' unit.

That rounding can draw two multiples closer than their step is long. They **crowd each other** if they have different values, are in one stretch, and are too close to both be kept. Margins count, but a stretch whose data is a single point doesn't. So on an axis of 400 with a spacing of 40, the seconds from 1799020800 to 1799020800.01 get a tick every 2 ms, since some milliseconds are only 39.997 apart.

Each stretch puts forward one tick, its **lead**, from its lowest data to its highest. Protected values and ranges are data, and margins aren't.
- If that data is a [single point](#single-points), as a lone outlier is, the lead is its lowest value, with a step of 0.
- Otherwise it's the multiple of the main step there that's nearest the middle of the data, or the lower of two that are equally near.
- If there's none, it's the same for the largest smaller step that has a multiple there, and the lead reports that step.

The ticks are then tried in order. First come any pinned values, and then the leads: the lowest stretch's, the highest's, and the others from low to high. Then come the other multiples of the main step that the axis shows, margins included, from low to high. A tick is kept if it's at least the spacing from every one kept before it. So the example with a spacing of 100 leaves out 40, which is drawn only 80 from 943.

A flat axis needs no step and has no multiples, so its one tick is its lead or a pin.

## What's proved
These hold for all inputs, rounding included. Your own `stet prove` or release proves again that the package can't panic, which takes about a minute the first time.

**Failures**
- No call panics, unless memory runs out.
- `Axis.new` refuses just an option that's out of range, a number that isn't finite, an axis with nothing on it, or two values whose difference overflows. Its `Problem` gives a true reason, and any index in it is that of a bad item.
- `split_bar` refuses just an end that isn't finite. `split_line` refuses just that, ends whose difference overflows, or a line that's [too long](#extreme-limits), and reports the first of those that applies.
- `ticks` refuses a bad spacing, offset or pinned value just as [Ticks](#ticks) says, and gives the index of the first bad pinned value. Otherwise it can only fail over a step, and never on a flat axis.

**Breaks and positions**
- An axis reaches from the lowest thing that it was given to the highest.
- No break hides a value, any part of a range or a protected value, and each of those has a position.
- There are never more breaks than `max_breaks`. They're in the widest of the gaps that were found, and of two equal gaps the lower is cut first.
- Allowing more breaks never restores a gap that was cut. If you got fewer than you allowed, it cuts no other gap either.
- The stretches and markers lie end to end from 0 to `length`, so in exact numbers their lengths add up to it. No stretch ends before it starts.
- A larger value is never drawn before a smaller one, and a later position never has a smaller value.
- No value is drawn inside a marker, and no position leads to a hidden value.
- A flat axis has no break, and its positions, values and scale are as [Single points](#single-points) says.

**Bars and lines**
- No piece of a bar or a line is drawn through a marker.
- If an end of a bar or a line is shown, the first or last piece has a `:tip` there, just where `position_of` puts it.
- A piece only has a `:tip` where its bar or line ends. It's only `:cut` at an edge of a marker, and only `:clipped` at an end of an axis, and then the bar or line does go further.
- A bar's pieces cover all of its values that the axis shows, and none beyond its ends. Each but the last is `:cut` at one edge of a marker, and the next goes on from the other edge.
- If a line stays within one stretch of one axis, the other axis splits it just as it would a bar.

**Ticks**
- Ticks go from lowest to highest, and no two are closer than the spacing, less a millionth of it, even across a marker.
- No tick is hidden, off the axis or inside a marker. Each is in the stretch that it names, just where `position_of` puts its value. For a lead or a multiple, that rests on a check of its value on every call.
- Each pinned value that the axis shows has a tick at that value, with a step of 0, unless it's too close to the tick of a lower pinned value. So it never gives way to a lead or a multiple.
- A lead or a multiple that was found is only left out if it's too close to a tick that's kept.
- In a stretch whose data isn't a single point, no two of the multiples that were found are too close to both be kept. That rests on a check of the main step on every call.
- Every stretch has a tick in it, or less than the spacing away. The first tick is in the lowest stretch, or at a pinned value.

### Proved at ordinary sizes
The prover can only bound rounding where numbers have a range. So these three are proved for a `length` from 1e-9 to 1e9, and each to within 1e-12 times that length. An axis's **kept width** is its highest value less its lowest, less the gaps that are cut.
- Each marker is as long as `marker`.
- Each break gains at least `min_gain`, and at least a thousandth of its marker and margins, going by the kept width that the planner works out for its turn. That width has to be from 1e-21 to 1e40.
- Any two values in a stretch are as far apart as `scale()` says, if the axis isn't flat, that whole stretch is between -1e20 and 1e20, and the kept width is from 1e-20 to 1e20. This may also be off by 1e-13 of the stretch's largest absolute value, at that scale. That's tiny for most data, but at a scale of 8 it's 800 for an outlier of 1e15.

## What's only tested
**Failures**
- A `Problem` from `Axis.new` names the first bad option or item, and each `Problem` has the right message.
- `ticks` only refuses a step when one that's out of range is needed. The proofs alone would let it refuse any axis that isn't flat.

**Breaks and positions**
- Every gap is found, the kept width at its turn is added up correctly, and it's cut when it should be. So no other choice of breaks draws the data larger, to within rounding. The proofs alone would allow an axis that's never broken. On small inputs, `Axis.new` is compared with a search of every set of gaps in exact arithmetic, at every whole `min_gain`.
- Cutting stops just when only single points would be left. This is compared with exact arithmetic on values that are a few floats apart, at many sizes.
- The markers and the scale stay as they were when allowing more breaks cuts nothing more.
- The gains and the shared scale hold at sizes from 2^-1000 to 2^1000, and the scale holds in a huge outlier's own stretch.
- At any size, a marker is never shorter than `marker`, and adding up the lengths as F64s gives exactly `length`.
- The lowest and highest values are drawn at the very ends of an axis that isn't flat.
- Each margin has its size, and the two mappings undo each other, both to within rounding.

**Lines**
- Each piece follows the true line. If neither axis shows all of a line, its pieces are in order, and none is left out or added. These are compared with the true line in big integers, with outliers and ends as far away as 9e307. From there to the limit on lines, the tests mostly draw diagonals.
- A line that the other axis cuts strictly inside a flat axis's span is in the middle of the flat axis there.

**Ticks**
- The main step and each stretch's lead are the right ones, every multiple is found, and the ticks are tried in the right order. These are compared with a model in whole numbers, for numbers and times. Multiples are also compared with exact fractions, up to 2^56 steps from the origin.
- Pinning leaves the main step and the leads as they were, and a pinned value with no tick takes no room. These are compared with the same model.
- A pinned -0 becomes 0, and a flat axis has just one tick.

## Speed
Planning sorts the data, and takes 0.1 to 0.2 s for a million values, however many breaks it makes. Each mapping is a binary search of the stretches. A million ticks take about 0.1 s, and the ticks of a hundred thousand stretches take up to 0.2 s, whatever the size of their values. A hundred thousand pinned values take about 0.02 s.

## Extreme limits
- **Values.** Two values whose difference overflows an F64, such as -1e308 and 1e308, can't share an axis or be the ends of a line. The call fails with `:too_far_apart`.
- **Steps.** If its arguments are good but it needs a step under 1e-300 or over 1e300, `ticks` fails with `:step_too_small` or `:step_too_large`.
- **Lines.** `split_line` fails with `:line_too_long` if neither axis shows all of the line, and on either axis its ends are more than 1e400 kept widths apart. That limit has an allowance of 1e-14 of itself for rounding.
- **Lines on flat axes.** A flat axis is never past that limit, so no line is refused for its length when both axes are flat. A line whose ends are over 1e400 times the size of their values can then get a piece though it misses them.

## Changing the package
AGENTS.md says where the code, the proofs and the tests are, and how to run them. NOTES.md has the rules that must always hold, and the finer points of behavior.
