# brokenaxis
One huge outlier or a long idle night can squeeze the rest of a chart into a corner. This Stet package decides which empty stretches of an axis to cut out, and then maps values, bars and lines across the cuts, and chooses ticks. It draws nothing itself: it tells you where everything goes, including each break's marker.

Add it to your program with `stet add DIR charts/brokenaxis`, where DIR is this folder.

```stet
import charts/brokenaxis { Axis, Options }

fn main() {
  // An axis of 400 pixels, with up to 2 breaks that each have to gain 200 pixels.
  options = Options { length: 400.0, max_breaks: 2, min_gain: 200.0 }
  axis = Axis.new([12.0, 30.0, 47.0, 940.0], options, protected: [0.0])

  for cut in axis.breaks() {
    Console.print("{cut.low} to {cut.high} is hidden, with a marker from {cut.start} to {cut.end}")
  }

  if axis.position_of(30.0) is some(position) { Console.print("30 is at {position}") }
  for piece in axis.split_bar(0.0, 940.0) {
    Console.print("a bar from {piece.from.position} to {piece.to.position} ({piece.to.edge})")
  }
}
```
```
48 to 939 is hidden, with a marker from 384 to 392
30 is at 240
a bar from 0 to 384 (cut)
a bar from 392 to 400 (tip)
```

demo/main.stet draws a bar chart and a line chart as SVG, with and without breaks:

    stet build demo/main.stet -o tmp/demo && tmp/demo > tmp/demo.svg

## The calls
Values and positions are F64s. A position is a distance from the axis's low end, so where y points down, draw at `length - position`. For times, pass seconds or milliseconds.

| Call | What it does |
|-|-|
| `Axis.new(values, options, ranges: …, protected: …)` | Plans an axis from the lowest to the highest of all that it's given, in any order. No part of a `Range` is cut. Protect a value to keep a baseline or a threshold in view, or to extend the axis. |
| `axis.stretches`, `axis.breaks()` | What's kept and what's cut, from lowest to highest. Each has the values `low` and `high`, and the positions `start` and `end`. |
| `axis.low()`, `axis.high()`, `axis.scale()` | The axis's extreme values, and the length that a difference of 1 has. |
| `axis.position_of(value)` | Where a value is drawn, or none if it's hidden or off the axis. |
| `axis.value_at(position)` | The value that's drawn there, or none inside a marker or off the axis. |
| `axis.ticks(spacing, unit, offset: …, pinned: …)` | Ticks at round values and at those that you pin, at least `spacing` apart. See [Ticks](#ticks). |
| `axis.split_bar(from, to)` | The pieces of a bar that the axis shows, in order. |
| `split_line(x_axis, y_axis, from, to)` | The same for a line between two `Point`s. Either axis may have breaks. For a plain one, set `max_breaks` to 0. |

Each end of a piece has an `edge`: `:tip` where the bar or line really ends, `:cut` where it goes into a break, or `:clipped` where it leaves the axis. Calls fail with a `Problem` on a number that isn't finite, an option that's out of range, or an axis with nothing on it.

An axis's **kept width** is its highest value less its lowest, less the gaps that are cut. `split_line` fails with `:line_too_long` if neither axis shows all of the line, and on either axis its ends are more than 1e400 kept widths apart. An axis that's all one [single point](#single-points) is never past that limit.

| Option | What it means |
|-|-|
| `length` | The axis's length, in pixels or any other unit. |
| `max_breaks` | The most breaks to make. Allowing more never restores a gap that was cut, and if you got fewer than you allowed, it changes nothing. |
| `min_gain` | The room that each break has to gain at its turn. See below for how to choose it. |
| `marker` | The space for each marker. It's 8 unless you set it. |
| `margin` | How much of the gap stays on each side of a marker, so that no data touches it. It's 8 unless you set it. |

Planning sorts the data, and takes 0.1 to 0.2 s for a million values, however many breaks it makes. Each mapping is a binary search of the stretches.

## Which gaps are cut
The gaps take turns, from the widest down. Of two that are equally wide, the lower goes first. A gap's **gain** is the length that it has at its turn, with just the earlier gaps cut, less its marker and two margins. It's cut if that gain is at least `min_gain` and more than nothing, and `max_breaks` isn't yet reached. Whatever `min_gain` is, a gain counts as nothing if it's no more than a thousandth of the marker and its two margins together, which is 0.024 with the defaults. The first gap that isn't cut ends the search.

### Single points
A gap also isn't cut if that would leave only single points, which have no scale to share, and that ends the search too. So an axis with just two values is never broken. A stretch counts as a single point if its lowest and highest data differ by no more than 1e-13 times the larger of their absolute values. Margins aren't data. So 0, 0.3, 0.1 + 0.2 and 1 get just one break, above the middle two, which are drawn together.

If all of an axis's data, with its ranges and protected values, is one single point, the axis is **flat**. It still reaches from its lowest value to its highest, but every value in that span is drawn in the middle, as 0.3 and 0.1 + 0.2 are at 200 on an axis of 400. Its `scale()` is infinite, and every position leads back to its lowest value. **Real differences that small are drawn flat too,** such as times since 1970 that are within about 0.18 ms of each other. To see those, subtract the start from each first.

The package can't know which differences matter. Any larger one, such as 0.3 against 0.301, or 0 against 1e-17, is taken as real and may fill the axis: with two breaks on an axis of 400, the values 0, 0.3, 0.301 and 1 are drawn at 0, 24, 376 and 400. To prevent that, give a `Range` that has to stay whole, such as 0 to 0.3, or lower `max_breaks`, here to 1. Either keeps a wider stretch, which then sets the scale.

### Choosing `min_gain`
Any gap can be cut, even between evenly spaced values, so ask for as much as the gaps that you want cut can give. For an outlier, that's a good part of the length.

A run of equal idle nights needs less, because the first is measured while all the others still take up room. It gains `length * night / (highest - lowest) - marker - 2 * margin`, and each later one gains more. So set `min_gain` a little below that, and above what the gaps within a day would gain once the nights are cut. Five days from 9:00 to 17:00 span 104 hours, so on an axis of 1040 the first night gains 1040 * 16 / 104 - 24 = 136. A `min_gain` of 136 cuts all four nights, and 137 cuts none. If the first night gains nothing, use a longer axis, or a smaller marker and margin.

## Ticks
`axis.ticks(spacing)` returns ticks from lowest to highest, at least `spacing` apart along the axis. Each has its `value`, its `position`, its `step` and the index of its `stretch`. You write the labels.

```stet
import charts/brokenaxis { Axis, Options, Range }

fn main() {
  options = Options { length: 400.0, max_breaks: 2, min_gain: 200.0 }
  axis = Axis.new([12.0, 30.0, 47.0, 943.0], options, protected: [0.0])
  for tick in axis.ticks(100.0) {
    Console.print("{tick.value} at {tick.position}, with step {tick.step}, in stretch {tick.stretch}")
  }

  // A working day in seconds, from 9:00 to 17:00 on a clock that's 5:30 ahead of UTC.
  day = Axis.new([], options, ranges: [Range { from: 1799033400.0, to: 1799062200.0 }])
  for tick in day.ticks(120.0, :seconds, offset: 19800) {
    Console.print("{(tick.value + 19800.0).floor_mod(86400.0) / 3600.0}:00 at {tick.position}")
  }
}
```
```
0 at 0, with step 20, in stretch 0
20 at 160, with step 20, in stretch 0
943 at 400, with step 0, in stretch 1
9:00 at 0
12:00 at 150
15:00 at 300
```

| Unit | Its steps |
|-|-|
| `:numbers`, the default | 1, 2 and 5 times any power of ten. Multiples count from 0. |
| `:seconds`, `:milliseconds` | 1, 2, 5, 10, 15 and 30 seconds, the same in minutes, and 1, 2, 3, 6 and 12 hours. Above those come 1, 2 and 5 days times 1, 10, 100 and so on. Below a second they're as for numbers. |

Times count from 1970 in UTC. `offset` is how many whole seconds your clock is ahead of UTC, in either unit, and multiples count from the start of 1970 on that clock. **Months and daylight saving aren't handled.** Long steps are counted in days, so they don't fall on the first of a month or a year, and one offset holds for the whole axis.

The **main step** is the smallest whose length is at least the spacing, and whose own multiples don't crowd each other. It's the same for every stretch. Here and below, a distance that falls short by under a millionth of the spacing is enough. A multiple's value is the F64 nearest to the exact decimal, such as 0.3, and so is a step, in the values' unit.

That rounding can draw two multiples closer than their step is long. They **crowd each other** if they have different values, are in one stretch, and are too close to both be kept. Margins count, but a stretch whose data is a single point doesn't. So on an axis of 400 with a spacing of 40, the seconds from 1799020800 to 1799020800.01 get a tick every 2 ms, since some milliseconds are only 39.997 apart.

Each stretch puts forward one tick, its **lead**, from its lowest data to its highest. Protected values and ranges are data, and margins aren't.
- If that data is a [single point](#single-points), as a lone outlier is, the lead is its lowest value, with a step of 0.
- Otherwise it's the multiple of the main step there that's nearest the middle of the data, or the lower of two that are equally near.
- If there's none, it's the same for the largest smaller step that has a multiple there, and the lead reports that step.

The ticks then take turns. First come any [pinned values](#pinning-a-value), and then the leads: the lowest stretch's, the highest's, and the others from low to high. Then come the other multiples of the main step that the axis shows, margins included, from low to high. A tick is kept if it's at least the spacing from every one kept before it. So above, 40 is left out, being only 80 from 943.

The call fails with a `Problem` if the spacing isn't finite or is under a millionth of the axis's length, if the offset is a day or more either way, if a pinned value isn't finite, or if a step under 1e-300 or over 1e300 is needed. It reports the first of those that applies. A flat axis needs no step and has no multiples, so its one tick is its lead or a pin. A million ticks take about 0.1 s, and a hundred thousand stretches up to 0.2 s, whatever the size of their values.

### Pinning a value
To label a threshold that isn't round, or a baseline that an outlier would crowd out, pin it. Give the `pinned` values in any order, in the same unit as the axis's values. They needn't be data. Pinning doesn't change the axis, so protect a value too if it has to be in view whatever the data is.

```stet
import charts/brokenaxis { Axis, Options }

fn main() {
  limit = 33.0
  options = Options { length: 400.0, max_breaks: 2, min_gain: 200.0 }
  axis = Axis.new([12.0, 30.0, 47.0, 943.0], options, protected: [0.0, limit])
  for tick in axis.ticks(80.0, pinned: [limit]) {
    Console.print("{tick.value} at {tick.position}, with step {tick.step}")
  }
}
```
```
0 at 0, with step 10
10 at 80, with step 10
20 at 160, with step 10
33 at 264, with step 0
943 at 400, with step 0
```

A pinned tick has exactly the value that you gave, except that -0 becomes 0. Its step is 0, even if it's round. The main step and each stretch's lead stay the same, but any lead or multiple gives way if it's too close to a pinned tick, as 30 and 40 do above.

Ticks are never hidden or crowded, so **a pinned value gets no tick in two cases**, and the call still succeeds:
- A break hides it, or it's off the axis. It then takes no room from other ticks.
- It's too close to the tick of a lower pinned value, since they take their turns from low to high. To get both, use a smaller spacing or a longer axis.

A hundred thousand pinned values take about 0.02 s.

## What's proved
These hold for all inputs, rounding included.

**Failures**
- No call panics, unless memory runs out.
- `Axis.new` refuses just an option that's out of range, a number that isn't finite, an axis with nothing on it, or two values whose difference overflows. Its `Problem` gives a true reason, and any index in it is that of a bad item.
- `split_bar` refuses just an end that isn't finite. `split_line` refuses just that, ends whose difference overflows, or a line that's too long by the rule above, and reports the first of those that applies. The 1e400 limit has an allowance of 1e-14 of itself for rounding.
- `ticks` refuses a bad spacing, a bad offset or a pinned value that isn't finite. It reports the first of those that applies, with the index of the first bad pinned value. Otherwise it can only fail over a step, and never on a flat axis. That the step really is out of range is only tested.

**Breaks and positions**
- An axis reaches from the lowest thing that it was given to the highest.
- No break hides a value, any part of a range or a protected value, and each of those has a position.
- There are never more breaks than `max_breaks`. They're in the widest of the gaps that were found, and of two equal gaps the lower is cut first. That every gap is found, and is cut when it should be, is only tested.
- Allowing more breaks never restores a gap that was cut. If you got fewer than you allowed, it cuts no other gap either.
- The stretches and markers lie end to end from 0 to `length`, so in exact numbers their lengths add up to it. No stretch ends before it starts.
- A larger value is never drawn before a smaller one, and a later position never has a smaller value.
- No value is drawn inside a marker, and no position leads to a hidden value.
- If an axis's data is all one single point, it has no break, and `position_of` puts every value in its span in the middle. Its scale is infinite, and every position on it leads to its lowest value.

**Bars and lines**
- No piece of a bar or a line is drawn through a marker.
- If an end of a bar or a line is shown, the first or last piece has a `:tip` there, just where `position_of` puts it.
- A piece only has a `:tip` where its bar or line ends. It's only `:cut` at an edge of a marker, and only `:clipped` at an end of an axis, and then the bar or line does go further.
- A bar's pieces cover all of its values that the axis shows, and none beyond its ends. Each but the last is `:cut` at one edge of a marker, and the next goes on from the other edge.
- If a line stays within one stretch of one axis, the other axis splits it just as it would a bar. That the pieces follow the true line is only tested, and so is the splitting of any other line.

**Ticks**
- Ticks go from lowest to highest, and no two are closer than the spacing, less a millionth of it, even across a marker.
- No tick is hidden, off the axis or inside a marker. Each is in the stretch that it names, just where `position_of` puts its value. For a lead or a multiple, that rests on a check of its value on every call.
- Each pinned value that the axis shows has a tick at that value, with a step of 0, unless it's too close to the tick of a lower pinned value. So it never gives way to a lead or a multiple.
- A lead or a multiple that was found is only left out if it's too close to a tick that's kept. That the right ones are found, with round values and the right `step`, is only tested.
- In a stretch whose data isn't a single point, no two of the multiples that were found are too close to both be kept. That rests on a check of the main step on every call.
- Every stretch has a tick in it, or less than the spacing away. The first tick is in the lowest stretch, or at a pinned value.

**Sizes**

The prover can only bound rounding where numbers have a range. So these three are proved for a `length` from 1e-9 to 1e9, and each to within 1e-12 times that length.
- Each marker is as long as `marker`.
- Each break gains at least `min_gain`, and at least a thousandth of its marker and margins, if the kept width at its turn is from 1e-21 to 1e40. That the planner adds that width up correctly is only tested.
- Any two values in a stretch are as far apart as `scale()` says, if the axis isn't flat, that whole stretch is between -1e20 and 1e20, and the kept width is from 1e-20 to 1e20. This may also be off by 1e-13 of the stretch's largest absolute value, at that scale. That's tiny for most data, but at a scale of 8 it's 800 for an outlier of 1e15. So in such an outlier's own stretch, the scale is only tested.

The claims are on each call, and in laws.stet. rules.stet, tick_rules.stet and ticking/proofs/ define their terms, and planning/proofs/ has the lemmas about rounding. Your own `stet prove` or release proves again that the package can't panic, which takes about a minute the first time. slow/importer.sh tries that, with the examples above.

## What's only tested
- No other choice of breaks draws the data larger, to within rounding. The proofs alone would allow an axis that's never broken. On small inputs, `Axis.new` is compared with a search of every set of gaps in exact arithmetic, at every whole `min_gain`.
- The rule on single points, which is compared with exact arithmetic on values that are a few floats apart, at many sizes.
- That every gap in the data is found, and that the markers and the scale stay as they were when allowing more breaks cuts nothing more.
- The gains and the shared scale at more extreme sizes, from 2^-1000 to 2^1000.
- At any size, a marker is never shorter than `marker`, and so never has no size. Adding up the lengths as F64s gives exactly `length`. These two are `tested claim`s, which the tests try on the axes that they plan.
- The lowest and highest values are drawn at the very ends of an axis that isn't flat.
- A flat axis has just one tick, and a line that the other axis cuts strictly inside its span is in its middle there.
- Each margin has its size, and the two mappings undo each other, both to within rounding.
- Where a line meets a break or the end of an axis, its other coordinate is on the line. If neither axis shows all of a line, that its pieces are in order, and none is left out or added. These are compared with the true line in big integers, with outliers and ends as far away as 9e307. From there to the 1e400 limit, the tests mostly draw diagonals. If both axes are flat, a line whose ends are over 1e400 times the size of their values can get a piece though it misses them.
- Which step is the main one, each stretch's lead, that every multiple is found, and the order of the ticks' turns. These are compared with a model in whole numbers, for numbers and times. Multiples are also compared with exact fractions, up to 2^56 steps from the origin.
- That pinning leaves the main step and the leads as they were, and that a pinned value with no tick takes no room. These are compared with the same model. Examples check that a pinned -0 becomes 0.
- That `ticks` only refuses a step when one that's out of range is needed. The proofs alone would let it refuse any axis that isn't flat.
- That a `Problem` from `Axis.new` names the first bad item, and the wording of each `Problem`'s message.
