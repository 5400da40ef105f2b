# Notes

## Rules that must always hold
1. A break never hides one of my values, any part of one of my ranges, or a value that I protected.
2. I never get more breaks than I allowed. At its turn, each one gains at least the room that I asked for, and more than a thousandth of the room that its marker and margins take, to within rounding.
3. No other choice of breaks that passes the rules in README.md would draw my data larger, to within rounding.
4. Allowing more breaks never restores a gap that was cut. If I got fewer breaks than I allowed, allowing more changes nothing.
5. All the kept stretches are drawn at one scale, and a larger value is never drawn before a smaller one.
6. The stretches and the markers add up exactly to the length of my axis.
7. A position leads back to the value that's drawn there. Data that's all one single point is drawn in the middle of its axis, and every position leads back to its lowest value.
8. No bar or line is drawn through a marker, and none loses a part that the axis shows.
9. No tick is hidden, off the axis or inside a marker. Each is just where the axis draws its value.
10. No two ticks are closer than my spacing, even across a marker. A distance that falls short by under a millionth of the spacing is enough.
11. No tick is left out unless it's too close to one that's kept. A pinned tick never gives way to a lead or a multiple, and in a stretch that isn't a single point, one multiple of the main step never crowds out another.

## Other rules that a user would notice
**Breaks and positions**
- Gaps' widths are compared as F64s, so rounding decides between gaps that are equal as decimals, and a change of unit can move a break. With one break, the values 0, 1, … 4 lose their lowest gap, but 0, 0.1, … 0.4 lose their highest.
- A break hides only what's strictly between its `low` and `high`, so those two values are drawn, at the marker's edges to within their own rounding.
- A marker can't have a size of 0, since nobody could see the break.
- Of several problems, `Axis.new` reports a bad `length` first, then `min_gain`, `marker` and `margin`, and last any in the data.
- So that lengths add up exactly, `marker` and `margin` are rounded up to a multiple of the step between floats at `length`. Whole numbers and halves don't change.
- Next to a value so large that a margin's worth of difference rounds away, the margin is still drawn in full. That stretch's `low` and `high` can then be equal, and `position_of` puts them where the value is, a margin away from the marker.
- `scale()` is also infinite if the axis isn't flat, but its data is so narrow that the scale overflows.

**Bars and lines**
- On a flat axis, a bar or line that goes beyond the data runs on to the end of the axis, and is `:clipped` there.
- If both axes stop a line at the very same point, its `edge` is the x axis's.
- A line that's within the 1e400 limit is placed as exactly beside a huge outlier as anywhere else. One that's past it, and that neither axis shows whole, is refused even if it would have missed the chart.

**Ticks**
- Two multiples are equally near the middle of a stretch's data if they are so in decimal, where all four numbers have at most 15 digits. So the lead of 0.1 to 0.4 is 0.2, though as floats 0.3 is a hair nearer. Longer numbers are compared exactly, as floats.
- A multiple is wherever its rounded value is. Where floats are farther apart than the step, several multiples share a value, and make at most one tick.
- A tick's value is never -0, even if that's the lone value of its stretch.
- The limits of 1e-300 and 1e300 on a step are in the values' unit. A lead that needs too small a step fails the call, even if it wouldn't have been kept.
- Plain numbers ignore a clock's offset. An offset or a spacing that's out of range is refused all the same, even on a flat axis.
- A value that's pinned twice gets one tick, and so do 0 and -0.
