# Notes

## Open questions about the spec
None.

## Rules that must always hold
1. A break never hides one of my values, any part of one of my ranges, or a value that I protected.
2. I never get more breaks than I allowed, and each one gains at least the room that I asked for at its turn.
3. No other choice of breaks that passes the rules in README.md would draw my data larger, to within rounding.
4. All the kept stretches are drawn at one scale, and a larger value is never drawn before a smaller one.
5. The stretches and the markers add up exactly to the length of my axis.
6. A position leads back to the value that's drawn there.
7. No bar or line is drawn through a marker, and none loses a part that the axis shows.
8. Allowing more breaks never restores a gap that was cut. If I got fewer breaks than I allowed, allowing more changes nothing.

## Other rules that a user would notice
- A bar occupies only its end, or it could never cross a break. Give that as a value, and protect its baseline. A range is for what must stay in one piece.
- The rule on single points only keeps gaps from being cut. If all of an axis's data is one such point, as with just 0.3 and 0.1 + 0.2, the axis has no breaks, and its lowest and highest values are still at its ends.
- Of two gaps whose widths are equal as F64s, the lower is cut first.
- A break hides only what's strictly between its `low` and `high`, so those two values are drawn, at the marker's edges to within their own rounding.
- Margins are only kept beside markers. The lowest and highest values are at the very ends of the axis.
- An axis with a single value draws it in the middle, and its `scale()` is infinite. So is that of an axis whose data is so narrow that the scale overflows.
- A marker can't have a size of 0, since nobody could see the break. One that's too large to fit just means no breaks.
- So that lengths add up exactly, `marker` and `margin` are rounded up to a multiple of the step between floats at `length`. Whole numbers and halves don't change.
- Next to a value so large that a margin's worth of difference rounds away, the margin is still drawn in full. That stretch's `low` and `high` can then be equal, and `position_of` puts them where the value is, a margin away from the marker.
- With a `margin` of 0, a lone outlier's stretch has no length, and nor has the piece of a bar in it.
- If both axes stop a line at the very same point, its `edge` is the x axis's.
- A line is placed as exactly beside a huge outlier as anywhere else, unless its ends are more than 1e400 times as far apart as the data is wide.
- Values whose difference overflows an F64, such as -1e308 and 1e308, are refused on one axis or in one line.
