# Reviews
Of the gaps below, 3, 4, 5 and 7 have since been mended, and the owner settled 1 and 2 as they are. Gaps 6, 8 and 9 are open.

## 2027-01-08, at c64a00f
**No bug found.**

### What I tried
All of it went through a caller that isn't committed, and a model in exact fractions that I wrote for this review.
- 30,000 random axes, each with its ticks: whole numbers, decimals, times with offsets, many ties, outliers up to 1e40, sizes from 1e-280 to 1e280, margins of 0, and pins that were repeated, crowded, hidden or -0. Every break and tick matched the model.
- 68,000 lines across pairs of such axes, and `value_at` at random positions. All matched. I left axes with a single value out of that count: there a line runs on to the end of the axis and is `:clipped`, as a bar is, where my model drew a dot.
- By hand: bars, single values, pins at a marker's edge, the largest and smallest floats, and which of several bad arguments is reported. The demo's SVG parses, and slow/importer.sh passes.
- Speed: planning a million values took up to 0.3 s, a million ticks 0.2 s, the ticks of 100,000 stretches 0.3 s, and 100,000 pins on a small axis under 0.02 s. One line across a million breaks on both axes took 10 s.

### Known gaps, for the owner to decide
README.md or NOTES.md names each of these. Unless a case says otherwise, the length is 400, the marker and the margin are 8, up to 2 breaks must each gain 200, and the spacing is 40.
1. **A pin can lose its tick to a lower pin, with no warning,** though the ticket says that each gets one. Take -943, 12, 30 and 47, with 0 protected, and pin both 0 and -943. The ticks are -943 and 5, 10, … 45. So 0 loses its tick to an outlier across a marker, which is the ticket's own complaint, and the order of the pins can't change that. Should the call fail, or the pin that's listed first win?
2. **A pin that's hidden or off the axis is dropped, with no warning.** Take 12, 30, 47 and 943, with 0 protected, and pin a limit of 100 or 1000. The ticks are just those with nothing pinned. So a threshold's label comes and goes with the data, unless it's protected too. Should the call fail?
3. **With a `min_gain` of 0, rounding can make breaks that gain nothing.** On a length of 240, with up to 20 breaks, the values 0, 1, … 10 get none, but 0, 0.1, … 1 get four, and are drawn no larger. This needs a gap that's just as long as its marker and margins.
4. **Past the accepted limit of 1e400, a line gains false pieces,** where NOTES.md only says that it's placed less exactly. Plan both axes from 1e-300, 2e-300, 1e-290, 1e-280 and 1e300, with up to 9 breaks that gain 100. The diagonal from the lowest corner to the highest should have 4 pieces. It has 10, such as one from (0, 344) to (336, 360). With 30,000 values spread from 1e-300 to 1e300, and every gap cut, it had 50 million and took a minute. I know of no real data like that.

## 2027-01-08, a second review, at d28d0cb
**No bug found.**

### What I tried
I looked where the review above didn't, through callers that aren't committed.
- 12,000 axes of values, ranges and protected values, each against a search of every set of gaps. None could have been drawn larger. Reordering or repeating the data, tripling all the lengths, and moving to milliseconds on another clock each gave the same chart.
- 96,000 bars matched a model. So did 76,000 lines, in exact fractions, of which 23,000 had a single-value axis. Each line was the same backward, and with its axes swapped. The axes had lengths down to 1, fractional markers, and times in microseconds and nanoseconds that were a few floats apart.
- Another 20,000 lines ended exactly on a break's `low` or `high`, and about a quarter of those differed from the model. In those that I read, the package puts that rounded value at the marker's edge, as NOTES.md says, where the model doesn't round it.
- A web page that adds the package builds. In a page test, 11,160 calls gave exactly the native answers. `stet release` of the package passes.
- Speed: 10,000 small charts with ticks took 0.4 s, a million equal, nested, touching or falling ranges up to 0.3 s, and a million line segments across 99,999 breaks 0.6 s.

### More known gaps, for the owner to decide
Each follows a rule in README.md or NOTES.md. The options are as in the list above, whose four gaps are still open.

5. **Times in seconds can get ragged ticks when the step is a small part of a second.** Take 1799020800 and 1799020800.01, in `:seconds`. The ticks are at 0, 2, 4, 5, 7 and 9 ms, where the same times in `:milliseconds` get all eleven. Rounding puts some multiples 39.997 apart, which is short by more than the millionth that's allowed. This needs a step that's almost exactly as long as the spacing, as round sizes often give. Should the allowance cover the values' own rounding?
6. **With a `margin` of 0, an outlier's bar is no taller than the next one.** Take 12, 30, 47 and 943, with 0 protected. The bars for 47 and 943 both fill 0 to 392, since the piece past the marker is from 400 to 400. Unless the caller draws the `:cut` edge, a reader can't tell which is the outlier. Should README.md warn of that?
7. **A flat series with a rounding error fills the axis.** The values 0.3, 0.1 + 0.2 and 0.3 are drawn at 0, 400 and 0, where a single value is drawn at 200. Should an axis that's all one single point be drawn in the middle too?
8. **A marker that can't fit means no breaks, with no warning.** On a length of 1, with a `min_gain` of 0.5 and the default marker and margin, the data of gap 6 isn't cut. With both set to 0.02, it is. Should the call fail?
9. **Rounding decides between gaps that are equal as decimals.** With one break that gains 50, the values 0, 1, … 4 lose their lowest gap, but 0, 0.1, … 0.4 lose their highest. So a change of unit can move a break. A lead's ties are already settled in decimal.
