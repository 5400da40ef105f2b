// The wording of each Problem. When a call fails is tested with the rest of that call.
import brokenaxis { Problem }

test "each problem's message says what's wrong" {
  messages: List<(Problem, Text)> = [
    (:no_values, "an axis needs at least one value, range or protected value"),
    (:bad_value(3), "the value at index 3 isn't finite"),
    (:bad_range(4), "the range at index 4 has an end that isn't finite"),
    (:bad_protected(5), "the protected value at index 5 isn't finite"),
    (:bad_end, "an end of a bar or line isn't finite"),
    (:too_far_apart, "two values are too far apart for an F64 to hold their difference"),
    (:bad_length, "length has to be finite and more than 0"),
    (:bad_min_gain, "min_gain has to be 0 or more"),
    (:bad_marker, "marker has to be finite and more than 0"),
    (:bad_margin, "margin has to be finite and 0 or more"),
    (:bad_spacing, "spacing has to be finite and at least a millionth of the axis's length"),
    (:bad_offset, "offset has to be less than a day either way"),
    (:bad_pinned(1), "the pinned value at index 1 isn't finite"),
    (:step_too_small, "the ticks would need a step under 1e-300"),
    (:step_too_large, "the ticks would need a step over 1e300"),
    (:line_too_long, "a line's ends are over 1e400 times as far apart as an axis's kept width"),
  ]

  for (problem, message) in messages { expect "{problem}" == message }
}
