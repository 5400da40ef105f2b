// Why a call can fail, and the message for each reason.

part of brokenaxis

// A case that holds a number gives the index of the item that isn't finite.
pub type Problem =
  | no_values
  | bad_value(Int)
  | bad_range(Int)
  | bad_protected(Int)
  | bad_end
  | too_far_apart
  | bad_length
  | bad_min_gain
  | bad_marker
  | bad_margin
  | bad_spacing
  | bad_offset
  | bad_pinned(Int)
  | step_too_small
  | step_too_large
  | line_too_long

Problem is Shown {
  fn text(self) -> Text {
    match self {
      :no_values => "an axis needs at least one value, range or protected value"
      :bad_value(at) => "the value at index {at} isn't finite"
      :bad_range(at) => "the range at index {at} has an end that isn't finite"
      :bad_protected(at) => "the protected value at index {at} isn't finite"
      :bad_end => "an end of a bar or line isn't finite"
      :too_far_apart => "two values are too far apart for an F64 to hold their difference"
      :bad_length => "length has to be finite and more than 0"
      :bad_min_gain => "min_gain has to be 0 or more"
      :bad_marker => "marker has to be finite and more than 0"
      :bad_margin => "margin has to be finite and 0 or more"
      :bad_spacing => "spacing has to be finite and at least a millionth of the axis's length"
      :bad_offset => "offset has to be less than a day either way"
      :bad_pinned(at) => "the pinned value at index {at} isn't finite"
      :step_too_small => "the ticks would need a step under 1e-300"
      :step_too_large => "the ticks would need a step over 1e300"
      :line_too_long => "a line's ends are over 1e400 times as far apart as an axis's kept width"
    }
  }
}
