// Converts between differences in value and distances along the axis.

// So much width in values is drawn in so much room. It's kept as two numbers because their quotient
// can overflow, and is rounded even where the answers are whole numbers.
pub data Scale { width: F64, room: F64 }
  where 0.0 <= width <= F64.max_value(), 0.0 <= room <= F64.max_value()

// The scale of a flat axis, which has no width to draw. See flat.stet.
pub fn Scale.flat(length: F64) -> Scale {
  require 0.0 <= length <= F64.max_value()

  Scale { width: 0.0, room: length }
}

pub fn Scale.is_flat(self) -> Bool { @width == 0.0 }

pub fn Scale.distance_of(self, difference: F64) -> F64 { rescale(difference, @width, @room) }

pub fn Scale.difference_of(self, distance: F64) -> F64 { rescale(distance, @room, @width) }

pub fn Scale.inverse(self) -> Scale { Scale { width: @room, room: @width } }

// Returns what is to new_whole as part is to whole.
fn rescale(part: F64, whole: F64, new_whole: F64) -> F64 {
  // A flat scale's width of 0 mustn't lead to a NaN.
  if part == 0.0 or new_whole == 0.0 { return 0.0 }
  if whole == 0.0 { return F64.infinity() }

  // Multiplying first keeps round answers exact, but at extreme sizes the product leaves F64's
  // range.
  if is_moderate(whole) and is_moderate(new_whole) {
    part * new_whole / whole
  } else {
    part / whole * new_whole
  }
}

fn is_moderate(size: F64) -> Bool { 1e-100 <= size <= 1e100 }

pub proof fn keeps_order(scale: Scale, smaller: F64, larger: F64) {
  require 0.0 <= smaller <= larger

  claim 0.0 <= scale.distance_of(smaller) <= scale.distance_of(larger)
}
