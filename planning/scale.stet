// Converts between differences in value and distances along the axis.

// So much width in values is drawn in so much room. It's kept as two numbers because their quotient
// can overflow, and is rounded even where the answers are whole numbers.
pub data Scale { width: F64, room: F64 }

pub fn Scale.distance_of(self, difference: F64) -> F64 { rescale(difference, @width, @room) }

pub fn Scale.difference_of(self, distance: F64) -> F64 { rescale(distance, @room, @width) }

// Returns what is to new_whole as part is to whole.
fn rescale(part: F64, whole: F64, new_whole: F64) -> F64 {
  // An axis with a single value has a width of 0, which mustn't divide 0.
  if part == 0.0 { return 0.0 }

  // Multiplying first keeps round answers exact, but at extreme sizes the product leaves F64's
  // range.
  if is_moderate(whole) and is_moderate(new_whole) {
    part * new_whole / whole
  } else {
    part / whole * new_whole
  }
}

fn is_moderate(size: F64) -> Bool { 1e-100 <= size <= 1e100 }
