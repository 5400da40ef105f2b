// The terms that describe an axis, which the claims of several calls share.
//
// A term in this folder may look like a copy of the code that it judges. They're kept apart so that
// one slip can't change both.

part of brokenaxis

// Whether the values from low to high are all on the axis, with no break among them.
pub spec fn Axis.shows_all(self, low: F64, high: F64) -> Bool {
  @low() <= low and high <= @high() and every at in 1..@stretches.size {
    high <= @stretches[at - 1].high or @stretches[at].low <= low
  }
}

// Whether the positions from start to end are all on the axis, with no marker among them.
pub spec fn Axis.is_kept(self, start: F64, end: F64) -> Bool {
  0.0 <= start and end <= @length and every at in 1..@stretches.size {
    end <= @stretches[at - 1].end or @stretches[at].start <= start
  }
}

pub spec fn Axis.is_kept_between(self, a: F64, b: F64) -> Bool { @is_kept(min(a, b), max(a, b)) }

// Whether the data from low to high differs by no more than 1e-13 of its size.
pub spec fn is_single_point(low: F64, high: F64) -> Bool {
  (high - low) * 1e13 <= low.abs() or (high - low) * 1e13 <= high.abs()
}

// The width of the values that are left once the cut gaps are taken out.
pub spec fn Axis.kept_width(self) -> F64 { layout.data_width(@stretches, @stretches.size) }

// How far rounding may move anything on an axis of ordinary size.
pub spec fn Axis.tolerance(self) -> F64 { @length * 1e-12 }
