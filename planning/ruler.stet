// Measures the axis, its markers and its margins in whole grains.
//
// A grain is the step between floats at the far end of the axis. Every multiple of it along the
// axis is an F64, which makes each sum and difference of lengths exact.

part proofs/ruler

import ./proofs/products { errors_add_up, is_ordinary_length }

pub type Grains = Int where 0 <= it <= 1 << 53

// A marker or a margin that's longer than the axis is counted as the whole of it. No break fits
// either way.
pub type Ruler {
  pub readonly length: F64,
  pub readonly total: Grains,
  pub readonly marker: Grains,
  pub readonly margin: Grains,
} where 0.0 < length <= F64.max_value(), total > 0

pub fn Ruler.new(length: F64, marker: F64, margin: F64) -> Ruler {
  require 0.0 < length <= F64.max_value()

  claim result.length == length
  claim if is_ordinary_length(length) { result.total >= 1 << 52 }
  claim if is_ordinary_length(length) {
    result.stands_for(result.marker, marker) and result.stands_for(result.margin, margin)
  }

  bare = Ruler { length, total: grains_in(length), marker: 0, margin: 0 }
  Ruler { ..bare, marker: bare.round_up(marker), margin: bare.round_up(margin) }
}

// The float just below the length is one grain short of it, and its significand counts grains.
fn grains_in(length: F64) -> Grains {
  require 0.0 < length <= F64.max_value()

  claim result > 0
  claim if is_ordinary_length(length) { result >= 1 << 52 }

  below = length.bits() - 1
  is_subnormal = below < 1 << 52
  Int(if is_subnormal { below } else { (1 << 52) + below % (1 << 52) }) + 1
}

fn Ruler.grain(self) -> F64 { @length / F64(@total) }

fn Ruler.round_up(self, size: F64) -> Grains {
  claim if @is_ordinary() { @stands_for(result, size) }

  // A tiny size divided by a huge grain is 0.
  (size / @grain()).ceil().to_int_clamped(if size > 0.0 { 1 } else { 0 }, @total)
}

// Returns the number of grains that's nearest to a distance, up to a limit.
pub fn Ruler.round(self, distance: F64, limit: Grains) -> Grains {
  // This gives what F64.round would, but the prover doesn't know that that keeps order.
  halves = (distance / @grain() * 2.0).to_int_clamped(0, 2 * limit)
  (halves + 1) / 2
}

// The product is exact. The prover can't see that, so the far end of the axis is spelled out.
pub fn Ruler.distance(self, grains: Int) -> F64 {
  claim if grains >= 0 { 0.0 <= result <= @length }

  if grains < @total { min(F64(grains) * @grain(), @length) } else { @length }
}

pub fn Ruler.break_cost(self) -> Int { @marker + 2 * @margin }

// Whether so many breaks leave any room for the data.
pub fn Ruler.fits(self, breaks: Size) -> Bool {
  claim result == (breaks * @break_cost() < @total)

  i128(breaks) * @break_cost() < @total
}

// Returns the room that's left for the data once some breaks are paid for.
pub fn Ruler.room_after(self, breaks: Size) -> Grains {
  require @fits(breaks)

  @total - breaks * @break_cost()
}

pub spec fn Ruler.is_ordinary(self) -> Bool { is_ordinary_length(@length) and @total >= 1 << 52 }

// Whether some grains are a size that was asked for, or else fill the axis.
pub spec fn Ruler.stands_for(self, grains: Grains, size: F64) -> Bool {
  if size >= 0.0 and grains < @total {
    size <= 2.0 * @length
      and @distance(grains).is_near(size, @length * 2e-15)
      and size <= F64(grains) * @grain() * (1.0 + 1e-15)
  }
}

// Whether the space between two positions is that of a marker.
pub spec fn Ruler.has_marker(self, start: F64, end: F64) -> Bool {
  opaque
  0.0 <= start <= end <= @length
    and if @is_ordinary() { (end - start).is_near(@distance(@marker), @length * 2e-15) }
}
