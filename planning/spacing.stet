// Measures the axis, its markers and its margins in whole grains.
//
// A grain is the step between floats at the far end of the axis. Every multiple of it along the
// axis is an F64, which makes each sum and difference of lengths exact.

pub type Grains = Int where 0 <= it <= 1 << 53

// A marker or a margin that's longer than the axis is counted as the whole of it. No break fits
// either way.
pub type Spacing {
  pub readonly length: F64,
  pub readonly total: Grains,
  pub readonly marker: Grains,
  pub readonly margin: Grains,
} where 0.0 < length <= F64.max_value(), total > 0

pub fn Spacing.new(length: F64, marker: F64, margin: F64) -> Spacing {
  require 0.0 < length <= F64.max_value()

  claim result.length == length

  bare = Spacing { length, total: grains_in(length), marker: 0, margin: 0 }
  Spacing { ..bare, marker: bare.round_up(marker), margin: bare.round_up(margin) }
}

// The float just below the length is one grain short of it, and its significand counts grains.
fn grains_in(length: F64) -> Grains {
  require 0.0 < length <= F64.max_value()

  claim result > 0

  below = length.bits() - 1
  is_subnormal = below < 1 << 52
  Int(if is_subnormal { below } else { (1 << 52) + below % (1 << 52) }) + 1
}

fn Spacing.grain(self) -> F64 { @length / F64(@total) }

fn Spacing.round_up(self, size: F64) -> Grains {
  // A tiny size divided by a huge grain is 0.
  (size / @grain()).ceil().to_int_clamped(if size > 0.0 { 1 } else { 0 }, @total)
}

// Returns the number of grains that's nearest to a distance, up to a limit.
pub fn Spacing.round(self, distance: F64, limit: Grains) -> Grains {
  // This gives what F64.round would, but the prover doesn't know that that keeps order.
  halves = (distance / @grain() * 2.0).to_int_clamped(0, 2 * limit)
  (halves + 1) / 2
}

// The product is exact. The prover can't see that, so the far end of the axis is spelled out.
pub fn Spacing.distance(self, grains: Int) -> F64 {
  claim if grains >= 0 { 0.0 <= result <= @length }

  if grains < @total { min(F64(grains) * @grain(), @length) } else { @length }
}

pub fn Spacing.break_cost(self) -> Int { @marker + 2 * @margin }

// Whether so many breaks leave any room for the data.
pub fn Spacing.fits(self, breaks: Size) -> Bool {
  claim result == (breaks * @break_cost() < @total)

  i128(breaks) * @break_cost() < @total
}

// Returns the room that's left for the data once some breaks are paid for.
pub fn Spacing.room_after(self, breaks: Size) -> Grains {
  require @fits(breaks)

  @total - breaks * @break_cost()
}

pub proof fn distances_keep_order(spacing: Spacing, fewer: Int, more: Int) {
  require 0 <= fewer <= more

  claim spacing.distance(fewer) <= spacing.distance(more)

  prove 0.0 <= spacing.grain() <= spacing.length
  prove 0.0 <= F64(fewer) <= F64(more)
  prove F64(fewer) * spacing.grain() <= F64(more) * spacing.grain()
}

pub proof fn rounding_keeps_order(spacing: Spacing, shorter: F64, longer: F64, limit: Grains) {
  require 0.0 <= shorter <= longer

  claim spacing.round(shorter, limit) <= spacing.round(longer, limit)

  spec a = shorter / spacing.grain()
  spec b = longer / spacing.grain()
  prove 0.0 <= spacing.grain() <= spacing.length
  prove a.is_nan() or 0.0 <= a <= b
  prove a.is_nan() or 0.0 <= a * 2.0 <= b * 2.0
}
