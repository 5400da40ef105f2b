// What rounding can and can't do to a distance that's measured in grains.

part of ruler

pub proof fn distances_keep_order(ruler: Ruler, fewer: Int, more: Int) {
  require 0 <= fewer <= more <= Int.max_value()

  claim ruler.distance(fewer) <= ruler.distance(more)

  prove 0.0 <= ruler.grain() <= ruler.length
  prove 0.0 <= F64(fewer) <= F64(more)
  prove F64(fewer) * ruler.grain() <= F64(more) * ruler.grain()
}

pub proof fn rounding_keeps_order(ruler: Ruler, shorter: F64, longer: F64, limit: Grains) {
  require 0.0 <= shorter <= longer

  claim ruler.round(shorter, limit) <= ruler.round(longer, limit)

  spec a = shorter / ruler.grain()
  spec b = longer / ruler.grain()
  prove 0.0 <= ruler.grain() <= ruler.length
  prove a.is_nan() or 0.0 <= a <= b
  prove a.is_nan() or 0.0 <= a * 2.0 <= b * 2.0
}

pub proof fn distances_add_up(ruler: Ruler, start: Int, size: Int) {
  require ruler.is_ordinary(), 0 <= start, 0 <= size, start + size <= ruler.total

  claim (ruler.distance(start + size) - ruler.distance(start)).is_near(
    ruler.distance(size),
    ruler.length * 2e-15,
  )
}

pub proof fn leaves_a_marker(ruler: Ruler, start: Int) {
  require 0 <= start, start + ruler.marker <= ruler.total

  claim ruler.distance(start) <= ruler.distance(start + ruler.marker)
  claim ruler.has_marker(ruler.distance(start), ruler.distance(start + ruler.marker))

  distances_keep_order(ruler, start, start + ruler.marker)
  if ruler.is_ordinary() { distances_add_up(ruler, start, ruler.marker) }
}

pub proof fn is_no_less_than_a_grain(ruler: Ruler, grains: Grains) {
  require ruler.is_ordinary(), grains > 0

  claim ruler.distance(grains) >= 1e-26
}

pub proof fn rounds_to_a_near_grain(ruler: Ruler, distance: F64, limit: Grains) {
  require ruler.is_ordinary(), limit <= ruler.total
  require 0.0 <= distance <= ruler.distance(limit) + ruler.length * 5e-16

  claim ruler.distance(ruler.round(distance, limit)).is_near(distance, ruler.length * 8e-15)

  spec rounded = ruler.round(distance, limit)
  prove ruler.length * 1e-16 <= ruler.grain() <= ruler.length * 3e-16
  is_a_product(ruler, limit)
  is_a_product(ruler, rounded)
  rounds_a_quotient(ruler.length, ruler.grain(), distance, limit)
  errors_add_up(
    ruler.length,
    ruler.distance(rounded),
    F64(rounded) * ruler.grain(),
    distance,
    ruler.length * 3e-16,
    ruler.length * 4e-15,
  )
}

proof fn is_a_product(ruler: Ruler, grains: Grains) {
  require ruler.is_ordinary(), grains <= ruler.total

  claim ruler.distance(grains).is_near(F64(grains) * ruler.grain(), ruler.length * 3e-16)
}

proof fn rounds_a_quotient(length: F64, grain: F64, distance: F64, limit: Grains) {
  require is_ordinary_length(length), length * 1e-16 <= grain <= length * 3e-16
  require 0.0 <= distance <= F64(limit) * grain + length * 1e-15

  spec halves = (distance / grain * 2.0).to_int_clamped(0, 2 * limit)

  claim (F64((halves + 1) / 2) * grain).is_near(distance, length * 4e-15)
}

pub proof fn is_the_marker_asked_for(ruler: Ruler, start: F64, end: F64, asked: F64) {
  require ruler.is_ordinary(), ruler.has_marker(start, end), ruler.marker < ruler.total
  require asked >= 0.0, ruler.stands_for(ruler.marker, asked)

  claim (end - start).is_near(asked, ruler.length * 1e-12)
}

// Sizes are rounded up, so however many breaks there are, they leave no more room than was asked.
pub proof fn leaves_no_more_room(ruler: Ruler, breaks: Size, marker: F64, margin: F64) {
  require ruler.is_ordinary(), ruler.fits(breaks), ruler.break_cost() < ruler.total
  require marker >= 0.0, ruler.stands_for(ruler.marker, marker)
  require margin >= 0.0, ruler.stands_for(ruler.margin, margin)

  spec asked = ruler.length - F64(breaks) * (marker + 2.0 * margin)

  claim -ruler.length <= asked <= ruler.length
  claim ruler.distance(ruler.room_after(breaks)) <= asked + ruler.length * 1e-13

  spec paid = breaks * ruler.break_cost()
  prove ruler.length * 1e-16 <= ruler.grain() <= ruler.length * 3e-16
  grains_add_up(ruler.grain(), ruler.marker, ruler.margin, marker, margin)
  grains_multiply(ruler.grain(), breaks, ruler.break_cost(), marker + 2.0 * margin)
  is_a_product(ruler, paid)
  distances_add_up(ruler, paid, ruler.room_after(breaks))
  leaves_the_rest(
    ruler.length,
    F64(breaks) * (marker + 2.0 * margin),
    F64(paid) * ruler.grain(),
    ruler.distance(paid),
    ruler.distance(ruler.room_after(breaks)),
  )
}

proof fn grains_add_up(grain: F64, first: Grains, second: Grains, marker: F64, margin: F64) {
  require 1e-26 <= grain <= 1.0, first + 2 * second <= 1 << 53
  require 0.0 <= marker <= F64(first) * grain * (1.0 + 1e-15)
  require 0.0 <= margin <= F64(second) * grain * (1.0 + 1e-15)

  claim 0.0 <= marker + 2.0 * margin <= F64(first + 2 * second) * grain * (1.0 + 5e-15) + 1e-50
}

proof fn grains_multiply(grain: F64, count: Size, grains: Grains, size: F64) {
  require 1e-26 <= grain <= 1.0, count * grains <= 1 << 53
  require 0.0 <= size <= F64(grains) * grain * (1.0 + 5e-15) + 1e-50

  claim 0.0 <= F64(count) * size <= F64(count * grains) * grain * (1.0 + 1e-14) + 1e-30
}

proof fn leaves_the_rest(length: F64, asked: F64, product: F64, paid: F64, room: F64) {
  require is_ordinary_length(length), 0.0 <= paid <= length, 0.0 <= room <= length
  require 0.0 <= asked <= product * (1.0 + 1e-14) + 1e-30, 0.0 <= product <= 4.0 * length
  require paid.is_near(product, length * 3e-16), (length - paid).is_near(room, length * 2e-15)

  claim -length <= length - asked <= length and room <= (length - asked) + length * 1e-13
}
