// What rounding can and can't do to a distance that's measured in grains.

part of spacing

pub proof fn distances_keep_order(spacing: Spacing, fewer: Int, more: Int) {
  require 0 <= fewer <= more <= Int.max_value()

  claim spacing.distance(fewer) <= spacing.distance(more)

  prove 0.0 <= spacing.grain() <= spacing.length
  prove 0.0 <= F64(fewer) <= F64(more)
  prove F64(fewer) * spacing.grain() <= F64(more) * spacing.grain()
}

pub proof fn rounding_keeps_order(spacing: Spacing, shorter: F64, longer: F64, limit: Grains) {
  require 0.0 <= shorter <= longer

  claim spacing.round(shorter, limit) <= spacing.round(longer, limit)

  spec a = shorter / spacing.grain()
  spec b = longer / spacing.grain()
  prove 0.0 <= spacing.grain() <= spacing.length
  prove a.is_nan() or 0.0 <= a <= b
  prove a.is_nan() or 0.0 <= a * 2.0 <= b * 2.0
}

pub proof fn distances_add_up(spacing: Spacing, start: Int, size: Int) {
  require spacing.is_ordinary(), 0 <= start, 0 <= size, start + size <= spacing.total

  claim (spacing.distance(start + size) - spacing.distance(start)).is_near(
    spacing.distance(size),
    spacing.length * 2e-15,
  )
}

pub proof fn leaves_a_marker(spacing: Spacing, start: Int) {
  require 0 <= start, start + spacing.marker <= spacing.total

  claim spacing.distance(start) <= spacing.distance(start + spacing.marker)
  claim spacing.has_marker(spacing.distance(start), spacing.distance(start + spacing.marker))

  distances_keep_order(spacing, start, start + spacing.marker)
  if spacing.is_ordinary() { distances_add_up(spacing, start, spacing.marker) }
}

pub proof fn is_no_less_than_a_grain(spacing: Spacing, grains: Grains) {
  require spacing.is_ordinary(), grains > 0

  claim spacing.distance(grains) >= 1e-26
}

pub proof fn rounds_to_a_near_grain(spacing: Spacing, distance: F64, limit: Grains) {
  require spacing.is_ordinary(), limit <= spacing.total
  require 0.0 <= distance <= spacing.distance(limit) + spacing.length * 5e-16

  claim spacing.distance(spacing.round(distance, limit)).is_near(distance, spacing.length * 8e-15)

  spec rounded = spacing.round(distance, limit)
  prove spacing.length * 1e-16 <= spacing.grain() <= spacing.length * 3e-16
  is_a_product(spacing, limit)
  is_a_product(spacing, rounded)
  rounds_a_quotient(spacing.length, spacing.grain(), distance, limit)
  errors_add_up(
    spacing.length,
    spacing.distance(rounded),
    F64(rounded) * spacing.grain(),
    distance,
    spacing.length * 3e-16,
    spacing.length * 4e-15,
  )
}

proof fn is_a_product(spacing: Spacing, grains: Grains) {
  require spacing.is_ordinary(), grains <= spacing.total

  claim spacing.distance(grains).is_near(F64(grains) * spacing.grain(), spacing.length * 3e-16)
}

proof fn rounds_a_quotient(length: F64, grain: F64, distance: F64, limit: Grains) {
  require is_ordinary_length(length), length * 1e-16 <= grain <= length * 3e-16
  require 0.0 <= distance <= F64(limit) * grain + length * 1e-15

  spec halves = (distance / grain * 2.0).to_int_clamped(0, 2 * limit)

  claim (F64((halves + 1) / 2) * grain).is_near(distance, length * 4e-15)
}

pub proof fn is_the_marker_asked_for(spacing: Spacing, start: F64, end: F64, asked: F64) {
  require spacing.is_ordinary(), spacing.has_marker(start, end), spacing.marker < spacing.total
  require asked >= 0.0, spacing.stands_for(spacing.marker, asked)

  claim (end - start).is_near(asked, spacing.length * 1e-12)
}

// Sizes are rounded up, so however many breaks there are, they leave no more room than was asked.
pub proof fn leaves_no_more_room(spacing: Spacing, breaks: Size, marker: F64, margin: F64) {
  require spacing.is_ordinary(), spacing.fits(breaks), spacing.break_cost() < spacing.total
  require marker >= 0.0, spacing.stands_for(spacing.marker, marker)
  require margin >= 0.0, spacing.stands_for(spacing.margin, margin)

  spec asked = spacing.length - F64(breaks) * (marker + 2.0 * margin)

  claim -spacing.length <= asked <= spacing.length
  claim spacing.distance(spacing.room_after(breaks)) <= asked + spacing.length * 1e-13

  spec paid = breaks * spacing.break_cost()
  prove spacing.length * 1e-16 <= spacing.grain() <= spacing.length * 3e-16
  grains_add_up(spacing.grain(), spacing.marker, spacing.margin, marker, margin)
  grains_multiply(spacing.grain(), breaks, spacing.break_cost(), marker + 2.0 * margin)
  is_a_product(spacing, paid)
  distances_add_up(spacing, paid, spacing.room_after(breaks))
  leaves_the_rest(
    spacing.length,
    F64(breaks) * (marker + 2.0 * margin),
    F64(paid) * spacing.grain(),
    spacing.distance(paid),
    spacing.distance(spacing.room_after(breaks)),
  )
}

proof fn grains_add_up(grain: F64, first: Grains, second: Grains, marker: F64, margin: F64) {
  require 1e-26 <= grain <= 1.0, first + 2 * second <= 1 << 53
  require 0.0 <= marker <= F64(first) * grain * (1.0 + 1e-15)
  require 0.0 <= margin <= F64(second) * grain * (1.0 + 1e-15)

  claim 0.0 <= marker + 2.0 * margin <= F64(first + 2 * second) * grain * (1.0 + 5e-15) + 1e-50
}

proof fn grains_multiply(grain: F64, count: Size, grains: Grains, size: F64) {
  require 1e-26 <= grain <= 1.0, count * grains <= 1 << 53
  require 0.0 <= size <= F64(grains) * grain * (1.0 + 5e-15) + 1e-50

  claim 0.0 <= F64(count) * size <= F64(count * grains) * grain * (1.0 + 1e-14) + 1e-30
}

proof fn leaves_the_rest(length: F64, asked: F64, product: F64, paid: F64, room: F64) {
  require is_ordinary_length(length), 0.0 <= paid <= length, 0.0 <= room <= length
  require 0.0 <= asked <= product * (1.0 + 1e-14) + 1e-30, 0.0 <= product <= 4.0 * length
  require paid.is_near(product, length * 3e-16), (length - paid).is_near(room, length * 2e-15)

  claim -length <= length - asked <= length and room <= (length - asked) + length * 1e-13
}
