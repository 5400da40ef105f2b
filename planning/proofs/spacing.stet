// What rounding can and can't do to a distance that's measured in grains.

part of spacing

pub proof fn distances_keep_order(spacing: Spacing, fewer: Int, more: Int) {
  require 0 <= fewer <= more

  claim spacing.distance(fewer) <= spacing.distance(more)

  prove 0.0 <= spacing.grain() <= spacing.length
  prove 0.0 <= F64(fewer) <= F64(more)
  prove F64(fewer) * spacing.grain() <= F64(more) * spacing.grain()
}

pub proof fn rounding_keeps_order(spacing: Spacing, shorter: F64, longer: F64, limit: Grains) {
  require 0.0 <= shorter <= longer

  claim spacing.round(shorter, limit) <= spacing.round(longer, limit)

  spec a = shorter / spacing.grain()
  spec b = longer / spacing.grain()
  prove 0.0 <= spacing.grain() <= spacing.length
  prove a.is_nan() or 0.0 <= a <= b
  prove a.is_nan() or 0.0 <= a * 2.0 <= b * 2.0
}

pub proof fn distances_add_up(spacing: Spacing, start: Int, size: Int) {
  require spacing.is_ordinary(), 0 <= start, 0 <= size, start + size <= spacing.total

  claim (spacing.distance(start + size) - spacing.distance(start)).is_near(
    spacing.distance(size),
    spacing.length * 2e-15,
  )
}

pub proof fn leaves_a_marker(spacing: Spacing, start: Int) {
  require 0 <= start, start + spacing.marker <= spacing.total

  claim spacing.distance(start) <= spacing.distance(start + spacing.marker)
  claim spacing.has_marker(spacing.distance(start), spacing.distance(start + spacing.marker))

  distances_keep_order(spacing, start, start + spacing.marker)
  if spacing.is_ordinary() { distances_add_up(spacing, start, spacing.marker) }
}
