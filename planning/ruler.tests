fn expect_exact_grains(length: F64) {
  ruler = Ruler.new(length, 0.0, 0.0)
  expect ruler.grain() == length - length.nextafter(0.0)
  expect F64(ruler.total) * ruler.grain() == length
  expect ruler.distance(ruler.total - 1) == length.nextafter(0.0)
}

test "a grain is the step below the length, at each power of two and next to it" {
  for exponent in -1073..=1023 {
    power = F64(1).ldexp(exponent)
    for toward in [0.0, power, F64.infinity()] { expect_exact_grains(power.nextafter(toward)) }
  }

  expect_exact_grains(F64.max_value())
}

test "a grain is the step below any length" (length: F64) {
  if length.is_finite() and length != 0.0 { expect_exact_grains(length.abs()) }
}

test "sizes are rounded up, to at least a grain and at most the axis" {
  ruler = Ruler.new(400.0, 0.1, 8.0)
  expect 0.1 < ruler.distance(ruler.marker) < 0.1 + ruler.grain()
  expect ruler.distance(ruler.margin) == 8.0

  odd = Ruler.new(1e300, 5e-324, F64.max_value())
  expect odd.marker == 1 and odd.margin == odd.total
}

test "a distance is rounded to the nearest grain, up to the limit" {
  ruler = Ruler.new(400.0, 8.0, 8.0)
  grains = [0.0, 2.4, 2.5, 9.0].map(count => ruler.round(count * ruler.grain(), 5))
  expect grains == [0, 2, 3, 5]
}
