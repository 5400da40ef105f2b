test "round answers are exact" {
  scale = Scale { width: 100.0, room: 400.0 }
  value = F64(each(0..=100))
  expect scale.distance_of(value) == 4.0 * value
  expect scale.difference_of(4.0 * value) == value
}

test "extreme widths neither overflow nor vanish" {
  width = each(1e-323, 1e-200, 1e200, F64.max_value())
  scale = Scale { width, room: 400.0 }
  expect scale.distance_of(width / 2.0) == 200.0
  expect scale.difference_of(200.0) == width / 2.0
}

expect Scale { width: 0.0, room: 400.0 }.distance_of(0.0) == 0.0
