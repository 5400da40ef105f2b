fn ticks_at(positions: [F64]) -> List<Tick> {
  positions.map(position => Tick { value: position, position, step: 1.0, stretch: 0 })
}

fn kept_of(leads: [F64], multiples: [F64], spacing: F64, pins: [F64] = []) -> List<F64> {
  thin_out(ticks_at(pins), ticks_at(leads), ticks_at(multiples), spacing).map(tick => tick.position)
}

test "the lowest lead goes first, then the highest, and then the others from low to high" {
  expect kept_of([0.0, 9.0], [], 10.0) == [0.0]
  expect kept_of([0.0, 15.0, 20.0], [], 10.0) == [0.0, 20.0]
  expect kept_of([0.0, 12.0, 18.0, 30.0], [], 10.0) == [0.0, 12.0, 30.0]
}

test "the multiples fill in from low to high, where the leads leave room" {
  expect kept_of([15.0, 50.0], [0.0, 5.0, 15.0, 20.0, 25.0, 30.0, 45.0, 60.0], 10.0)
    == [0.0, 15.0, 25.0, 50.0, 60.0]
}

test "the pins go before all the others, from low to high" {
  expect kept_of([0.0, 50.0], [10.0, 20.0, 40.0], 10.0, pins: [5.0, 45.0]) == [5.0, 20.0, 45.0]
  expect kept_of([], [], 10.0, pins: [0.0, 6.0, 12.0, 18.0]) == [0.0, 12.0]
}

test "a lead that gives way to a pin takes no room from the next" {
  expect kept_of([6.0, 12.0], [], 10.0, pins: [0.0]) == [0.0, 12.0]
}

test "a distance may fall short by under a millionth" {
  expect is_enough(999_999.001, 1e6) and not is_enough(999_999.0, 1e6)
  expect is_enough(5e-324, 5e-324) and not is_enough(0.0, 5e-324)
  expect is_enough(1e308, 1.0) and not is_enough(1.0, 1e308)
}
