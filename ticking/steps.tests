fn sizes_between(unit: Unit, low: F64, high: F64) -> List<F64> {
  all_of(unit, 0).map(step => step.size).filter(size => low <= size <= high)
}

fn step_of(size: F64, unit: Unit = :numbers, offset: Offset = 0) -> Step {
  all_of(unit, offset).first_where(step => step.size == size) else panic("no step of {size}")
}

expect sizes_between(:numbers, 0.05, 100.0)
  == [0.05, 0.1, 0.2, 0.5, 1.0, 2.0, 5.0, 10.0, 20.0, 50.0, 100.0]

test "times have a clock's steps, between fractions of a second and round numbers of days" {
  seconds = [0.2, 0.5, 1.0, 2.0, 5.0, 10.0, 15.0, 30.0]
  minutes = [1.0, 2.0, 5.0, 10.0, 15.0, 30.0]
  hours = [1.0, 2.0, 3.0, 6.0, 12.0]
  days = [1.0, 2.0, 5.0, 10.0, 20.0, 50.0, 100.0]
  expected = seconds[..]
    + minutes.map(n => n * 60.0)
    + hours.map(n => n * 3600.0)
    + days.map(n => n * 86_400.0)
  expect sizes_between(:seconds, 0.2, 8.64e6) == expected
  expect sizes_between(:milliseconds, 200.0, 8.64e9) == expected.map(size => size * 1000.0)
}

test "the steps go up from the one below 1e-300, and stop by 1e300" {
  unit = each(Unit.all)
  sizes = all_of(unit, 0).map(step => step.size)
  expect sizes.is_sorted() and sizes[..2] == [5e-301, 1e-300]
  expect sizes.last() == if unit is :numbers { 1e300 } else { 8.64e299 }
}

test "a multiple is the float that's nearest to its decimal" {
  tenth = step_of(0.1)
  expect tenth.round_up(0.25) == 0.3 and tenth.round_down(0.1 + 0.2) == 0.3
  expect tenth.round_up(0.3) == 0.3 and tenth.round_up(0.1 + 0.2) == 0.4
  expect tenth.round_up(-0.05).bits() == 0 and tenth.round_down(0.05).bits() == 0
  expect step_of(1e22).round_up(9.5e22) == 1e23
}

test "multiples count from the start of 1970 on the clock" {
  expect step_of(86_400.0, :seconds, 19_800).round_down(0.0) == -19_800.0
  expect step_of(86_400.0, :seconds, -3600).round_up(3601.0) == 90_000.0
  expect step_of(2000.0, :milliseconds, 1).round_up(0.0) == 1000.0
  expect step_of(0.2, :seconds, 1).round_up(0.5) == 0.6
  expect step_of(8.64e299, :seconds, 7).round_up(-1e299) == -7.0
}

test "beside a huge value, every float is a multiple" {
  value = each(1e20, -1e300, F64.max_value())
  step = step_of(each(1e-300, 10.0))
  expect step.round_up(value) == value and step.round_down(value) == value
}

test "past the last finite multiple, the next is infinite" {
  step = each(step_of(1e300), step_of(8.64e299, :seconds, 1))
  expect step.round_up(F64.max_value()) == F64.infinity()
  expect step.round_down(F64.min_value()) == -F64.infinity()
}

// Works a multiple out as a fraction of big integers.
fn Step.exact_multiple(self, count: Int) -> F64 {
  ten = Integer.from_int(10)
  denominator = ten.pow(max(-@exponent, 0))
  numerator =
    ten.pow(max(@exponent, 0)).mul_int(@digits).mul_int(count).add(denominator.mul_int(@origin))
  numerator.divide_to_float(denominator) else F64.infinity().copysign(F64(count))
}

type Nearby = Int where -40 <= it <= 40

test "rounding finds the next multiple, however many steps it is from the origin" (
  unit: Unit,
  offset: Offset,
  rank: Nearby,
  nudge: Nearby,
) {
  steps = all_of(unit, offset)
  for step in [
    steps[0],
    steps[1],
    steps[901 + rank],
    steps[961 + rank],
    steps[1501 + rank],
    steps[steps.size - 1],
  ] {
    for doublings in [0, 20, 47, 50, 52, 53, 54, 55, 56] {
      count = (rank << doublings) / 32 + nudge
      value = step.exact_multiple(count)
      if not value.is_finite() { continue }
      expect step.round_up(value) == value and step.round_down(value) == value

      next = count + 1000.partition_point(more => step.exact_multiple(count + more) == value)
      expect step.round_up(value.nextafter(F64.infinity())) == step.exact_multiple(next)
      expect step.round_down(step.exact_multiple(next).nextafter(-F64.infinity())) == value
    }
  }
}
