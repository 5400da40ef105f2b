import ./steps { Offset, Unit, all_of }

fn lead(low: F64, high: F64, main: F64, unit: Unit = :numbers, offset: Offset = 0) -> (F64, F64)? {
  usable = all_of(unit, offset).filter(step => 1e-300 <= step.size <= main)
  lead_of(Interval { low, high }, usable).map(found => (found.value, found.step))
}

test "a single point leads with its lowest value" {
  expect lead(943.0, 943.0, 5.0) == (943.0, 0.0)
  expect lead(0.3, 0.1 + 0.2, 5.0) == (0.3, 0.0)
  expect lead(1e13 - 1.0, 1e13, 5.0) == (1e13 - 1.0, 0.0)
  expect lead(1e13 - 2.0, 1e13, 5.0) == (1e13, 5.0)
  expect lead(-0.0, -0.0, 5.0) is some((value, _)) and value.bits() == 0
}

test "other data leads with the multiple that's nearest its middle" {
  expect lead(0.0, 47.0, 5.0) == (25.0, 5.0)
  expect lead(0.0, 44.0, 5.0) == (20.0, 5.0)
  expect lead(0.1, 0.15, 0.1) == (0.1, 0.1)
  expect lead(1e-300, 3.0, 1.0) == (2.0, 1.0)
  expect lead(1e308, 1.7e308, 1e300) == (1.35e308, 1e300)
}

test "of two that are equally near, it takes the lower" {
  expect lead(0.0, 45.0, 5.0) == (20.0, 5.0)
  expect lead(-45.0, 0.0, 5.0) == (-25.0, 5.0)
  expect lead(0.1, 0.4, 0.1) == (0.2, 0.1)
  expect lead(0.1, 0.4.nextafter(1.0), 0.1) == (0.3, 0.1)
}

test "where floats are wider apart than the step, it takes the float at the middle" {
  low = 1e17 + 16.0 * F64(each(0..10))
  expect lead(low, low + 32_000.0, 1.0) == (low + 16_000.0, 1.0)
  expect lead(low, low + 32_016.0, 1.0) == (low + 16_000.0, 1.0)
}

test "if the main step has no multiple there, it takes the largest that has" {
  expect lead(941.0, 944.0, 5.0) == (942.0, 2.0)
  expect lead(14.5, 15.5, 100.0) == (15.0, 5.0)
  expect lead(999.9999, 1000.0001, 1e200) == (1000.0, 1000.0)
  expect lead(10_799.0, 10_801.0, 86_400.0, :seconds) == (10_800.0, 10_800.0)
  expect lead(1.5e-200, 2.5e-200, 86_400.0, :seconds, 19_800) == (2e-200, 2e-200)
}

test "there's none if even 1e-300 has no multiple there" {
  expect lead(0.5e-300, 1.5e-300, 1.0) == (1e-300, 1e-300)
  expect lead(1.1e-300, 1.9e-300, 1.0) is none
}

type Tenths = Int where -2000 <= it <= 2000

test "decimal data has the lead that whole numbers would" (from: Tenths, to: Tenths) {
  (value, step) = lead(F64(min(from, to)), F64(max(from, to)), 10.0) else panic("no lead")
  expect lead(F64(min(from, to)) / 100.0, F64(max(from, to)) / 100.0, 0.1)
    == (value / 100.0, step / 100.0)
}
