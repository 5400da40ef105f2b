fn between(low: F64, high: F64) -> Interval { Interval { low, high } }

expect survey([]) is none
expect survey([between(3.0, 3.0)]) == Survey { extent: between(3.0, 3.0), gaps: [] }

test "ranges that touch, overlap or nest leave no gap, in any order" {
  occupied = [between(20.0, 20.0), between(2.0, 3.0), between(9.0, 12.0), between(0.0, 9.0)]
  expect survey(occupied) == Survey { extent: between(0.0, 20.0), gaps: [between(12.0, 20.0)] }
}

type Small = Int where 0 <= it <= 20

test "a value within the extent is either occupied or in a gap" (ends: List<(Small, Small)>) {
  occupied = ends.map(((a, b)) => between(F64(min(a, b)), F64(max(a, b))))
  found = survey(occupied) else return
  for halves in 0..=40 {
    value = F64(halves) / 2.0
    is_empty = occupied.any(interval => interval.high < value)
      and occupied.any(interval => interval.low > value)
      and not occupied.any(interval => interval.low <= value <= interval.high)
    expect found.gaps.count(gap => gap.low < value < gap.high) == if is_empty { 1 } else { 0 }
  }
}
