// The terms and the lemmas that only laws.stet uses.

part of brokenaxis

// The prover can only bound rounding errors for numbers that have a range.
pub spec fn Axis.is_ordinary(self) -> Bool {
  1e-9 <= @length <= 1e9 and 1e-20 <= @kept_width() <= 1e20
}

pub spec fn Axis.cuts_all_of(self, other: Axis) -> Bool {
  every gap: Interval {
    if other.cuts(gap) { @cuts(gap) }
  }
}

// Adds up the length of each stretch, and of the marker below it.
pub spec fn exact_total(stretches: [Stretch]) -> Int {
  last = stretches.last() else return 0
  rest = stretches[..stretches.size - 1]
  marker = if rest.last() is some(below) { exactly(last.start) - exactly(below.end) } else { 0 }
  exact_total(rest) + marker + (exactly(last.end) - exactly(last.start))
}

// A position as a whole number of the smallest F64, which is 2^-1074.
pub spec fn exactly(position: F64) -> Int {
  exponent = Int(position.bits() >> 52) % 2048
  fraction = Int(position.bits() % (1 << 52))
  if exponent == 0 { fraction } else { ((1 << 52) + fraction) << (exponent - 1) }
}

proof fn cuts_carry_over(axis: Axis, cuts: [Interval], other: Axis, others: [Interval]) {
  require axis.cuts_just(cuts), other.cuts_just(others)
  require every cut in cuts { others.has(cut) }

  claim other.cuts_all_of(axis)

  prove every cut in cuts { other.cuts(cut) }
}

proof fn total_is_the_span(stretches: [Stretch]) {
  require stretches.size > 0

  claim exact_total(stretches)
    == exactly(stretches[stretches.size - 1].end) - exactly(stretches[0].start)
}
