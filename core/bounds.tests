const largest: Bound = :at_most(Int.max_value())

test "a sum or a product overflows exactly when it leaves an Int" {
  expect largest.plus(:at_most(0)) == largest
  expect largest.plus(:at_most(1)) == :overflow
  expect Bound.at_most(1 << 31).times(:at_most(1 << 31)) == :at_most(1 << 62)

  // This one would wrap around to 0.
  expect Bound.at_most(1 << 32).times(:at_most(1 << 32)) == :overflow
}

test "an overflow stays one, and fits no budget" (other: Bound) {
  for bound in [Bound.overflow.plus(other), other.plus(:overflow), other.max(:overflow)] {
    expect not bound.is_within(Int.max_value())
  }
}

test "no things cost nothing, and endless free things are still unbounded" {
  expect Bound.at_most(0).times(each(Bound.overflow, Bound.unbounded)) == :at_most(0)
  expect Bound.overflow.times(:at_most(0)) == :at_most(0)
  expect Bound.unbounded.times(:at_most(0)) == :unbounded
}

expect "{Bound.at_most(1200)}, {Bound.unbounded}" == "1,200, unbounded"
expect "{Bound.overflow}" == "over 9,223,372,036,854,775,807"
