fn as_nat(size: Precise) -> Nat {
  match size {
    :small(n) => nat(n)
    :large(bytes) => bytes
    :vast => panic("these sizes are far below 10^100")
  }
}

const edges: List<Whole> = [0, 1, 2, 1 << 62, Int.max_value()]

test "precise sizes add, multiply and compare exactly, on both sides of the largest Int" {
  (a, b, count) = (each(edges), each(edges), each(edges))
  (sum, product) = (Precise.of(a).plus(Precise.of(b)), Precise.of(b).repeated(:at_most(count)))
  expect as_nat(sum) == nat(a).add(nat(b))
  expect as_nat(product) == nat(b).mul(nat(count))
  expect as_nat(sum.plus(product)) == as_nat(sum).add(as_nat(product))
  expect as_nat(sum.repeated(:at_most(count))) == as_nat(sum).mul(nat(count))
  expect sum.is_more_than(product) == (as_nat(sum).compare(as_nat(product)) > 0)
  expect sum.bound() == Bound.at_most(a).plus(:at_most(b))
  expect product.bound() == Bound.at_most(count).times(:at_most(b))
}

test "a vast size is more than any other kind, and no things of that size cost nothing" {
  (vast, other) = (Precise.vast, each(Precise.of(0), Precise.of(1 << 64)))
  expect vast.is_more_than(other) and not other.is_more_than(vast) and not vast.is_more_than(vast)
  expect vast.repeated(:at_most(0)).bound() == :at_most(0)
  expect vast.plus(other).bound() == :overflow
}
