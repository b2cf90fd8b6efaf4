// The two kinds of arithmetic that a value can be priced in. A Bound is quick, but all of its
// overflows are equal. A Precise can tell them apart, which a ranking needs.

import big { Nat }
import ./bounds { Bound }

// It has room for the sum of a list of Ints.
pub type Wide = i128 where it >= 0

// A number of bytes.
pub trait Amount: Owned + Copy {
  of(bytes: Wide) -> Self
  plus(self, other: Self) -> Self

  // The total of `count` things of this size.
  repeated(self, count: Bound) -> Self

  // The largest number that a length prefix could need for it.
  as_length(self) -> u64
}

pub Bound is Amount {
  fn of(bytes: Wide) -> Bound {
    if bytes <= Int.max_value() { :at_most(Int(bytes)) } else { :overflow }
  }

  fn plus(self, other: Bound) -> Bound { Bound.plus(self, other) }
  fn repeated(self, count: Bound) -> Bound { count.times(self) }
  fn as_length(self) -> u64 {
    if self is :at_most(n) { u64(n) } else { u64.max_value() }
  }
}

// Without an end to the exact sizes, each level of a deep recursion would take longer than the
// last.
pub type Precise = exactly(Nat) | vast

const largest_exact = Nat.from_u64(10).pow(100)

fn precise(take bytes: Nat) -> Precise {
  if bytes.compare(largest_exact) <= 0 { :exactly(bytes) } else { :vast }
}

pub Precise is Amount {
  fn of(bytes: Wide) -> Precise { :exactly(big.Integer.from_i128(bytes).magnitude) }

  fn plus(self, other: Precise) -> Precise {
    if self is :exactly(a) and other is :exactly(b) { precise(a.add(b)) } else { :vast }
  }

  fn repeated(self, count: Bound) -> Precise {
    :at_most(n) = count else panic("a record that isn't unbounded has a limit on each count")
    if n == 0 { return Precise.of(0) }
    if self is :exactly(each) { precise(each.mul(Nat.from_u64(u64(n)))) } else { :vast }
  }

  fn as_length(self) -> u64 {
    if self is :exactly(bytes) and bytes.to_u64() is some(n) { n } else { u64.max_value() }
  }
}

// Neither of two vast amounts is known to be more than the other.
pub fn Precise.is_more_than(self, other: Precise) -> Bool {
  :exactly(b) = other else return false
  :exactly(a) = self else return true
  a.compare(b) > 0
}

pub fn Precise.bound(self) -> Bound { Bound.of(@as_length()) }
