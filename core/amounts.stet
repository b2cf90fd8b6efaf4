// The two kinds of arithmetic that a value can be priced in. A Bound is quick, but all of its
// overflows are equal. A Precise can tell them apart, which a ranking needs.

import big { Nat }
import ./bounds { Bound, Whole }

// It has room for the sum of a list of Ints.
pub type Wide = i128 where it >= 0

// A number of bytes.
pub trait Amount: Owned + Copy {
  of(bytes: Wide) -> Self
  plus(self, other: Self) -> Self

  // The total of `count` things of this size.
  repeated(self, count: Bound) -> Self

  // The largest number that a length prefix could need for it.
  as_length(self) -> u64
}

pub Bound is Amount {
  fn of(bytes: Wide) -> Bound {
    if bytes <= Int.max_value() { :at_most(Int(bytes)) } else { :overflow }
  }

  fn plus(self, other: Bound) -> Bound { Bound.plus(self, other) }
  fn repeated(self, count: Bound) -> Bound { count.times(self) }
  fn as_length(self) -> u64 {
    if self is :at_most(n) { u64(n) } else { u64.max_value() }
  }
}

// A size is only `large` if it's more than the largest Int, so most need no allocation. It's `vast`
// above `largest_exact`, or else each level of a deep recursion would take longer than the last.
// The Box keeps the type small, since a ranking has one for every state.
pub type Precise = small(Whole) | large(Box<Nat>) | vast

const largest_exact = Nat.from_u64(10).pow(100)

// The result of some arithmetic that overflowed an Int.
fn overflowed(take bytes: Nat) -> Precise {
  if bytes.compare(largest_exact) <= 0 { :large(Box.of(bytes)) } else { :vast }
}

fn nat(n: Whole) -> Nat { Nat.from_u64(u64(n)) }

pub Precise is Amount {
  fn of(bytes: Wide) -> Precise {
    if Whole.of(bytes) is some(n) { return :small(n) }
    overflowed(big.Integer.from_i128(bytes).magnitude)
  }

  fn plus(self, other: Precise) -> Precise {
    match (self, other) {
      (:small(a), :small(b)) => Precise.of(i128(a) + b)
      (:small(a), :large(b)) | (:large(b), :small(a)) => overflowed(nat(a).add(b))
      (:large(a), :large(b)) => overflowed(a.add(b))
      (:vast, _) | (_, :vast) => :vast
    }
  }

  fn repeated(self, count: Bound) -> Precise {
    :at_most(n) = count else panic("a record that isn't unbounded has a limit on each count")
    match self {
      _ if n == 0 => :small(0)
      :small(each) => Precise.of(i128(each) * n)
      :large(each) => overflowed(each.mul(nat(n)))
      :vast => :vast
    }
  }

  fn as_length(self) -> u64 {
    match self {
      :small(n) => u64(n)
      :large(bytes) => bytes.to_u64() else u64.max_value()
      :vast => u64.max_value()
    }
  }
}

// Neither of two vast amounts is known to be more than the other.
pub fn Precise.is_more_than(self, other: Precise) -> Bool {
  match (self, other) {
    (:small(a), :small(b)) => a > b
    (:large(a), :large(b)) => a.compare(b) > 0
    (:small(_), _) | (_, :vast) => false
    (:vast, _) | (_, :small(_)) => true
  }
}

pub fn Precise.bound(self) -> Bound {
  if self is :small(n) { :at_most(n) } else { :overflow }
}
