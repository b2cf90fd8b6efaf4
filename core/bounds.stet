// Arithmetic on upper bounds. Every size is worked out with these operations, so a result that's
// too big for an Int can't come back as a small number.

pub type Whole = Int where it >= 0

pub type Bound =
  | at_most(Whole)
  // There is a limit, but it's more than the largest Int.
  | overflow
  | unbounded

Bound is Shown {
  fn text(self) -> Text {
    match self {
      :at_most(n) => n.with_commas()
      :overflow => "over {Int.max_value().with_commas()}"
      :unbounded => "unbounded"
    }
  }
}

// Whether this is a true upper bound for an amount, which may be of any size.
pub spec fn Bound.covers(self, amount: Int) -> Bool {
  if self is :at_most(n) { amount <= n } else { true }
}

pub fn Bound.plus(self, other: Bound) -> Bound {
  claim (result is :unbounded) == (self is :unbounded or other is :unbounded)
  claim if result is :at_most(n) { self is :at_most(a) and other is :at_most(b) and n == a + b }
  claim if self is :at_most(a) and other is :at_most(b) {
    (result is :overflow) == (a + b > Int.max_value())
  }

  match (self, other) {
    (:unbounded, _) | (_, :unbounded) => :unbounded
    (:at_most(a), :at_most(b)) => if a.checked_add(b) is some(sum) {
      :at_most(sum)
    } else {
      :overflow
    }
    else => :overflow
  }
}

// The total of this many things, each within `each`. No things cost nothing, however large they
// might have been, but an unlimited number of things is unbounded even if they're free.
pub fn Bound.times(self, each: Bound) -> Bound {
  claim if result is :at_most(n) {
    if self is :at_most(a) and each is :at_most(b) {
      n == a * b
    } else {
      n == 0 and (self is :at_most(0) or each is :at_most(0))
    }
  }

  claim if self is :at_most(a) and each is :at_most(b) {
    if a * b > Int.max_value() { result is :overflow } else { result is :at_most(_) }
  }

  match (self, each) {
    (:at_most(0), _) => :at_most(0)
    (:unbounded, _) | (_, :unbounded) => :unbounded
    (_, :at_most(0)) => :at_most(0)
    (:at_most(a), :at_most(b)) => {
      if a.checked_mul(b) is some(product) { :at_most(product) } else { :overflow }
    }
    else => :overflow
  }
}

// A key that puts bounds in order, smallest first.
pub fn Bound.rank(self) -> (Int, Int) {
  match self {
    :at_most(n) => (0, n)
    :overflow => (1, 0)
    :unbounded => (2, 0)
  }
}

pub fn Bound.max(self, other: Bound) -> Bound {
  claim result == self or result == other
  claim if result is :at_most(n) {
    self is :at_most(a) and other is :at_most(b) and n == max(a, b)
  }

  if other.rank() > @rank() { other } else { self }
}

pub fn Bound.is_within(self, budget: Int) -> Bool { self is :at_most(n) and n <= budget }
