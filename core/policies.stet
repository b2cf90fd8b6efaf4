// What a designer can ask of a proposal, beyond its budget.

import ./bounds { Whole }

// The least that a path's length or count limit may be.
pub data Need { path: Text, minimum: Whole }

// Each part works alone or with the others.
pub data Policy {
  // The values that a changed length or count may have, apart from its minimum, in any order.
  steps: List<Whole>? = none,
  // The bytes of savings that may be given up, to keep the limits that save least. The other limits
  // make up for them, so the budget doesn't grow.
  allowance: Whole = 0,
  // The nesting limits that may be lowered.
  nestings: List<NestingNeed> = [],
  // The most lengths and counts to change. Those that save most are chosen. If they can't fit the
  // budget, each of the others is tried in place of the last. If that fails too, more are chosen
  // until they fit, so a proposal can have more changes than this.
  max_changes: Whole? = none,
}

// The fewest levels that a nesting limit may have. It's named by all of its types, in any order.
pub data NestingNeed { types: List<Text>, minimum: Whole }

// 1, 2, 5, 10, 20, 50 and so on, as far as an Int goes.
pub fn round_steps() -> List<Whole> {
  var steps = List<Whole>()
  for zeros in 0..=18 {
    for digit in [1, 2, 5] { steps.push(digit * Int(10).pow(zeros)) }
  }

  steps
}

// The values that a limit may stop at on its way up.
pub type Steps = every_value | ascending(List<Whole>)

pub fn Steps.of(policy: Policy) -> Steps {
  claim every value: Whole {
    if result.has(value) {
      policy.steps is none or (policy.steps is some(steps) and steps.has(value))
    }
  }

  if policy.steps is some(steps) { :ascending(steps.sorted()) } else { :every_value }
}

// The highest step that isn't above `most`, or 0 if there's none.
pub fn Steps.round_down(self, most: Whole) -> Whole {
  claim result <= most and (result == 0 or @has(result))

  :ascending(steps) = self else return most
  steps[..steps.partition_point(step => step <= most)].last() else 0
}

pub spec fn Steps.has(self, value: Int) -> Bool {
  :ascending(steps) = self else return true
  any step in steps { step == value }
}
