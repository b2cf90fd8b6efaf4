// Proposes length, count and nesting limits that fit a budget.

part proofs/proposals

import ../costs { CostModel }
import ./bounds { Whole }
import ./causes { causes_in }
import ./changes { Proposal }
import ./choices { choose, spare }
import ./keys
import ./minimums { at_minimums, has_key_needs, key_needs, minimums_fit }
import ./needs { check_need, need_out_of_reach }
import ./nestings { at_fewest_levels, levels_out_of_reach }
import ./outlines { key_of }
import ./policies { Need, Policy, Steps }
import ./promises {
  allows, always_fits, are_the_changes, are_the_nesting_changes, empties_nothing, is_about,
  is_tightening, keeps_to_steps, meets, meets_levels, only_lowers_named,
}
import ./ranges { nesting_ranges, node_ranges }
import ./refusals { Refusal }
import ./schemas { Schema }
import ./search { Search }
import ./worst

pub fn propose(
  schema: Schema,
  model: CostModel,
  budget: Whole,
  needs: [Need],
  policy: Policy,
) -> Proposal fails Refusal {
  claim if succeeds { always_fits(result.schema, model, budget) }
  claim if succeeds { is_tightening(schema, result.schema) }
  claim if succeeds { are_the_changes(result.changes, schema, result.schema) }
  claim if succeeds { empties_nothing(schema, result.schema, needs) }
  claim if succeeds {
    every need in needs { meets(result.schema, need) }
  }

  claim if succeeds {
    are_the_nesting_changes(result.nesting_changes, schema, result.schema)
  }

  claim if succeeds { only_lowers_named(schema, result.schema, policy.nestings) }
  claim if succeeds {
    every need in policy.nestings { meets_levels(result.schema, need) }
  }

  claim if succeeds and policy.steps is some(steps) {
    keeps_to_steps(schema, result.schema, needs, steps)
  }

  claim succeeds
    == ((every need in needs { meets(schema, need) })
      and at_fewest_levels(schema, policy.nestings) returns shallowest
      and need_out_of_reach(schema, shallowest, needs) is none
      and levels_out_of_reach(schema, shallowest, policy.nestings) is none
      and minimums_fit(shallowest, model, budget, needs))
  claim if policy.nestings.is_empty() {
    succeeds
      == ((every need in needs { meets(schema, need) })
        and minimums_fit(schema, model, budget, needs))
  }

  claim if fails :over_budget(_) | :unlimited_recursion(_) {
    at_fewest_levels(schema, policy.nestings) returns shallowest
      and not minimums_fit(shallowest, model, budget, needs)
  }

  for need in needs { check_need(schema, need) }
  shallowest = at_fewest_levels(schema, policy.nestings)
  if need_out_of_reach(schema, shallowest, needs) is some(path) { fail :path_out_of_reach(path) }
  if levels_out_of_reach(schema, shallowest, policy.nestings) is some(types) {
    fail :levels_out_of_reach(types)
  }

  if not minimums_fit(shallowest, model, budget, needs) {
    fail why_not(at_minimums(shallowest, needs), model)
  }

  implied = key_needs(schema, needs)
  steps = Steps.of(policy)

  // A missing limit stops within the budget, since nothing longer fits unless its items are free.
  ranges = node_ranges(schema, steps.round_down(budget), needs, implied)
    + nesting_ranges(schema, shallowest)
  search = Search { schema, shallowest, model, budget, steps, ranges }
  var proposal = search.proposal()
  unspared = spare(search, proposal.changes, policy.allowance)
  if unspared.ranges.size < search.ranges.size { proposal = unspared.proposal() }
  if policy.max_changes is some(most) and proposal.changes.size > most {
    proposal = choose(unspared, proposal.changes, most).proposal()
  }

  prove every need in needs { meets(proposal.schema, need) } by {
    need_is_met(schema, proposal.schema, needs + implied, need)
  }

  proposal
}

// Explains why a schema whose limits are all at their minimums doesn't fit.
fn why_not(smallest: Schema, model: CostModel) -> Refusal {
  if causes_in(smallest).first() is some(cause) { return :unlimited_recursion(cause) }
  :over_budget(worst.size_bound(smallest, model))
}
