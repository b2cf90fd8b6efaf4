// Computes how large a valid record can become under a schema, finds what leaves it unbounded, and
// proposes limits that fit a budget. shapes.stet describes schemas, and costs.stet formats.

pub module

import ./core/bounds
import ./core/causes
import ./core/changes
import ./core/minimums { minimums_fit }
import ./core/needs { need_out_of_reach }
import ./core/nestings { at_fewest_levels, levels_out_of_reach }
import ./core/policies
import ./core/promises
import ./core/proposals
import ./core/ranking
import ./core/refusals
import ./core/reports
import ./core/schema_errors
import ./core/schemas
import ./core/values
import ./costs { CostModel, Whole }

pub type Bound = bounds.Bound
pub type Schema = schemas.Schema
pub type Limit = schemas.Limit
pub type SchemaError = schema_errors.SchemaError
pub type Report = reports.Report
pub type Share = ranking.Share
pub type Cause = causes.Cause
pub type Reason = causes.Reason
pub type Need = policies.Need
pub type Policy = policies.Policy
pub type NestingNeed = policies.NestingNeed
pub type Proposal = changes.Proposal
pub type Change = changes.Change
pub type NestingChange = changes.NestingChange
pub type Refusal = refusals.Refusal

// Any record at all. Only claims use it.
pub type Value = values.Value

// Finds the worst size and depth of a valid record, and what's responsible for that size.
pub fn analyze(schema: Schema, model: CostModel) -> Report {
  // No valid record is larger or deeper than a number that's reported.
  claim every record: Value {
    if schema.accepts(record) and result.size is :at_most(size) {
      schema.size_of(record, model) <= size
    }
  }

  claim every record: Value {
    if schema.accepts(record) and result.depth is :at_most(depth) {
      schema.depth_of(record) <= depth
    }
  }

  // If the report says that a budget is enough, no valid record is over it.
  claim every budget: Int {
    if result.fits(budget) { promises.always_fits(schema, model, budget) }
  }

  // No path is blamed wrongly. Report's own type says that an unbounded size has a cause.
  claim every cause in result.causes { causes.is_responsible(schema, cause) }

  reports.report_on(schema, model)
}

pub fn need(path: Str, minimum: Whole) -> Need { Need { path, minimum } }

// For a policy. It lets the nesting limit that has exactly these types be lowered to `minimum`.
pub fn need_levels(take types: List<Text>, minimum: Whole) -> NestingNeed {
  NestingNeed { types, minimum }
}

// The steps 1, 2, 5, 10, 20, 50 and so on, for a policy.
pub fn round_steps() -> List<Whole> { policies.round_steps() }

// Tightens length and count limits until every valid record fits a budget of bytes. The largest
// limits are cut first. One that has no stated need may be cut to one character, byte or item. A
// policy can keep them to steps, spare those that save little, let nesting limits be cut too, and
// ask for fewer changes.
pub fn propose(
  schema: Schema,
  model: CostModel,
  budget: Whole,
  needs: [Need] = [],
  policy: Policy = Policy {},
) -> Proposal fails Refusal {
  // Every record that's valid under the proposed limits fits the budget.
  claim if succeeds { promises.always_fits(result.schema, model, budget) }

  // No limit is below a stated minimum, and no need is ignored.
  claim if succeeds {
    every stated in needs { promises.meets(result.schema, stated) }
  }

  claim if succeeds {
    every stated in policy.nestings { promises.meets_levels(result.schema, stated) }
  }

  // No length or count that has no stated need is cut so far that it has to be empty.
  claim if succeeds { promises.empties_nothing(schema, result.schema, needs) }

  // No limit is looser than it was, and nothing else has changed.
  claim if succeeds { promises.is_tightening(schema, result.schema) }

  // A nesting limit only changes if the policy names it.
  claim if succeeds {
    promises.only_lowers_named(schema, result.schema, policy.nestings)
  }

  // With steps, each changed length or count is a step or its minimum.
  claim if succeeds and policy.steps is some(steps) {
    promises.keeps_to_steps(schema, result.schema, needs, steps)
  }

  // The lists of changes say exactly how the two schemas differ.
  claim if succeeds {
    promises.are_the_changes(result.changes, schema, result.schema)
      and promises.are_the_nesting_changes(result.nesting_changes, schema, result.schema)
  }

  // There's always a proposal if the schema allows the needs, and the minimums fit the budget.
  claim if policy.nestings.is_empty() {
    succeeds
      == ((every stated in needs { promises.meets(schema, stated) })
        and minimums_fit(schema, model, budget, needs))
  }

  // If nesting limits are named, their fewest levels count too. No other part of a policy does.
  claim succeeds
    == ((every stated in needs { promises.meets(schema, stated) })
      and at_fewest_levels(schema, policy.nestings) returns shallowest
      and need_out_of_reach(schema, shallowest, needs) is none
      and levels_out_of_reach(schema, shallowest, policy.nestings) is none
      and minimums_fit(shallowest, model, budget, needs))

  // The budget is only blamed if the minimums don't fit it.
  claim if fails :over_budget(_) | :unlimited_recursion(_) {
    at_fewest_levels(schema, policy.nestings) returns shallowest
      and not minimums_fit(shallowest, model, budget, needs)
  }

  proposals.propose(schema, model, budget, needs, policy)
}
