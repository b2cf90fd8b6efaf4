// The package's main rules, from the shapes that a user writes to the answer that they get.

import ./recordsize { Need, Policy, Schema, analyze, propose }
import ./core/records {
  Record, changed_record_is_accepted, is_valid_record, is_within_levels, record_depth,
  record_is_accepted, record_size,
}
import ./costs { CostModel, Whole }
import ./shapes { Definition, Nesting }

pub proof fn no_record_is_beyond_its_report(
  definitions: [Definition],
  nestings: [Nesting],
  max_states: Whole?,
  model: CostModel,
  record: Record,
) {
  require is_valid_record(definitions, nestings, [], record)
  claim if Schema.new(definitions, nestings, max_states) returns schema
      and analyze(schema, model) returns report {
    (if report.size is :at_most(size) { record_size(model, record) <= size } else { true })
      and if report.depth is :at_most(depth) { record_depth(record) <= depth } else { true }
  }

  if Schema.new(definitions, nestings, max_states) returns schema {
    record_is_accepted(definitions, nestings, schema, [], schema, model, record)
  }
}

// A designer who makes the listed changes to their own definitions stays within the budget.
pub proof fn no_record_is_over_budget_after_the_changes(
  definitions: [Definition],
  nestings: [Nesting],
  max_states: Whole?,
  model: CostModel,
  budget: Whole,
  needs: [Need],
  policy: Policy,
  record: Record,
) {
  claim if Schema.new(definitions, nestings, max_states) returns schema
      and propose(schema, model, budget, needs, policy) returns proposal
      and is_valid_record(definitions, nestings, proposal.changes, record)
      and is_within_levels(proposal.nesting_changes, record) {
    record_size(model, record) <= budget
  }

  if Schema.new(definitions, nestings, max_states) returns schema
      and propose(schema, model, budget, needs, policy) returns proposal
      and is_valid_record(definitions, nestings, proposal.changes, record)
      and is_within_levels(proposal.nesting_changes, record) {
    changed_record_is_accepted(definitions, nestings, schema, proposal, model, record)
  }
}

// Whether there's a proposal doesn't depend on a policy's steps, its allowance or its number of
// changes.
pub proof fn steps_sparing_and_max_changes_never_cause_or_lift_a_refusal(
  schema: Schema,
  model: CostModel,
  budget: Whole,
  needs: [Need],
  policy: Policy,
) {
  spec plain = Policy { nestings: policy.nestings }

  claim if propose(schema, model, budget, needs, plain) returns _ {
    not (propose(schema, model, budget, needs, policy) fails _)
  }

  claim if propose(schema, model, budget, needs, plain) fails _ {
    not (propose(schema, model, budget, needs, policy) returns _)
  }
}
