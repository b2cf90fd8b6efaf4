// The schemas, policies and calls that several files of worked cases share.

import recordsize { Need, Policy, Report, Schema, need_levels, round_steps }
import ../costs { Whole }
import ../shapes { Definition, Nesting, define, field, list, named, nesting, record, text }

pub fn report_in_json(definitions: [Definition], nestings: [Nesting] = []) -> Report {
  recordsize.analyze(Schema.new(definitions, nestings), costs.json())
}

// The changes as they're printed and then the bound, or else the refusal.
pub fn proposed_in_json(
  schema: Schema,
  budget: Whole,
  needs: [Need],
  policy: Policy = Policy {},
) -> List<Text> {
  proposal = recordsize.propose(schema, costs.json(), budget, needs, policy) catch refusal {
    return ["{refusal}"]
  }

  size = recordsize.analyze(proposal.schema, costs.json()).size
  proposal.nesting_changes.map(change => "{change}")
    + proposal.changes.map(change => "{change}")
    + ["{size} bytes"]
}

pub fn post() -> Schema {
  Schema.new([define("Post", record([field("title", text(80)), field("tags", list(text(20)))]))])
}

pub fn order() -> Schema {
  id = text(36, alphabet: :only("0123456789abcdef-"))
  fields = [field("id", id), field("note", text(100)), field("lines", list(text(200), 50))]
  Schema.new([define("Order", record(copy fields))])
}

pub fn thread(nestings: [Nesting] = [nesting(["Comment"], 8)]) -> Schema {
  comment = record([field("body", text(100)), field("replies", list(named("Comment"), 10))])
  Schema.new([define("Comment", comment)], nestings)
}

pub fn round() -> Policy { Policy { steps: round_steps() } }

pub fn lowering(take types: List<Text>, minimum: Whole) -> Policy {
  Policy { nestings: [need_levels(types, minimum)] }
}
