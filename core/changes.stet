// A proposal, its changes, and how they're worded.

import ./bounds { Bound, Whole }
import ./schemas { Schema }

// `saving` is how much the bound would grow if this change alone were undone.
pub data Change { path: Text, from: Whole?, to: Whole, saving: Bound }

Change is Shown {
  fn text(self) -> Text {
    from = @from.map(limit => limit.with_commas()) else "no limit"
    "{@path}: {from} -> {@to.with_commas()} ({describe_saving(@saving)})"
  }
}

// `types` are as the schema lists them.
pub data NestingChange { types: List<Text>, from: Whole, to: Whole, saving: Bound }

NestingChange is Shown {
  fn text(self) -> Text {
    levels = "{@from.with_commas()} -> {@to.with_commas()}"
    "nesting {describe_types(@types)}: {levels} ({describe_saving(@saving)})"
  }
}

pub fn describe_types(types: [Text]) -> Text { "[{types.join(", ")}]" }

fn describe_saving(saving: Bound) -> Text {
  match saving {
    :at_most(bytes) => "saves {bytes.with_commas()}"
    :overflow => "its saving overflows"
    :unbounded => "its saving is unbounded"
  }
}

pub data Proposal {
  // It has all of the changes made.
  schema: Schema,
  // To lengths and counts, in order of path.
  changes: List<Change>,
  // In the schema's order. There are none unless the policy names a nesting limit.
  nesting_changes: List<NestingChange> = [],
}
