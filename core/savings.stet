// Lists the limits that differ between two schemas, with what each change saves.

import ../costs { CostModel }
import ./bounds { Bound }
import ./changes { Change, NestingChange }
import ./promises { are_the_changes, are_the_nesting_changes }
import ./schemas { Schema }
import ./worst

pub fn changes_between(before: Schema, after: Schema, model: CostModel) -> List<Change> {
  require after.node_limits.size == before.node_limits.size
  claim are_the_changes(result, before, after)

  size = worst.size_bound(after, model)
  var changes = List<Change>()
  for at, from in before.node_limits {
    if after.node_limits[at] is some(to) and from != to {
      saving = growth(size, worst.size_bound(after.with_limit_at(at, from), model))
      changes.push(Change { path: before.layout.nodes[at].path, from, to, saving })
    }
  }

  changes.sorted_by(change => change.path[..])
}

pub fn nesting_changes_between(
  before: Schema,
  after: Schema,
  model: CostModel,
) -> List<NestingChange> {
  require after.layout.nestings.size == before.layout.nestings.size
  claim are_the_nesting_changes(result, before, after)

  size = worst.size_bound(after, model)
  var changes = List<NestingChange>()
  for at, nesting in before.layout.nestings {
    (from, to) = (nesting.max_levels, after.layout.nestings[at].max_levels)
    if from == to { continue }

    undone =
      (copy after).with_levels_at(at, from) else panic("more levels leave a valid record too")
    saving = growth(size, worst.size_bound(undone, model))
    changes.push(NestingChange { types: nesting.types, from, to, saving })
  }

  changes
}

// How much a proposal's bound grows when one of its limits is loosened.
fn growth(proposed: Bound, loosened: Bound) -> Bound {
  :at_most(before) = proposed else panic("a proposal fits its budget")
  :at_most(after) = loosened else return loosened
  :at_most(after - before)
}
