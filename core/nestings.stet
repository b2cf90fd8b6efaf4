// Finds how far a policy lets each of a schema's nesting limits be lowered.

import ../shapes { Nesting }
import ./bounds { Whole }
import ./policies { NestingNeed }
import ./proposals { Refusal }
import ./schemas { Schema }

// Lowers each nesting limit that's named to the fewest levels that are needed.
pub fn at_fewest_levels(schema: Schema, needs: [NestingNeed]) -> Schema fails Refusal {
  fewest = fewest_levels(schema.layout.nestings, needs)

  // One at a time, to find the one at fault.
  var shallowest = copy schema
  for at, levels in fewest {
    shallowest = shallowest.with_levels_at(at, levels else continue)
      else fail :no_record_left(schema.layout.nestings[at].types)
  }

  shallowest
}

// The largest minimum for each nesting limit, or none if it isn't named.
fn fewest_levels(nestings: [Nesting], needs: [NestingNeed]) -> List<Whole?> fails Refusal {
  var fewest = List<Whole?>.filled(nestings.size, none)
  for need in needs {
    at = find_named(nestings, need.types) else fail :unknown_nesting(need.types)
    if need.minimum > nestings[at].max_levels {
      fail :levels_above_limit(need.types, nestings[at].max_levels)
    }

    fewest[at] = max(fewest[at] else 0, need.minimum)
  }

  fewest
}

// If several limits have these types, only the tightest has any effect.
fn find_named(nestings: [Nesting], types: [Text]) -> Size? {
  var found: Size? = none
  for at, nesting in nestings {
    if not has_exactly(nesting, types) { continue }
    if found is some(best) and nestings[best].max_levels <= nesting.max_levels { continue }
    found = at
  }

  found
}

fn has_exactly(nesting: Nesting, types: [Text]) -> Bool {
  types.all(name => nesting.types.has(name)) and nesting.types.all(name => types.has(name))
}
