part of nestings

// This limit has these types, and it's the first of the tightest that do.
spec fn is_tightest(nestings: [Nesting], types: [Text], at: Int) -> Bool {
  0 <= at < nestings.size and is_named(nestings[at], types) and every other, nesting in nestings {
    not is_named(nesting, types)
      or nesting.max_levels > nestings[at].max_levels
      or (nesting.max_levels == nestings[at].max_levels and other >= at)
  }
}

// Each need has raised the entry of the limit that it names, and nothing else has.
spec fn are_fewest(fewest: [Whole?], nestings: [Nesting], needs: [NestingNeed]) -> Bool {
  fewest.size == nestings.size
    and (every at, found in fewest {
      if found is some(levels) {
        levels <= nestings[at].max_levels and any need in needs {
          is_tightest(nestings, need.types, at) and need.minimum == levels
        }
      } else {
        true
      }
    })
    and every need in needs {
      any at, found in fewest {
        is_tightest(nestings, need.types, at) and found is some(levels) and levels >= need.minimum
      }
    }
}
