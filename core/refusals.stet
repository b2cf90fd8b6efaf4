// Why there's no proposal, and how that's worded.

import ./bounds { Bound, Whole }
import ./causes { Cause }
import ./changes { describe_types }

pub type Refusal =
  | unknown_path(path: Text)
  | need_above_limit(path: Text, limit: Whole)
  | unknown_nesting(types: List<Text>)
  | levels_above_limit(types: List<Text>, limit: Whole)
  // This nesting limit's fewest levels would leave no valid record.
  | no_record_left(types: List<Text>)
  // The fewest levels would leave no valid record that can use this path, which has a need.
  | path_out_of_reach(path: Text)
  // With the other named limits at their fewest, a record could use fewer of this one's levels.
  | levels_out_of_reach(types: List<Text>)
  | unlimited_recursion(Cause)
  // It has the bound with every limit at its minimum, though no record has to reach it.
  | over_budget(Bound)

Refusal is Shown {
  fn text(self) -> Text {
    match self {
      :unknown_path(path) => "{path} isn't the path of a text, bytes, a list or a map"
      :need_above_limit(path, limit) => "{path} needs more than the {limit} that the schema allows"
      :unknown_nesting(types) => "no nesting limit has exactly the types {describe_types(types)}"
      :levels_above_limit(types, limit) => {
        "nesting {describe_types(types)} needs more than the {limit} levels that the schema allows"
      }
      :no_record_left(types) => {
        "nesting {describe_types(types)} would leave no valid record at its fewest levels"
      }
      :path_out_of_reach(path) => "{path} is needed, but could hold nothing at the fewest levels"
      :levels_out_of_reach(types) => {
        "nesting {describe_types(types)} would lose needed levels with the other limits at their fewest"
      }
      :unlimited_recursion(cause) => "{cause}, so the schema needs a nesting limit"
      :over_budget(size) => "with every limit at its minimum, the bound is still {size} bytes"
    }
  }
}
