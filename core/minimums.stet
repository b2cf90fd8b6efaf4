// Finds the least that each length and count may be cut to.

part proofs/minimums

import ../costs { CostModel }
import ../shapes { Alphabet }
import ./bounds { Whole }
import ./keys
import ./outlines { Node, key_of }
import ./policies { Need }
import ./promises { has_room, is_about, is_called_for, is_key_minimum, is_tightening }
import ./reports { report_on }
import ./schemas { Schema }
import ./values { has_limit, is_in }
import ./worst

// Whether the report on the schema would fit the budget, with every limit at its minimum.
pub fn minimums_fit(schema: Schema, model: CostModel, budget: Whole, needs: [Need]) -> Bool {
  claim if report_on(at_minimums(schema, needs), model) returns report {
    result == report.fits(budget)
  }

  worst.size_bound(at_minimums(schema, needs), model).is_within(budget)
}

// Sets each limit as low as the needs let it go.
pub fn at_minimums(schema: Schema, needs: [Need]) -> Schema {
  claim is_tightening(schema, result)
  claim every at, node in schema.layout.nodes {
    if has_limit(node.kind) {
      result.node_limits[at] is some(limit)
        and is_called_for(schema.layout.nodes, needs, node, limit)
    }
  }

  implied = key_needs(schema, needs)
  node_limits = List.filled_by(schema.node_limits.size, at => {
    (node, limit) = (schema.layout.nodes[at], schema.node_limits[at])
    if node.kind.takes_limit() { some(floor_for(node, limit, needs, implied)) } else { limit }
  })

  Schema { ..schema, node_limits }
}

// A need for a map's entries is also a need for keys that are long enough to tell them apart.
pub fn key_needs(schema: Schema, needs: [Need]) -> List<Need> {
  claim every need in needs { has_key_needs(schema.layout.nodes, need, result) }
  claim are_key_minimums(schema.layout.nodes, needs, result)

  nodes = schema.layout.nodes
  var implied = List<Need>()
  for need in needs {
    for node in nodes {
      if not node.has_limit_at(need.path) { continue }

      key = nodes[key_of(nodes, node) else continue]
      :text(rule) = key.kind else continue
      implied.push(Need { path: key.path, minimum: keys.shortest_length(rule, need.minimum) })
    }
  }

  implied
}

// Only the user's own needs can let a field be emptied, and not those that they imply.
pub fn floor_for(node: Node, limit: Whole?, needs: [Need], implied: [Need]) -> Whole {
  own = stated_minimum(node, needs) else default_minimum(node)
  floor = max(own, stated_minimum(node, implied) else 0)
  min(floor, limit else floor)
}

// A limit that nobody stated a need for isn't cut below this, since less would remove its field.
fn default_minimum(node: Node) -> Whole {
  claim has_room(node.kind, result) and not has_room(node.kind, result - 1)

  :text(rule) = node.kind else return 1
  letter = shortest_letter(rule.alphabet)
  if rule.unit is :characters { 1 } else { letter.utf8_size() }
}

fn shortest_letter(alphabet: Alphabet) -> Char {
  claim is_in(alphabet, result)
  claim every other: Char {
    not is_in(alphabet, other) or result.utf8_size() <= other.utf8_size()
  }

  :only(listed) = alphabet else return 'a'
  listed.char_list().min_by(letter => letter.utf8_size())
    else panic("Schema.new refuses an empty alphabet")
}

fn stated_minimum(node: Node, needs: [Need]) -> Whole? {
  claim every need in needs {
    if is_about(need, node) { result is some(most) and most >= need.minimum }
  }

  claim if result is some(most) {
    any need in needs { is_about(need, node) and most == need.minimum }
  }

  needs.filter(need => node.has_limit_at(need.path)).map(need => need.minimum).max()
}
