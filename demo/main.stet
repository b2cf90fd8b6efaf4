// Sizes an order for a queue whose messages can have at most 256 KiB.
import recordsize { Schema, need }
import recordsize/costs
import recordsize/shapes { define, field, integer, list, named, nesting, optional, record, text }

const budget = 256 * 1024

fn order_schema() -> Schema {
  order = record([
    field("id", text(36, alphabet: :only("0123456789abcdef-"))),
    field("note", optional(text())),
    field("lines", list(named("Line"), 500)),
  ])

  // A line can be a bundle of other lines, but those can't be bundles themselves.
  line = record([
    field("sku", text(12, alphabet: :printable_ascii)),
    field("quantity", integer(1, 9999)),
    field("message", text()),
    field("bundle", list(named("Line"), 5)),
  ])

  Schema.new([define("Order", order), define("Line", line)], [nesting(["Line"], 2)])
}

fn main() {
  schema = order_schema()
  Console.print("As designed\n{recordsize.analyze(schema, costs.json())}")

  needs = [need("Order.id", 36), need("Order.note", 1000), need("Line.message", 140)]
  proposal = recordsize.propose(schema, costs.json(), budget, needs)
  Console.print("\nTo fit {budget.with_commas()} bytes")
  for change in proposal.changes { Console.print("  {change}") }

  Console.print("\nWith those limits\n{recordsize.analyze(proposal.schema, costs.json())}")
}
