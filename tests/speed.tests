// Large schemas, which would use up a test's steps if the work grew faster than README.md says.

import recordsize { Schema }
import ../costs
import ../shapes { bytes, case, define, field, record, variant }

test "a proposal for a variant with many cases is quick" {
  // No two cases have the same room left for their body.
  cases = List.filled_by(300, at => {
    case("event{at.zero_pad(3)}", record([field("key", bytes(256 + at)), field("body", bytes())]))
  })

  proposal = recordsize.propose(Schema.new([define("T", variant(cases))]), costs.cbor(), 10_000)
  expect proposal.changes.map(change => change.to) == List.filled_by(300, at => 9718 - at)
}
