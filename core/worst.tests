import ../costs
import ../tests/samples

fn measure_briskly(schema: Schema) -> Worst {
  // That's two passes, and a check of each.
  tested claim worst_case.calls.size <= 4 * schema.layout.states.size

  worst_record(worst_cases(schema, costs.cbor()))
}

test "each state is only measured a few times, however tangled the types are" (seed: u64) {
  Worst { size, depth } = measure_briskly(samples.draw_tangled(seed).schema())
  expect (size is :unbounded) == (depth is :unbounded)
}
