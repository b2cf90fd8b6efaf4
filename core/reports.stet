// What's known about the worst record of a schema.

import ../costs { CostModel }
import ./bounds { Bound }
import ./causes { Cause, causes_in }
import ./schemas { Schema }
import ./worst

pub data Report {
  // In encoded bytes.
  size: Bound,
  // Each record, list, map and case with a payload is one level.
  depth: Bound,
  // Every place that leaves the size unbounded, nearest to the root first.
  causes: List<Cause>,
} where (size is :unbounded) == (causes.size > 0)

// Whether every valid record is within a budget of bytes.
pub fn Report.fits(self, budget: Int) -> Bool { @size.is_within(budget) }

pub fn report_on(schema: Schema, model: CostModel) -> Report {
  table = worst.worst_cases(schema, model)
  record = worst.worst_record(table)
  Report { size: record.size, depth: record.depth, causes: causes_in(schema) }
}
