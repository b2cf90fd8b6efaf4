// What's known about the worst record of a schema.

import ../costs { CostModel }
import ./bounds { Bound }
import ./causes { Cause, causes_in, is_responsible }
import ./ranking { Share, rank }
import ./schemas { Schema }
import ./values { Value }
import ./worst { Worst }

pub data Report {
  // In encoded bytes.
  size: Bound,
  // Each record, list, map and case with a payload is one level.
  depth: Bound,
  // Where the largest record's bytes go, largest share first. It's empty if the size is unbounded,
  // or if that record has a variant with several cases above 10^100 bytes.
  ranking: List<Share>,
  // Every place that leaves the size unbounded, nearest to the root first.
  causes: List<Cause>,
} where (size is :unbounded) == (causes.size > 0)

Report is Shown {
  fn text(self) -> Text {
    var lines: List<Text> = ["size in bytes: {@size}", "depth: {@depth}"]
    for share in @ranking {
      lines.push("  {share.path}: {share.bytes} (x{share.occurrences})")
    }

    for cause in @causes { lines.push("  {cause}") }
    lines.join("\n")
  }
}

// Whether every valid record is within a budget of bytes.
pub fn Report.fits(self, budget: Int) -> Bool {
  claim result == (@size is :at_most(size) and size <= budget)

  @size.is_within(budget)
}

pub fn report_on(stated: Schema, model: CostModel) -> Report {
  claim every record: Value {
    if stated.accepts(record) {
      result.size.covers(stated.size_of(record, model))
        and result.depth.covers(stated.depth_of(record))
    }
  }

  claim every cause in result.causes { is_responsible(stated, cause) }
  claim result.size == worst.size_bound(stated, model)

  schema = stated.capped()
  table = worst.worst_cases(schema, model)
  proof worst.records_are_covered(schema, model, table)
  Worst { size, depth } = worst.worst_record(table)
  ranking = if size is :unbounded { List<Share>() } else { rank(schema, model, table) }
  Report { size, depth, ranking, causes: causes_in(stated) }
}
