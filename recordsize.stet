// Computes how large a valid record can become under a schema, finds what leaves it unbounded, and
// proposes limits that fit a budget. shapes.stet describes schemas, and costs.stet formats.

pub module

import ./core/bounds
import ./core/causes
import ./core/problems
import ./core/ranking
import ./core/reports
import ./core/schemas
import ./costs { CostModel }

pub type Bound = bounds.Bound
pub type Schema = schemas.Schema
pub type Limit = schemas.Limit
pub type SchemaError = problems.SchemaError
pub type Report = reports.Report
pub type Share = ranking.Share
pub type Cause = causes.Cause
pub type Reason = causes.Reason

pub fn analyze(schema: Schema, model: CostModel) -> Report { reports.report_on(schema, model) }
