// Validates records in rounds, for checks that need facts which only the caller can fetch.
//
// Declare `Rules`, and give them to a `Batch` along with the records.

pub module

import ./src/batch
import ./src/rules
import ./src/verdict

pub type Rules<Record: Owned> = rules.Rules<Record>
pub type Stage = rules.Stage
pub type DuplicateField = rules.DuplicateField

pub type Batch<Record: Owned> = batch.Batch<Record>

pub type Verdict = verdict.Verdict
pub type Problem = verdict.Problem
