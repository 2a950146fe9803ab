// Validates records in rounds, for checks that need facts which only the caller can fetch.
//
// Declare `Rules`, and give them to a `Batch` along with the records. Answer the requests of each
// `next_round` until it returns none, and then `finish` gives a `Verdict` for each record.
//
// Record is what you validate, Kind names your sources of outside data, and Fact is what they hold.

pub module

import ./src/answers
import ./src/batch
import ./src/known
import ./src/ledger
import ./src/memory
import ./src/needs
import ./src/requests
import ./src/rules
import ./src/store
import ./src/verdict

pub type Rules<Record: Owned, Kind: Key + Copy + Owned, Fact: Owned> =
  rules.Rules<Record, Kind, Fact>

pub type Stage<Kind: Key + Copy + Owned> = rules.Stage<Kind>
pub type Need = needs.Need
pub type Found<Kind: Key + Copy + Owned, Fact: Owned> = rules.Found<Kind, Fact>
pub type MaxKeys = requests.MaxKeys
pub type MaxAge = memory.MaxAge
pub type DuplicateField = rules.DuplicateField

pub type Batch<Record: Owned, Kind: Key + Copy + Owned, Fact: Owned> =
  batch.Batch<Record, Kind, Fact>

pub type Request<Kind: Key + Copy + Owned> = requests.Request<Kind>
pub type Lookup<Kind: Key + Copy + Owned> = ledger.Lookup<Kind>
pub type Answer<Fact: Owned> = answers.Answer<Fact>
pub type AnswerError = ledger.AnswerError

pub type Known<Kind: Key + Copy + Owned, Fact: Owned> = known.Known<Kind, Fact>
pub type KnownAnswer<Fact: Owned> = known.KnownAnswer<Fact>
pub type Finding<Fact: Owned> = answers.Finding<Fact>
pub type KnownStore<Kind: Key + Copy + Owned, Fact: Owned> = store.KnownStore<Kind, Fact>
pub type LoanError = store.LoanError

pub type Verdict<Kind: Key + Copy + Owned> = verdict.Verdict<Kind>
pub type Problem = verdict.Problem
pub type Gap<Kind: Key + Copy + Owned> = verdict.Gap<Kind>
pub type Cause = answers.Cause
pub type Reason = answers.Reason
