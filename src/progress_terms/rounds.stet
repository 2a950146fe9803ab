// Terms for what a round may ask, what it has to ask, and what it leaves of the batch.
part of progress

// One of this record's stages needs the lookup, and that stage may look things up.
internal spec fn Progress.has_reason_to_ask(
  self,
  lookup: Lookup<Kind>,
  rules: Rules<Record, Kind, Fact>,
) -> Bool {
  @outcomes.size == rules.stages.size and any index, rule in rules.stages {
    @outcomes[index] is :needs(lookups)
      and lookups.has(lookup)
      and may_look_up(@record, rule, rules)
  }
}

internal spec fn has_reason_to_ask<Record: Owned, Kind: Key + Copy + Owned, Fact: Owned>(
  records: [Progress<Record, Kind, Fact>],
  lookup: Lookup<Kind>,
  rules: Rules<Record, Kind, Fact>,
) -> Bool {
  any progress in records { progress.has_reason_to_ask(lookup, rules) }
}

// Each lookup of a stage that has run was asked, has a usable known answer, or is in pending.
internal spec fn Progress.has_asked_all(
  self,
  ledger: Ledger<Kind, Fact>,
  pending: [Lookup<Kind>],
) -> Bool {
  every outcome in @outcomes {
    if outcome is :needs(lookups) {
      every lookup in lookups {
        ledger.was_asked(lookup) or ledger.memory.has_usable(lookup) or pending.has(lookup)
      }
    }
  }
}

internal spec fn Progress.stages_left(self) -> Int {
  @outcomes.count(outcome => outcome is :not_run(_))
}

internal spec fn stages_left<Record: Owned, Kind: Key + Copy + Owned, Fact: Owned>(
  records: [Progress<Record, Kind, Fact>],
) -> Int {
  records.sum(progress => progress.stages_left())
}

internal spec fn has_same_records<Record: Owned, Kind: Key + Copy + Owned, Fact: Owned>(
  now: [Progress<Record, Kind, Fact>],
  before: [Progress<Record, Kind, Fact>],
) -> Bool {
  now.size == before.size
    and every at, progress in now { identical(progress.record, before[at].record) }
}
