// Which stages a round has to visit, so that it doesn't pay for those that are still waiting.
import ./ledger { Ledger, Lookup }
import ./progress { Progress, has_reason_to_ask, has_same_records, keeps_waiting, stages_left }
import ./rules { Rules }

// One stage of one record.
data Place { record: Size, stage: Size }

// Each stage that may still run is in one of these.
internal type Agenda<Kind: Key + Copy + Owned> {
  due: List<Place>,
  // These can't run before that lookup is answered.
  parked: Map<Lookup<Kind>, List<Place>>,
}

// Starts with every stage that hasn't run as due.
internal fn Agenda.new<Kind: Key + Copy + Owned, Record: Owned, Fact: Owned>(
  records: [Progress<Record, Kind, Fact>],
) -> Agenda<Kind> {
  claim result.parked.is_empty()
  claim every place: Place {
    result.due.has(place)
      == (place.record < records.size
        and records[place.record].outcomes.get(place.stage) is some(:not_run(_)))
  }

  var due = List<Place>()
  for record, progress in records {
    for stage, outcome in progress.outcomes {
      if outcome is :not_run(_) { due.push(Place { record, stage }) }
    }
  }

  Agenda { due, parked: Map() }
}

// Makes the stages that were parked until this lookup's answer due.
internal fn Agenda.wake(edit self, lookup: Lookup<Kind>) {
  claim every place: Place {
    @due.has(place) == ((old @due).has(place) or (old self).has_parked(place, lookup))
  }

  claim every place: Place {
    every other: Lookup<Kind> {
      @has_parked(place, other) == (other != lookup and (old self).has_parked(place, other))
    }
  }

  if @parked.swap_remove(lookup) is some(places) { @due.extend(places) }
}

// Runs each stage that has become ready, and returns their lookups. Those may repeat, or have been
// asked before.
internal fn Agenda.advance<Kind: Key + Copy + Owned, Record: Owned, Fact: Owned>(
  edit self,
  edit records: List<Progress<Record, Kind, Fact>>,
  rules: Rules<Record, Kind, Fact>,
  ledger: Ledger<Kind, Fact>,
) -> List<Lookup<Kind>> {
  proved require every progress in records { progress.is_sound(rules, ledger) }
  proved require every progress in records { progress.has_asked_all(ledger, []) }
  proved require @is_complete(records, rules, ledger)

  claim has_same_records(records, old records) and @is_complete(records, rules, ledger)
  claim every progress in records {
    progress.is_sound(rules, ledger) and progress.is_advanced(rules, ledger)
  }

  claim every lookup in result { has_reason_to_ask(records, lookup, rules) }
  claim every progress in records { progress.has_asked_all(ledger, result) }
  claim stages_left(records) <= stages_left(old records)
  claim result.is_empty() or stages_left(records) < stages_left(old records)

  // This is the order of a round's keys. It also makes one pass enough, since a stage only follows
  // earlier ones.
  var places = replace(edit @due, [])
  places.sort_by(place => (place.record, place.stage))

  var needed = List<Lookup<Kind>>()
  for at, place in places {
    invariant every progress in records { progress.is_sound(rules, ledger) }
    invariant every progress in records { progress.has_true_cursors(rules, ledger) }

    // Each stage that has run has had its lookups collected.
    invariant every progress in records { progress.has_asked_all(ledger, needed) }

    // No stage goes back to waiting.
    invariant stages_left(records) <= stages_left(old records)

    // Only running a stage collects anything, which is why a batch ends.
    invariant needed.is_empty() or stages_left(records) < stages_left(old records)

    invariant @is_within(records.size, rules.stages.size)
    invariant every other: Place {
      places[at..].has(other) or @accounts_for(other, records, rules, ledger)
    }

    invariant every other in @due {
      places[..at].has(other) and not records[other.record].can_run(other.stage, rules, ledger)
    }

    // Only lookups that the local checks allow have been collected.
    invariant every lookup in needed { has_reason_to_ask(records, lookup, rules) }

    if @is_behind_due_stage(place, records[place.record], rules) {
      @due.push(place)
      continue
    }

    spec before = records
    match records[place.record].visit(place.stage, rules, ledger, edit needed) {
      :no_more => {}
      :next_round => @due.push(place)
      :on_answer(lookup) => @parked.get_or_insert(lookup, []).push(place)
    }

    // No stage runs twice, so the earlier lookups keep their reasons.
    prove every lookup: Lookup<Kind> {
      if has_reason_to_ask(before, lookup, rules) { has_reason_to_ask(records, lookup, rules) }
    }
  }

  prove every record, progress in records {
    every stage in 0..rules.stages.size {
      @accounts_for(Place { record, stage }, records, rules, ledger)
        and not progress.can_run(stage, rules, ledger)
    }
  }

  needed
}

// The last stage that this one follows has just been put off to the next round. Putting this one
// off too saves reading the same answers for each stage of a long chain.
fn Agenda.is_behind_due_stage<Kind: Key + Copy + Owned, Record: Owned, Fact: Owned>(
  self,
  place: Place,
  progress: Progress<Record, Kind, Fact>,
  rules: Rules<Record, Kind, Fact>,
) -> Bool {
  proved require place.stage < rules.stages.size and progress.outcomes.size == rules.stages.size

  claim if result {
    any earlier in rules.stages[place.stage].after { progress.outcomes[earlier] is :not_run(_) }
  }

  stage = rules.stages[place.stage].after.last() else return false

  // `advance` refills @due in order, so only this record's stages between the two can have been
  // pushed since that one. Searching all of @due would make a round quadratic in its records.
  progress.outcomes[stage] is :not_run(_)
    and @due.last_items(place.stage - stage).has(Place { ..place, stage })
}

// No stage that may still run has been lost track of.
internal spec fn Agenda.is_complete<Kind: Key + Copy + Owned, Record: Owned, Fact: Owned>(
  self,
  records: [Progress<Record, Kind, Fact>],
  rules: Rules<Record, Kind, Fact>,
  ledger: Ledger<Kind, Fact>,
) -> Bool {
  @is_within(records.size, rules.stages.size)
    and (every progress in records { progress.has_true_cursors(rules, ledger) })
    and every place: Place { @accounts_for(place, records, rules, ledger) }
}

// The stage is due, is parked under a lookup that holds it up, or needs no more visits.
spec fn Agenda.accounts_for<Kind: Key + Copy + Owned, Record: Owned, Fact: Owned>(
  self,
  place: Place,
  records: [Progress<Record, Kind, Fact>],
  rules: Rules<Record, Kind, Fact>,
  ledger: Ledger<Kind, Fact>,
) -> Bool {
  if place.record < records.size {
    @due.has(place)
      or (records[place.record].awaited_by(place.stage, rules, ledger) is some(lookup)
        and @has_parked(place, lookup))
      or records[place.record].is_over(place.stage, rules, ledger)
  }
}

spec fn Agenda.has_parked(self, place: Place, lookup: Lookup<Kind>) -> Bool {
  @parked.get(lookup) is some(places) and places.has(place)
}

spec fn Agenda.is_within(self, records: Int, stages: Int) -> Bool {
  (every place in @due { place.record < records and place.stage < stages }) and every place: Place {
    every lookup: Lookup<Kind> {
      if @has_parked(place, lookup) { place.record < records and place.stage < stages }
    }
  }
}

// New answers lose no stage, so long as those that were parked under them are made due.
internal proof fn stays_complete<Record: Owned, Kind: Key + Copy + Owned, Fact: Owned>(
  records: [Progress<Record, Kind, Fact>],
  rules: Rules<Record, Kind, Fact>,
  before: Agenda<Kind>,
  ledger_before: Ledger<Kind, Fact>,
  after: Agenda<Kind>,
  ledger_after: Ledger<Kind, Fact>,
) {
  require before.is_complete(records, rules, ledger_before), ledger_after.continues(ledger_before)
  require after.is_within(records.size, rules.stages.size)
  require every place in before.due { after.due.has(place) }
  require every place: Place {
    every lookup: Lookup<Kind> {
      if before.has_parked(place, lookup) and ledger_before.answer_to(lookup) is none {
        after.due.has(place)
          or (after.has_parked(place, lookup) and ledger_after.answer_to(lookup) is none)
      }
    }
  }

  claim after.is_complete(records, rules, ledger_after)

  prove every progress in records { progress.has_true_cursors(rules, ledger_after) } by {
    keeps_waiting(progress, rules, ledger_before, ledger_after)
  }

  prove every place: Place {
    if place.record < records.size { after.accounts_for(place, records, rules, ledger_after) }
  }
}
