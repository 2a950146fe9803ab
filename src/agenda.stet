// Which stages a round has to visit, so that it doesn't pay for those that are still waiting.
import ./ledger { Ledger, Lookup }
import ./progress { Progress }
import ./rules { Rules }

// One stage of one record.
data Place { record: Size, stage: Size }

// Each stage that may still run is in one of these.
internal type Agenda<Kind: Key + Copy + Owned> {
  due: List<Place>,
  // These can't run before that lookup is answered.
  parked: Map<Lookup<Kind>, List<Place>>,
}

// Starts with every stage that hasn't run as due.
internal fn Agenda.new<Kind: Key + Copy + Owned, Record: Owned, Fact: Owned>(
  records: [Progress<Record, Kind, Fact>],
) -> Agenda<Kind> {
  var due = List<Place>()
  for record, progress in records {
    for stage, outcome in progress.outcomes {
      if outcome is :not_run(_) { due.push(Place { record, stage }) }
    }
  }

  Agenda { due, parked: Map() }
}

// Makes the stages that were parked until this lookup's answer due.
internal fn Agenda.wake(edit self, lookup: Lookup<Kind>) {
  if @parked.swap_remove(lookup) is some(places) { @due.extend(places) }
}

// Runs each stage that has become ready, and returns their lookups. Those may repeat, or have been
// asked before.
internal fn Agenda.advance<Kind: Key + Copy + Owned, Record: Owned, Fact: Owned>(
  edit self,
  edit records: List<Progress<Record, Kind, Fact>>,
  rules: Rules<Record, Kind, Fact>,
  ledger: Ledger<Kind, Fact>,
) -> List<Lookup<Kind>> {
  // This is the order of a round's keys. It also makes one pass enough, since a stage only follows
  // earlier ones.
  var places = replace(edit @due, [])
  places.sort_by(place => (place.record, place.stage))

  var needed = List<Lookup<Kind>>()
  for place in places {
    if @is_behind_due_stage(place, records[place.record], rules) {
      @due.push(place)
      continue
    }

    match records[place.record].visit(place.stage, rules, ledger, edit needed) {
      :no_more => {}
      :next_round => @due.push(place)
      :on_answer(lookup) => @parked.get_or_insert(lookup, []).push(place)
    }
  }

  needed
}

// The last stage that this one follows has just been put off to the next round. Putting this one
// off too saves reading the same answers for each stage of a long chain.
fn Agenda.is_behind_due_stage<Kind: Key + Copy + Owned, Record: Owned, Fact: Owned>(
  self,
  place: Place,
  progress: Progress<Record, Kind, Fact>,
  rules: Rules<Record, Kind, Fact>,
) -> Bool {
  proved require place.stage < rules.stages.size and progress.outcomes.size == rules.stages.size

  stage = rules.stages[place.stage].after.last() else return false
  progress.outcomes[stage] is :not_run(_)
    and @due.last_items(place.stage - stage).has(Place { ..place, stage })
}
