// Takes a list of records through the rules, a round of lookups at a time.
import ./agenda { Agenda, stays_complete }
import ./answers { Answer, Finding, Status }
import ./known { Known }
import ./ledger { AnswerError, Ledger, Lookup }
import ./memory { Memory }
import ./progress {
  Progress, awaits_nothing, has_reason_to_ask, has_same_records, is_verdict_for, stages_left,
  stays_sound,
}
import ./requests { Request, pack, times_requested }
import ./rules { Rules }
import ./verdict { Verdict }

// It's unique because a copy would ask the same questions again.
pub unique type Batch<Record: Owned, Kind: Key + Copy + Owned, Fact: Owned> {
  rules: Rules<Record, Kind, Fact>,
  records: List<Progress<Record, Kind, Fact>>,
  ledger: Ledger<Kind, Fact>,
  agenda: Agenda<Kind>,
}
  claim every progress in @records { progress.is_sound(@rules, @ledger) }
  claim every progress in @records { progress.has_asked_all(@ledger, []) }
  claim @agenda.is_complete(@records, @rules, @ledger)
  claim every method { @ledger.continues(old @ledger) }
  claim every method { stages_left(@records) <= stages_left(old @records) }

  // A question that was marked as asked anywhere else would never be returned.
  claim every method except [next_round] { @ledger.has_same_questions(old @ledger) }

  claim every method {
    identical(@rules, old @rules) and has_same_records(@records, old @records)
  }

  // The known answers, the time and the ages stay as they were at the start.
  claim identical(@ledger.memory.ages, @rules.ages)
  claim every method { identical(@ledger.memory, old @ledger.memory) }

  // A question with a usable known answer is never asked, and has that answer.
  claim every lookup: Lookup<Kind> {
    if @ledger.memory.has_usable(lookup) {
      not @ledger.was_asked(lookup)
        and @ledger.status_of(lookup) is :completed(finding)
        and identical(finding, @ledger.memory.known.answers[lookup].finding)
    }
  }

  // The only answers that weren't given to this batch are the known ones that are within their age.
  claim every lookup: Lookup<Kind> {
    if @ledger.answer_to(lookup) is not none {
      @ledger.was_asked(lookup) or @ledger.memory.has_usable(lookup)
    }
  }

// Starts a batch with no known answers and the time 0, and runs each record's local checks.
pub fn Batch.new(
  take rules: Rules<Record, Kind, Fact>,
  take records: List<Record>,
) -> Batch<Record, Kind, Fact> {
  claim identical(result.rules, old rules) and result.records.size == old records.size
  claim every at, progress in result.records { identical(progress.record, (old records)[at]) }
  claim every lookup: Lookup<Kind> {
    not result.ledger.was_asked(lookup) and result.ledger.answer_to(lookup) is none
  }

  claim result.ledger.memory.known.answers.is_empty() and result.ledger.memory.now == 0

  Batch.with_known(rules, records, Known.new(), 0)
}

// Starts a batch whose time is now throughout, and runs each record's local checks. A known answer
// that's within its age in the rules counts as if the source had just given it.
pub fn Batch.with_known(
  take rules: Rules<Record, Kind, Fact>,
  take records: List<Record>,
  take known: Known<Kind, Fact>,
  now: Int,
) -> Batch<Record, Kind, Fact> {
  claim identical(result.rules, old rules) and result.records.size == old records.size
  claim every at, progress in result.records { identical(progress.record, (old records)[at]) }
  claim every lookup: Lookup<Kind> { not result.ledger.was_asked(lookup) }
  claim identical(result.ledger.memory.known, old known) and result.ledger.memory.now == now

  ledger = Ledger.new(Memory { known, ages: rules.ages, now })
  var started = List<Progress<Record, Kind, Fact>>()
  for record in take records {
    invariant every progress in started { progress.is_sound(rules, ledger) }
    invariant every progress in started { progress.has_true_cursors(rules, ledger) }

    started.push(Progress.new(record, rules, ledger))
  }

  agenda = Agenda.new(started)
  Batch { rules, records: started, ledger, agenda }
}

// Runs everything that the answers so far allow, and returns the lookups that are needed next, or
// none if there's nothing new to ask. You may call it after each reply, to start later lookups
// sooner.
pub fn Batch.next_round(edit self) -> List<Request<Kind>>? {
  // A question is returned only by the call that first enters it in the ledger, and only once.
  claim every lookup: Lookup<Kind> {
    times_requested(result else [], lookup) == @ledger.times_asked_since(old @ledger, lookup)
  }

  claim every request in result else [] { @rules.limits.allows(request) }

  // Nothing is asked on behalf of a field that failed its local checks.
  claim every lookup: Lookup<Kind> {
    if times_requested(result else [], lookup) > 0 { has_reason_to_ask(@records, lookup, @rules) }
  }

  // Nor is anything that has a usable known answer.
  claim every lookup: Lookup<Kind> {
    if @ledger.memory.has_usable(lookup) { times_requested(result else [], lookup) == 0 }
  }

  // Every stage that can run has run, and so all that it needs has been asked.
  claim every progress in @records { progress.is_advanced(@rules, @ledger) }
  claim every lookup: Lookup<Kind> {
    identical(@ledger.answer_to(lookup), (old @ledger).answer_to(lookup))
  }

  // A round that asks anything has run a stage, so a batch can't go on for ever.
  claim if result is not none { 0 <= stages_left(@records) < stages_left(old @records) }

  needed = @agenda.advance(edit @records, @rules, @ledger)
  fresh = @ledger.ask(needed)
  prove if not fresh.is_empty() { needed.has(fresh[0]) }
  proof all_stay_sound(@records, @rules, old @ledger, @ledger)
  proof stays_complete(@records, @rules, @agenda, old @ledger, @agenda, @ledger)
  if fresh.is_empty() { none } else { pack(fresh, @rules.limits) }
}

// Answers one key of a request, from this round or an earlier one.
pub fn Batch.answer(edit self, kind: Kind, key: Str, take answer: Answer<Fact>) fails AnswerError {
  claim succeeds == (old @ledger).is_open(Lookup { kind, key })
  claim if fails { identical(@ledger, old @ledger) }
  claim every lookup: Lookup<Kind> {
    if succeeds and lookup.kind == kind and lookup.key == key {
      identical(@ledger.answer_to(lookup), some(old answer))
    } else {
      identical(@ledger.answer_to(lookup), (old @ledger).answer_to(lookup))
    }
  }

  @record(Lookup { kind, key }, answer.into_status())
}

// This takes a Status and not an Answer, so that `answer_failed` can share one reason among keys.
fn Batch.record(edit self, lookup: Lookup<Kind>, take status: Status<Finding<Fact>>) {
  @ledger.record(lookup, status)
  @agenda.wake(lookup)
  proof stays_complete(@records, @rules, old @agenda, old @ledger, @agenda, @ledger)
  proof all_stay_sound(@records, @rules, old @ledger, @ledger)
}

// Answers a whole request from a source that lists only what it found, as a SQL query does. Each
// key that isn't in found is recorded as missing, so never pass a reply that may have been cut
// short, or one from a source that respells keys. If it fails, nothing is recorded.
pub fn Batch.answer_exhaustively(edit self, request: Request<Kind>, take found: Map<Text, Fact>)
    fails AnswerError {
  claim succeeds
    == ((every key, _ in old found { request.keys.has(key) })
      and every key in request.keys { (old @ledger).is_open(Lookup { kind: request.kind, key }) })

  claim every lookup: Lookup<Kind> {
    if succeeds and request.includes(lookup) {
      identical(@ledger.answer_to(lookup), some(exhaustive_answer(old found, lookup.key)))
    } else {
      identical(@ledger.answer_to(lookup), (old @ledger).answer_to(lookup))
    }
  }

  keys = Set.of(request.keys)

  // A source that respells a key, as "ann" for "Ann", would otherwise make it look absent.
  for key, _ in found {
    if not keys.has(key) { fail AnswerError.not_asked(key) }
  }

  for key in keys { @ledger.expect_open(Lookup { kind: request.kind, key }) }

  var facts = take found
  for key in keys {
    invariant every other: Text {
      if _rest.has(other) { identical(facts.get(other), (old found).get(other)) }
    }

    invariant every lookup: Lookup<Kind> {
      if request.includes(lookup) and not _rest.has(lookup.key) {
        identical(@ledger.answer_to(lookup), some(exhaustive_answer(old found, lookup.key)))
      } else {
        identical(@ledger.answer_to(lookup), (old @ledger).answer_to(lookup))
      }
    }

    @answer(
      request.kind,
      key,
      if facts.swap_remove(key) is some(fact) { :found(fact) } else { :missing },
    )
  }
}

// Records why a request couldn't be completed. Any of its keys that have answers keep them.
pub fn Batch.answer_failed(edit self, request: Request<Kind>, reason: Str) fails AnswerError {
  claim succeeds
    == every key in request.keys { @ledger.was_asked(Lookup { kind: request.kind, key }) }

  claim every lookup: Lookup<Kind> {
    if succeeds and request.includes(lookup) and (old @ledger).is_open(lookup) {
      @ledger.answer_to(lookup) is some(:failed(recorded)) and recorded == reason
    } else {
      identical(@ledger.answer_to(lookup), (old @ledger).answer_to(lookup))
    }
  }

  lookups = request.keys.map(key => Lookup { kind: request.kind, key })
  for lookup in lookups {
    if not @ledger.was_asked(lookup) { fail AnswerError.not_asked(lookup.key) }
  }

  shared_reason = Frozen.of(copy reason)
  for at, lookup in lookups {
    invariant every other: Lookup<Kind> {
      if lookups[..at].has(other) and (old @ledger).is_open(other) {
        @ledger.answer_to(other) is some(:failed(recorded)) and recorded == reason
      } else {
        identical(@ledger.answer_to(other), (old @ledger).answer_to(other))
      }
    }

    if @ledger.is_unanswered(lookup) { @record(lookup, :incomplete(:failed(shared_reason))) }
  }
}

// Returns a verdict for each record, in the order that they were given. It may be called at any
// time, as at a deadline, and each lookup that's still needed then becomes a gap.
pub fn Batch.finish(take self) -> List<Verdict<Kind>> {
  claim result.size == old @records.size
  claim every at, progress in old @records {
    is_verdict_for(progress.record, result[at], old @rules, old @ledger)
  }

  // If every question had its answer by the last next_round, nothing is left unanswered.
  claim if (old self).is_settled() {
    every verdict in result { not verdict.awaits_answer() }
  }

  @conclude().verdicts
}

// Does what `finish` does, but returns each record with its verdict, and also the known answers for
// the next batch. Those are all that came in, with their own times, and each found or missing that
// this batch was given, with the batch's time.
pub fn Batch.finish_with_known(take self) -> (List<(Record, Verdict<Kind>)>, Known<Kind, Fact>) {
  claim result.0.size == old @records.size
  claim every at, progress in old @records {
    identical(result.0[at].0, progress.record)
      and is_verdict_for(progress.record, result.0[at].1, old @rules, old @ledger)
  }

  claim if (old self).is_settled() {
    every pair in result.0 { not pair.1.awaits_answer() }
  }

  claim every lookup: Lookup<Kind> { (old @ledger).hands_on(lookup, result.1) }
  claim result.1.loan == (old @ledger).memory.known.loan

  Conclusion { records, verdicts, ledger } = @conclude()
  var judged = List<(Record, Verdict<Kind>)>()
  for at, progress in take records { judged.push((progress.into_record(), verdicts[at])) }
  (judged, ledger.into_known())
}

// What's left of a batch once it has finished. There's a verdict for each record.
data Conclusion<Record: Owned, Kind: Key + Copy + Owned, Fact: Owned> {
  records: List<Progress<Record, Kind, Fact>>,
  verdicts: List<Verdict<Kind>>,
  ledger: Ledger<Kind, Fact>,
}

// Runs every stage that the answers allow, and judges each record. That uses the batch up, since
// those stages' lookups are never asked.
fn Batch.conclude(take self) -> Conclusion<Record, Kind, Fact> {
  claim result.verdicts.size == old @records.size and has_same_records(result.records, old @records)
  claim identical(result.ledger, old @ledger)
  claim every at, progress in result.records {
    progress.ends_with(result.verdicts[at], old @rules, old @ledger)
  }

  claim if (old self).is_settled() {
    every verdict in result.verdicts { not verdict.awaits_answer() }
  }

  Batch { rules, records, ledger, .. } = take self
  var concluded = take records
  for edit progress in concluded { progress.advance(rules, ledger) }
  prove every at, progress in old @records {
    if progress.is_advanced(rules, ledger) { identical(concluded[at], progress) }
  }

  verdicts = concluded.map(progress => progress.verdict(rules, ledger))
  prove every at, progress in concluded { progress.ends_with(verdicts[at], rules, ledger) }
  prove every at, verdict in verdicts {
    if (old self).is_settled() { not verdict.awaits_answer() }
  } by {
    awaits_nothing(concluded[at], verdict, rules, ledger)
  }

  Conclusion { records: concluded, verdicts, ledger }
}

spec fn Batch.is_settled(self) -> Bool {
  (every progress in @records { progress.is_advanced(@rules, @ledger) })
    and every lookup: Lookup<Kind> { not @ledger.is_open(lookup) }
}

// What a reply that lists all that exists says about a key.
spec fn exhaustive_answer<Fact: Owned>(found: Map<Text, Fact>, key: Str) -> Answer<Fact> {
  if found.get(key) is some(fact) { :found(fact) } else { :missing }
}

proof fn all_stay_sound<Record: Owned, Kind: Key + Copy + Owned, Fact: Owned>(
  records: [Progress<Record, Kind, Fact>],
  rules: Rules<Record, Kind, Fact>,
  before: Ledger<Kind, Fact>,
  after: Ledger<Kind, Fact>,
) {
  require after.continues(before), every progress in records { progress.is_sound(rules, before) }

  claim every progress in records { progress.is_sound(rules, after) } by {
    stays_sound(progress, rules, before, after)
  }
}
