// The rules that a user declares. They're a list of stages, each of which runs for a record only
// once the earlier stages that it follows have passed.
import ./memory { Ages, MaxAge }
import ./needs { Need }
import ./requests { Limits, MaxKeys }

// Refers to a stage, so that later ones can follow it. Use it only with the Rules that it came
// from, or a later copy of them. Other Rules panic on it, unless their stage at its position
// differs only in filled-in arguments, which aren't compared.
pub type Stage<Kind: Key + Copy + Owned> { index: Size, field: Text, outlines: List<Outline<Kind>> }

// Rules are plain values with no identity, so a Stage is recognized by how it and the stages that
// it follows were declared. Functions are kept by name, so that Stage needn't be generic over
// Record and Fact.
data Outline<Kind: Key + Copy + Owned> {
  index: Size,
  field: Text,
  functions: List<Text>,
  lookup: (Kind, Need)? = none,
}

// A fact that an earlier stage found for a record.
pub data Found<Kind: Key + Copy + Owned, Fact: Owned> {
  field: Str,
  kind: Kind,
  key: Str,
  fact: read Fact,
}

// If a field could be declared twice, its lookups could get past half of its local checks.
pub data DuplicateField { name: Text }

DuplicateField is Shown {
  fn text(self) -> Text { "the field {@name} is already declared" }
}

// The prover can't follow calls of a list of bare functions, so keep this a record of two fields.
internal data LocalCheck<Record: Owned> { field: Text, run: fn(Record) -> Text? }

internal type Work<Record: Owned, Kind: Key + Copy + Owned, Fact: Owned> =
  | local(List<LocalCheck<Record>>)
  | lookup(Kind, fn(Record, [Found<Kind, Fact>]) -> List<Text>, Need)
  | check(fn(Record, [Found<Kind, Fact>]) -> Text?)

internal data Rule<Record: Owned, Kind: Key + Copy + Owned, Fact: Owned> {
  field: Text,
  // The indexes of the stages that this one follows, directly or through others, in order.
  after: List<Size>,
  work: Work<Record, Kind, Fact>,
}

pub type Rules<Record: Owned, Kind: Key + Copy + Owned, Fact: Owned> {
  internal readonly stages: List<Rule<Record, Kind, Fact>>,
  internal readonly limits: Limits<Kind>,
  internal readonly ages: Ages<Kind>,
}
  claim every index, rule in @stages {
    every earlier in rule.after { earlier < index }
  }

  claim every rule in @stages { is_rising(rule.after) }

  // Nothing holds up the checks that a field was declared with.
  claim every rule in @stages {
    if rule.work is :local(_) { rule.after.is_empty() }
  }

  // Every other stage of a field follows them.
  claim every index, rule in @stages {
    every first, other in @stages {
      if other.work is :local(_) and other.field == rule.field and first != index {
        rule.after.has(first)
      }
    }
  }

// No request will have more than max_keys keys, unless its kind is given a limit of its own.
pub fn Rules.new(max_keys: MaxKeys) -> Rules<Record, Kind, Fact> {
  claim result.stages.is_empty()
    and result.limits.usual == max_keys
    and result.limits.by_kind.is_empty()

  claim result.ages.found.is_empty() and result.ages.missing.is_empty()

  Rules { stages: [], limits: Limits { usual: max_keys, by_kind: Map() }, ages: Ages {} }
}

pub fn Rules.set_max_keys(edit self, kind: Kind, max_keys: MaxKeys) {
  claim @limits.by_kind.get(kind) == max_keys
  claim every other: Kind {
    other == kind or @limits.by_kind.get(other) == (old @limits).by_kind.get(other)
  }

  claim @limits.usual == old @limits.usual and identical(@stages, old @stages)
  claim identical(@ages, old @ages)

  @limits.by_kind[kind] = max_keys
}

// Lets a batch use a kind's known answers that were found, if they're no older than max_age.
// Without this, they're never reused.
pub fn Rules.set_max_found_age(edit self, kind: Kind, max_age: MaxAge) {
  claim sets_only(@ages.found, old @ages.found, kind, max_age)
  claim identical(@ages.missing, old @ages.missing)
  claim identical(@stages, old @stages) and identical(@limits, old @limits)

  @ages.found[kind] = max_age
}

// Lets a batch use a kind's known answers that were missing, if they're no older than max_age.
// Without this, they're never reused, since what was absent a minute ago may exist now.
pub fn Rules.set_max_missing_age(edit self, kind: Kind, max_age: MaxAge) {
  claim sets_only(@ages.missing, old @ages.missing, kind, max_age)
  claim identical(@ages.found, old @ages.found)
  claim identical(@stages, old @stages) and identical(@limits, old @limits)

  @ages.missing[kind] = max_age
}

// Declares a field with its local checks, which are its first stage. Each check returns what's
// wrong, or none, and all of them are run.
pub fn Rules.field(edit self, name: Str, take checks: List<fn(Record) -> Text?> = []) -> Stage<Kind>
    fails DuplicateField {
  claim fails == (old @stages).any(rule => rule.field == name)
  claim if succeeds {
    @has_added(result, old self)
      and @stages[result.index].field == name
      and @stages[result.index].work is :local(kept)
      and @stages[result.index].after.is_empty()
      and kept.size == old checks.size
      and every check in kept { check.field == name }
  } else {
    identical(self, old self)
  }

  tested claim if succeeds and @stages[result.index].work is :local(kept) {
    identical(kept.map(check => check.run), old checks)
  }

  if @stages.any(rule => rule.field == name) { fail DuplicateField { name } }

  var local = List<LocalCheck<Record>>()
  for run in checks { local.push(LocalCheck { field: name, run }) }
  @stages.push(Rule { field: name, after: [], work: :local(local) })
  @stage_at(@stages.size - 1)
}

// Adds a stage to the same field as previous, which asks about each key that `keys` returns. That's
// given the record, and the facts that were found by the stages that this one follows. If it
// returns no keys, as for an optional field that's empty, the stage passes, unless its need is
// `any_present`.
//
// If the keys come from other fields too, list those fields or their stages in also_after.
pub fn Rules.look_up(
  edit self,
  previous: Stage<Kind>,
  kind: Kind,
  take keys: fn(Record, [Found<Kind, Fact>]) -> List<Text>,
  take need: Need,
  also_after: [Stage<Kind>] = [],
) -> Stage<Kind> {
  claim @has_added(result, old self) and @follows(result, previous, also_after)
  claim identical(@stages[result.index].work, :lookup(kind, old keys, old need))

  @add(previous, also_after, :lookup(kind, keys, need))
}

// Adds a stage to the same field as previous, which checks the record against the facts that were
// found by the stages that this one follows. The check returns what's wrong, or none.
//
// If it follows no lookup, it's one of the field's local checks. When it objects, nothing is looked
// up for that field, even by a stage that doesn't follow it.
pub fn Rules.check(
  edit self,
  previous: Stage<Kind>,
  take check: fn(Record, [Found<Kind, Fact>]) -> Text?,
  also_after: [Stage<Kind>] = [],
) -> Stage<Kind> {
  claim @has_added(result, old self) and @follows(result, previous, also_after)
  claim identical(@stages[result.index].work, :check(old check))

  @add(previous, also_after, :check(check))
}

fn Rules.add(
  edit self,
  previous: Stage<Kind>,
  also_after: [Stage<Kind>],
  take work: Work<Record, Kind, Fact>,
) -> Stage<Kind> {
  proved require work is not :local(_)

  claim @has_added(result, old self) and @follows(result, previous, also_after)
  claim identical(@stages[result.index].work, old work)

  followed = [previous] + also_after
  if not followed.all(stage => @has(stage)) { panic("a Stage is from other Rules") }

  var after = List<Size>()
  for index in 0..@stages.size {
    invariant is_rising(after) and every earlier in after { earlier < index }
    invariant every earlier in 0..index {
      after.has(earlier)
        == (@leads_to(earlier, previous) or any other in also_after { @leads_to(earlier, other) })
    }

    if followed.any(stage => stage.index == index or @stages[stage.index].after.has(index)) {
      after.push(index)
    }
  }

  @stages.push(Rule { field: @stages[previous.index].field, after, work })
  @stage_at(@stages.size - 1)
}

// A stage may read its own field, and the field of each stage that it follows.
internal fn Rules.reads_any(self, rule: Rule<Record, Kind, Fact>, fields: Set<Text>) -> Bool {
  proved require every earlier in rule.after { earlier < @stages.size }

  fields.has(rule.field) or rule.after.any(earlier => fields.has(@stages[earlier].field))
}

fn Rules.has(self, stage: Stage<Kind>) -> Bool {
  claim if result {
    stage.index < @stages.size and @stages[stage.index].field == stage.field
  }

  stage.index < @stages.size and stage == @stage_at(stage.index)
}

fn Rules.stage_at(self, index: Size) -> Stage<Kind> {
  proved require index < @stages.size

  claim result.index == index and result.field == @stages[index].field

  rule = @stages[index]
  outlines = (rule.after + [index]).map(at => @stages[at].outline(at))
  Stage { index, field: rule.field, outlines }
}

fn Rule.outline(self, index: Size) -> Outline<Kind> {
  match @work {
    :local(checks) => Outline {
      index,
      field: @field,
      functions: checks.map(check => "{check.run}"),
    }
    :lookup(kind, keys, need) => Outline {
      index,
      field: @field,
      functions: ["{keys}"],
      lookup: (kind, need),
    }
    :check(check) => Outline { index, field: @field, functions: ["{check}"] }
  }
}

spec fn Rules.has_added(self, stage: Stage<Kind>, before: Rules<Record, Kind, Fact>) -> Bool {
  stage.index == before.stages.size
    and @stages.size == stage.index + 1
    and @stages[stage.index].field == stage.field
    and identical(@stages[..stage.index], before.stages[..])
    and identical(@limits, before.limits)
    and identical(@ages, before.ages)
}

spec fn sets_only<Kind: Key + Copy + Owned>(
  after: Map<Kind, MaxAge>,
  before: Map<Kind, MaxAge>,
  kind: Kind,
  max_age: MaxAge,
) -> Bool {
  after.get(kind) == max_age
    and every other: Kind { other == kind or after.get(other) == before.get(other) }
}

// The stage follows those that were given and all that they follow, and no others.
spec fn Rules.follows(
  self,
  stage: Stage<Kind>,
  previous: Stage<Kind>,
  also_after: [Stage<Kind>],
) -> Bool {
  stage.index < @stages.size
    and @stages[stage.index].field == previous.field
    and @waits_for(stage, previous)
    and (every other in also_after { @waits_for(stage, other) })
    and every earlier in 0..stage.index {
      @stages[stage.index].after.has(earlier)
        == (@leads_to(earlier, previous) or any other in also_after { @leads_to(earlier, other) })
    }
}

spec fn Rules.leads_to(self, earlier: Int, stage: Stage<Kind>) -> Bool {
  stage.index < @stages.size and (earlier == stage.index or @stages[stage.index].after.has(earlier))
}

spec fn is_rising(indexes: [Size]) -> Bool {
  every at in 1..indexes.size { indexes[at - 1] < indexes[at] }
}

// Wherever earlier came from, the stage waits for one of the field that earlier was declared for.
spec fn Rules.waits_for(self, stage: Stage<Kind>, earlier: Stage<Kind>) -> Bool {
  earlier.index < stage.index < @stages.size
    and @stages[stage.index].after.has(earlier.index)
    and @stages[earlier.index].field == earlier.field
}
