# deferred

A Stet package that validates records whose checks need outside facts, such as whether an account exists and which region owns it. You declare rules in stages. It runs all that it can across a batch, and hands you the distinct lookups that it needs next, grouped by kind and limited in size. Your answers unlock further rounds, until each record is valid, invalid or unverifiable.

It does no input or output itself, and reads no clock, so you choose how to fetch, retry and time out. You can keep its answers for later batches, for as long as you trust them.

## Using it
Add it to your project with `stet add PATH_TO_THIS_FOLDER local/deferred`.

```stet
import local/deferred { Answer, Batch, Found, Rules }

data Payment { account: Text }
type Source = accounts | regions

// Here every fact is a Text. Use a variant if your sources hold different things.
type Facts = [Found<Source, Text>]

fn has_prefix(payment: Payment) -> Text? {
  if payment.account.starts_with("AC-") { none } else { "has to start with AC-" }
}

fn account_id(payment: Payment, _found: Facts) -> List<Text> { [payment.account] }
fn owner(_payment: Payment, found: Facts) -> List<Text> { found.map(account => account.fact) }

// Stands in for your database. Say :missing only if the source did, and :failed for an error.
fn fetch(kind: Source, key: Str) -> Answer<Text> {
  match (kind, key) {
    (:accounts, "AC-1") => :found("eu")
    (:accounts, "AC-2") => :failed("timed out")
    (:regions, "eu") => :found("Europe")
    else => :missing
  }
}

fn main() {
  var rules = Rules<Payment, Source, Text>.new(max_keys: 100)
  account = rules.field("account", [has_prefix])
  exists = rules.look_up(account, :accounts, account_id, :present("doesn't exist"))
  _ = rules.look_up(exists, :regions, owner, :present("is in an unknown region"))

  var batch = Batch.new(rules, ["AC-1", "oops", "AC-9", "AC-2"].map(id => Payment { account: id }))
  while batch.next_round() is some(requests) {
    for request in requests {
      for key in request.keys { batch.answer(request.kind, key, fetch(request.kind, key)) }
    }
  }

  for verdict in batch.finish() {
    match verdict {
      :valid => Console.print("valid")
      :invalid(problems, _) => Console.print("invalid: {problems[0].field} {problems[0].message}")
      :unverifiable(gaps) => Console.print("unverifiable: no answer about {gaps[0].lookup.key}")
    }
  }
}
```
That prints:
```
valid
invalid: account has to start with AC-
invalid: account doesn't exist
unverifiable: no answer about AC-2
```
demo/main.stet goes further, with a check across fields, a reference that mustn't exist or repeat, sources that answer a whole request at once, and a retry.

## Declaring rules
`Rules<Record, Kind, Fact>` is generic over what you validate, the names of your sources, and what those hold. A stage runs for a record only once all the stages that it follows have passed.

| Call | What it does |
|-|-|
| `Rules.new(max_keys)` | Starts the rules, with the most keys that a request may have. |
| `set_max_keys(kind, max_keys)` | Gives one kind its own limit. |
| `set_max_found_age(kind, age)`, `set_max_missing_age(kind, age)` | Lets a batch reuse that kind's known answers, found or missing, up to that age. Where you set none, they're never reused. |
| `field(name, checks)` | Declares a field, with some local checks as its first stage. Each check returns a message, or none. |
| `look_up(previous, kind, keys, need)` | Adds a stage that asks about the keys which `keys` returns: none for an optional field that's empty, or many for a list. The needs are listed below. |
| `check(previous, check)` | Adds a stage that checks the record against the facts found so far. |

The last two belong to the same field as `previous`. If one reads other fields too, pass those fields or their stages as `also_after: [...]`, since the package can't see what your function reads. That function is given the record, and the facts found by every stage that it follows, directly or not. It has to be a named function, which may have some arguments filled in, as in `max_length(_, 40)`.

A field's *local checks* are those that you passed to `field`, and each of its `check` stages that follows no lookup. If one objects, the record gets no lookups for that field, or for a stage that follows that field by `also_after`. That's so even if the lookup doesn't follow the check, or was declared before it.

`field`, `look_up` and `check` each return a `Stage<Kind>`. Use it only with the Rules that returned it, or a later copy of them. Other Rules panic on it if it, or a stage that it follows, is declared differently there, as by looking up another kind. But filled-in arguments aren't compared, so a Stage with `max_length(_, 40)` silently stands for theirs with `max_length(_, 80)`.

### Needs
| Need | The stage passes if | Otherwise its problems are | With no keys |
|-|-|-|-|
| `:present(message)` | every key exists | one for each missing key | it passes |
| `:absent(message)` | every key is missing | one for each key that exists | it passes |
| `:either` | every key exists or is missing | none | it passes |
| `:any_present(message)` | at least one key exists | one in all, with no key | it has that problem |

**`:absent` doesn't stop two records from taking the same key.** A verdict never depends on the rest of the batch, so if two payments have one unused reference, both are valid. Before you validate, set aside each record whose key an earlier one has, as `set_aside_repeats` does in demo/main.stet. Another batch may also take the key before you've saved the record, so have your database refuse a repeat too, as with a unique index.

Here an invoice needs one of its approvers to be on the staff. The stage asks about all of them, and the next is shown the fact of each one who exists:

```stet
approvers = rules.field("approvers")
current = rules.look_up(approvers, :staff, approver_ids, :any_present("has no current approver"))
_ = rules.look_up(current, :departments, departments, :present("is in an unknown department"))
```
Under every need, a stage passes only once all of its lookups are completed. So if one approver's lookup fails or gets no answer, this invoice is unverifiable, whether or not another was found.

## Running a batch
| Call | What it does |
|-|-|
| `Batch.new(rules, records)` | Starts a batch, and runs the local checks. The rules can be used again for another. |
| `Batch.with_known(rules, records, known, now)` | Starts one with known answers, and its time. `Batch.new` has none, and the time 0. |
| `next_round()` | Returns the requests that are needed next, or none if there's nothing new to ask. Call it once a round, or after each reply to start later lookups sooner. In all, that takes at most a few times as long. |
| `answer(kind, key, answer)` | Answers one key with `:found(fact)`, `:missing` or `:failed(reason)`. |
| `answer_exhaustively(request, found)` | Answers a request with a Map of all that exists. **Keys that it leaves out are missing,** so never pass a reply that may have been cut short, or one from a source that respells keys. |
| `answer_failed(request, reason)` | Fails each of a request's keys that has no answer yet. |
| `finish()` | Returns the verdicts, in the records' order. You may call it early, as at a deadline. |
| `finish_with_known()` | Does the same, but returns each record with its verdict, and the known answers for the next batch. |

Answers may come in any order, and after later rounds. One is refused if its question wasn't asked, or is already answered. A lookup that failed or was never answered is a *gap*. A record is `:invalid(problems, gaps)` if anything is known to be wrong, `:unverifiable(gaps)` if it only has gaps, and otherwise `:valid`.

A gap's `cause` is `:unanswered` or `:failed(reason)`. The reason is a `Frozen<Text>`, so read it as `reason.value`. Each call of `answer` or `answer_failed` keeps one copy of its reason, which all of its gaps share, and which outlasts the batch.

A million records with two stages of lookups take about a second and 350 MB.

## Carrying answers to the next batch
A `Known<Kind, Fact>` holds answers between batches. Each is `:found(fact)` or `:missing`, with a time. Times and ages are whole numbers, in a unit of your choice. With the rules above, and `Known` imported too, this checks a file in chunks:

```stet
rules.set_max_found_age(:accounts, 600)

var known = Known<Source, Text>.new()
for chunk in chunks {
  var batch = Batch.with_known(rules, chunk, known, Clock.now().seconds())
  while batch.next_round() is some(requests) {
    for request in requests {
      for key in request.keys { batch.answer(request.kind, key, fetch(request.kind, key)) }
    }
  }

  (judged, handed_on) = batch.finish_with_known()
  known = handed_on
  for (payment, verdict) in judged {
    if verdict is :valid { Console.print("{payment.account} is valid") }
  }
}
```
A known answer is *usable* if the batch's time less its own is from zero to its greatest age, inclusive. It then counts as if the source had just given it, so its question isn't asked and the stages after it don't wait for a round. Any other question is asked as usual, and if that fails it's a gap, whatever was known before.

`finish_with_known` hands back all that came in, with their own times, and each found or missing that you gave the batch, with the batch's time. A new answer replaces an old one, and is kept even if its kind has no age. Nothing is dropped until you say so.

| Call | What it does |
|-|-|
| `Known.new()` | Starts an empty collection. |
| `add(kind, key, finding, time)` | Adds `:found(fact)` or `:missing`, in place of whatever was held for that question. |
| `get(kind, key)` | Returns the answer's `finding` and `time`, however old it is, or none. |
| `answers` | Is a read-only Map of them all, in no particular order. To save them, loop with `for lookup, answer in known.answers`, and `add` each back in the next run. |
| `forget(kind, key)` | Removes one question's answer, if there is one. |
| `drop_before(time)` | Removes all that are dated before that time. |

A Known can't be copied: a batch takes it, and only `finish_with_known` gives it back. So a batch doesn't pay for the answers that it doesn't need, and a thousand batches of 100 records, with a million known answers, take about 0.1 s in all.

### Keeping them in a field
If other code may change your known answers while a batch is running, keep them in a `KnownStore<Kind, Fact>`, and lend them to each batch:

```stet
type Service { rules: Rules<Payment, Source, Text>, store: KnownStore<Source, Text> }

// Fails with :already_lent if another batch has the known answers.
fn Service.start(edit self, take payments: List<Payment>, now: Int) -> Batch<Payment, Source, Text> {
  Batch.with_known(@rules, payments, @store.lend(), now)
}

// This is safe at any time.
fn Service.close_account(edit self, account: Str) { @store.forget(:accounts, account) }

// Call this for every batch that was started, even one that you give up on.
fn Service.finish(edit self, take batch: Batch<Payment, Source, Text>) -> List<(Payment, Verdict<Source>)> {
  (judged, known) = batch.finish_with_known()
  @store.take_back(known)
  judged
}
```

| Call | What it does |
|-|-|
| `KnownStore.new(known)` | Starts a store with those answers. |
| `lend()` | Returns them, for one batch. If they're already lent, it fails with `:already_lent` and changes nothing. A second batch can wait, or run without them by `Batch.new`. |
| `add`, `forget`, `drop_before` | Work as a Known's do. While the answers are lent, the changes wait, and the batch doesn't see them. |
| `take_back(known)` | Takes what the batch handed back, and then makes the waiting changes in order. So they apply to the batch's new answers too. |
| `write_off()` | Ends a loan that will never come back. It does nothing if there's no loan. |
| `known` | Is the read-only Known, with its `get` and `answers`. **It's none while they're lent,** so you can't read even a change that you've just made. |

If a batch never hands them back, because it panicked, was dropped or ended with `finish`, every `lend` is refused and the changes pile up until you call `write_off`. The answers that were lent are then lost, and later batches ask again. The store holds just what you added meanwhile and didn't then remove. If that batch does finish after all, `take_back` refuses its answers with `:not_lent`, even during a later loan.

Give answers back only to the store that lent them. A store knows its loan by a number, so it may accept another store's that has the same one. For that reason too, recover by `write_off`, and not by making a new store.

## What's proved
Stages
- A stage follows those that you named and all that they follow, and no others. It runs only once they've all passed, and is shown just the facts that they found, in order.
- A stage's lookups are exactly the keys that its function returned, byte for byte. A check's objection is reported with the message that it returned, even an empty one.

Questions
- No question is returned twice in one batch.
- A question is asked only if a stage of some record needs it. It's never asked for a record that failed a local check of that stage's field, or of a field that the stage follows.
- `next_round` runs every stage that the answers and the local checks allow, and returns each of their lookups that hasn't been asked and has no usable known answer. Once you've answered every question and it returns none, the only gaps are lookups that failed.
- A batch ends: each round that asks anything runs a stage for some record, and none runs twice.
- A request has at least one key, and no more than its kind's limit. Setting one kind's limit leaves the others alone.

Answers
- An answer is accepted exactly when its question was asked and has none yet, and it never changes once it's recorded.
- A reply to a whole request is recorded in full, or not at all if it's refused, and touches no other question. Nothing is recorded as missing unless you answered so, or left it out of an exhaustive reply.

Known answers
- The only answers that a batch uses, besides those that you give it, are known ones that are usable at its time by the ages in its rules. Setting an age leaves the others alone.
- A question that has a usable known answer is never asked. The stages and the verdicts read that answer just as they do one that you gave.
- `finish_with_known` returns each record in order, with the verdict that `finish` would give. It hands back each found or missing that you gave the batch, with the batch's time, and for every other question just what came in. So using an answer never makes it younger, and a lookup that wasn't completed adds and removes nothing.
- `add`, `forget` and `drop_before` change just the answers that they should.
- A KnownStore lends just the answers that it holds, and a second `lend` fails and changes nothing. `take_back` succeeds exactly when there's a loan and the answers have its number. A batch leaves that number alone, and a store never uses one twice.
- After `take_back`, the store holds what came back, with each change that was made during the loan applied in order. After `write_off`, it holds what those changes make of an empty collection. So nothing that you forgot or dropped during the loan is held, unless you then added it again.

Verdicts
- Each record gets its own verdict, in order. It's valid exactly when all of its stages passed. A lookup stage passes only if each of its keys was found or missing, and its need is met.
- A record is invalid exactly when a check objected, a key that had to be present is missing, one that had to be absent was found, or an `:any_present` stage ran and had no keys or only missing ones. Its problems are just those.
- A record's gaps are just its lookups that failed or have no answer. Such a lookup is never a pass or proof of absence.
- An `:any_present` stage gives at most one problem, with its field, your message and no key. If one of its keys exists, it gives none, and it passes unless one of its lookups wasn't completed.
- A verdict depends only on the rules, the record and the answers to its own lookups, and not on the rest of the batch or the order of the answers.

### Where the proofs stop
- The package is generic, and the proofs aren't checked for your own types and rules. They're checked for Int, and for the types and rules of the demo and test/large.stet.
- They cover calls that return, so they don't rule out a panic, or an endless loop in one of your functions. That no index is out of range is proved only for the types and rules of test/large.stet.
- They can't see which fields your function reads. One that you leave out of `also_after` isn't waited for.
- A local check has failed only if it ran and objected. A `check` doesn't run if it follows another field's check that failed, so a value that it would have refused can still be looked up, by a stage that doesn't follow it. To prevent that, pass the check to `field`, or have the lookup follow it.
- The claims and the code both read questions and answers through `Ledger.was_asked`, `Ledger.answer_to` and `Known.get`, so a mistake in those few lines could go unnoticed by the proofs.

## What's checked as it runs
A Stage is compared with the Rules that it's passed to on every call, apart from filled-in arguments. It's proved that one which gets through stands for a stage of the field that it was declared for, but if it came from other Rules, that may not be the stage that you meant. The rest of the comparison, which NOTES.md describes, is only tested, and so is that a Stage is always accepted by its own Rules.

## What's only tested
- That a field keeps the very checks that it was given. The proofs about local checks start from those that it kept.
- That a round has the fewest requests, and the order of its kinds and keys.
- That a batch whose rounds are answered in full takes no more rounds than it has lookup stages.
- That a batch's cost doesn't grow with the known answers that it doesn't need. test/large.stet times it.
- That calling `next_round` after each reply takes at most four times as long as once a round. test/eager.stet times it, with many records, keys, fields and stages.
- That a long reason takes about as much memory as a short one. test/outage.stet measures it.
- That the demo sets aside just the payments that repeat a reference.
- Which error a refused call fails with, and the errors' messages.

tests/model.tests compares the package with a plain model, on generated rules, records and answers, including rounds that are asked for at any time, batches that are finished early, and series of batches that hand their answers on. tests/lending.tests does so for changes made during a loan. tests/extremes.tests has odd keys and messages, and hundreds of stages.
