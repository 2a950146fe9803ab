# deferred

This Stet package validates records whose checks need outside facts, such as whether an account exists and which region owns it. You declare rules in stages. It runs all that it can across a batch, and hands you the distinct lookups that it needs next, grouped by kind and limited in size. Your answers unlock further rounds, until each record is valid, invalid or unverifiable.

It does no input or output, and reads no clock, so you choose how to fetch, retry and time out. Before you rely on a verdict, read [how a bad record could still pass](#how-a-bad-record-could-still-pass).

## A first batch
Add the package to your project with `stet add PATH_TO_THIS_FOLDER local/deferred`. Save this as src/main.stet, and run it with `stet run`.

```stet
import local/deferred { Answer, Batch, Found, Rules }

data Payment { account: Text }
type Source = accounts | regions

// Here every fact is a Text. Use a variant if your sources hold different things.
type Facts = [Found<Source, Text>]

fn has_prefix(payment: Payment) -> Text? {
  if payment.account.starts_with("AC-") { none } else { "has to start with AC-" }
}

fn account_id(payment: Payment, _found: Facts) -> List<Text> { [payment.account] }
fn owner(_payment: Payment, found: Facts) -> List<Text> { found.map(account => account.fact) }

// Stands in for your database. Say :missing only if the source did, and :failed for an error.
fn fetch(kind: Source, key: Str) -> Answer<Text> {
  match (kind, key) {
    (:accounts, "AC-1") => :found("eu")
    (:accounts, "AC-2") => :failed("timed out")
    (:regions, "eu") => :found("Europe")
    else => :missing
  }
}

fn main() {
  var rules = Rules<Payment, Source, Text>.new(max_keys: 100)
  account = rules.field("account", [has_prefix])
  exists = rules.look_up(account, :accounts, account_id, :present("doesn't exist"))
  _ = rules.look_up(exists, :regions, owner, :present("is in an unknown region"))

  var batch = Batch.new(rules, ["AC-1", "oops", "AC-9", "AC-2"].map(id => Payment { account: id }))
  while batch.next_round() is some(requests) {
    for request in requests {
      for key in request.keys { batch.answer(request.kind, key, fetch(request.kind, key)) }
    }
  }

  for verdict in batch.finish() {
    match verdict {
      :valid => Console.print("valid")
      :invalid(problems, _) => Console.print("invalid: {problems[0].field} {problems[0].message}")
      :unverifiable(gaps) => Console.print("unverifiable: no answer about {gaps[0].lookup.key}")
    }
  }
}
```
That prints:
```
valid
invalid: account has to start with AC-
invalid: account doesn't exist
unverifiable: no answer about AC-2
```
A *problem* is something that's known to be wrong, and a *gap* is a lookup that failed or got no answer. A record is `:invalid(problems, gaps)` if it has any problem, `:unverifiable(gaps)` if it has only gaps, and otherwise `:valid`.

## How a bad record could still pass
1. **A false "missing" is believed.** It passes a key that has to be absent, and fails one that has to be present. So answer `:failed` for any error. `answer_exhaustively` takes each key that you leave out as missing, so never give it a reply that may have been cut short, or one from a source that respells keys, as "ann" for "Ann".
2. **A false "missing" becomes a known answer too.** If you reuse missing answers, later batches believe it without asking, until it's too old or you `forget` it.
3. **A known answer may be out of date.** An account that has since been closed passes for as long as the age that you set, unless you `forget` it. An answer that you `add` replaces even a newer one.
4. **Two records can take the same unused key.** A verdict never depends on the rest of the batch, so under `:absent`, two payments with one unused reference are both valid. Set repeats aside first, as `set_aside_repeats` does in demo/main.stet. Another batch may also take the key before you save the record, so have your database refuse a repeat too.
5. **A stage with no keys passes,** unless its need is `:any_present`. If a field is required, give it a local check that says so.
6. **A Stage from other Rules may be taken for one of yours.** Rules panic on a Stage if it, or one that it follows, is declared differently there. But filled-in arguments aren't compared, so `max_length(_, 40)` can stand for `max_length(_, 80)`. Use a Stage only with the Rules that returned it, or a later copy of them.
7. **A KnownStore may accept another store's answers,** since it knows its loan only by a number. That could bring back one that you forgot. Give answers back only to the store that lent them, and end a lost loan with `write_off`, and not by making a new store.

A bad value can also be sent to your source in two ways, though its record is still invalid.
- The package can't see which fields your function reads, so it doesn't wait for one that you leave out of `also_after`.
- A `check` doesn't run if it follows another field's check that failed, and then it stops only the lookups that follow it. Pass the check to `field`, or have the lookup follow it.

## Declaring rules
`Rules<Record, Kind, Fact>` is generic over what you validate, the names of your sources, and what those hold. A stage runs for a record only once all the stages that it follows have passed.

| Call | What it does |
|-|-|
| `Rules.new(max_keys)` | Starts the rules, with the most keys that a request may have. |
| `set_max_keys(kind, max_keys)` | Gives one kind its own limit. |
| `field(name, checks)` | Declares a field, with those checks as its first stage. Each returns a message, or none. |
| `look_up(previous, kind, keys, need)` | Adds a stage that asks about the keys which the function `keys` returns. |
| `check(previous, check)` | Adds a stage that checks the record against the facts found so far. |

The last three return a `Stage<Kind>`. A new stage belongs to the same field as `previous`, and if it reads other fields too, pass their stages as `also_after: [...]`. Its function is given the record, and the facts found by every stage that it follows, directly or not. That has to be a named function, which may have some arguments filled in, as in `max_length(_, 40)`.

A field's *local checks* are those that you passed to `field`, and each of its `check` stages that follows no lookup. If one objects, the record gets no lookups for that field, or for a stage that follows that field by `also_after`. That's so even if the lookup doesn't follow the check, or was declared before it.

| Need | The stage passes if | Otherwise its problems are |
|-|-|-|
| `:present(message)` | every key exists | one for each missing key |
| `:absent(message)` | every key is missing | one for each key that exists |
| `:either` | every key exists or is missing | none |
| `:any_present(message)` | at least one key exists | one in all, with no key |

Under every need, a stage passes only once all of its lookups are completed. So under `:any_present`, a failed lookup is a gap and holds up the later stages, even if another key exists.

## Running a batch
| Call | What it does |
|-|-|
| `Batch.new(rules, records)` | Starts a batch, and runs the local checks. The rules can be used again. |
| `next_round()` | Returns the next requests, or none if there's nothing new to ask. Call it once a round, or after each reply to start later lookups sooner. |
| `answer(kind, key, answer)` | Answers one key with `:found(fact)`, `:missing` or `:failed(reason)`. |
| `answer_exhaustively(request, found)` | Answers a request with a Map of all that exists. The other keys are missing. |
| `answer_failed(request, reason)` | Fails each of a request's keys that has no answer yet. |
| `finish()` | Returns the verdicts, in the records' order. You may call it early, as at a deadline. |

Answers may come in any order, and after later rounds. A gap's `cause` is `:unanswered` or `:failed(reason)`, whose text is `reason.value`. Each call keeps one copy of its reason, which all of its gaps share.

A million records with two stages of lookups take up to about a second, and their memory depends on the number and length of their keys. With the rules above, a million valid payments take about 350 MB if they all have one account. With a million different accounts, they take about 480 MB for keys like "AC-123456", and 670 MB for keys of 33 bytes.

## Reusing answers
`finish_with_known()` returns each record with its verdict, and also the *known answers*, which you can pass to `Batch.with_known(rules, records, known, now)`. They're all that came in, with their own times, and each found or missing that you gave the batch, with the batch's time. A new answer replaces the old one, and is kept even if its kind has no age. `Batch.new` starts with none, at the time 0.

The rules' `set_max_found_age(kind, age)` and `set_max_missing_age(kind, age)` say how long to trust them. A known answer is *usable* if the batch's time less its own is from zero to that age, inclusive, and never where you set no age. It then counts as if the source had just given it, so the stages after it don't wait for a round. Any other question is asked as usual, and if that fails it's a gap, whatever was known before.

[docs/known-answers.md](docs/known-answers.md) has an example, and shows how to save and remove known answers, and how a `KnownStore` lets you change them while a batch is running.

## Running the demo, the tests and the proofs
Run these in this folder.

| Command | What it does |
|-|-|
| `stet run demo/main.stet` | Runs a larger example, with a check across fields, replies to whole requests, and a retry. |
| `stet test` | Runs the tests of behavior, which are in **tests/** and in the .tests files beside the code. |
| `stet test --thorough --scripts` | Runs them on more inputs, and also the programs in **test/**, which are built to measure the time and memory of large batches. |
| `stet prove --thorough` | Proves the claims, which takes a few minutes the first time. |

## What's proved
Stages and questions
- A stage follows just those that you named and all that they follow. It runs only once they've all passed, and is shown just their facts, in order. Its keys and messages are exactly what its function returned.
- No question is returned twice in one batch. A request has from one key to its kind's limit.
- A question is asked only if a stage of some record needs it, and never for a record that failed a local check of that stage's field, or of a field that the stage follows.
- `next_round` runs every stage that it may, and returns each of their lookups that hasn't been asked and has no usable known answer. Once you've answered every question and it returns none, the only gaps are lookups that failed.
- A batch ends, since each round that asks anything runs a stage for some record, and none runs twice.

Answers
- An answer is accepted exactly when its question was asked and has none yet, and it never changes afterward.
- A reply to a whole request is recorded in full or refused in full, and touches no other question. Nothing is recorded as missing unless you answered so, or left it out of an exhaustive reply.

Verdicts
- Each record gets its own verdict, in order. It's valid exactly when all of its stages passed.
- Its problems are just its checks' objections and those in the table of needs. Its gaps are just its lookups that failed or have no answer, and such a lookup is never a pass or proof of absence.
- A verdict depends only on the rules, the record and the answers to its own lookups, and not on the rest of the batch or the order of the answers.

Known answers
- Besides the answers that you give it, a batch uses just the usable known ones, and never asks their questions. Setting one age or limit leaves the others alone.
- `finish_with_known` gives the verdicts that `finish` would, and just the known answers described above. So using an answer never makes it younger, and a lookup that wasn't completed adds and removes nothing.
- `add` and `forget` change just their own question's answer, and `drop_before` removes just those dated before its time.
- A KnownStore lends just the answers that it holds, and refuses a second loan meanwhile. It takes back only answers with that loan's number, which a batch leaves alone and the store never uses again.
- Changes that were made during a loan are applied in order to what comes back, or after `write_off` to an empty collection. So nothing that you forgot or dropped meanwhile is held, unless you added it again.

### Where the proofs stop
- The package is generic, and the proofs aren't checked for your own types and rules. They're checked for Int, and for the types and rules of the demo and test/large.stet.
- They cover calls that return, so they don't rule out a panic or an endless loop in one of your functions, which would cost the whole batch. That no index is out of range is proved only for the types and rules of test/large.stet.
- The claims read questions and answers through `Ledger.was_asked`, `Ledger.status_of` and `Known.get`, so a mistake in those few lines of code could go unnoticed by the proofs.
- A Stage is checked against the Rules on every call. It's proved only that one which gets through stands for a stage of the field that it was declared for.

## What's only tested
- Rules accept their own Stages, and refuse one that's declared differently.
- A field keeps the very checks that it was given. The proofs about local checks start from those that it kept.
- A round has the fewest requests, with its kinds and keys in the order that they're first needed.
- A batch whose rounds are answered in full takes no more rounds than it has lookup stages.
- A refused call fails with the right error and message.
- The demo sets aside just the payments that repeat a reference.
- A batch's cost doesn't grow with the known answers that it doesn't need (test/large.stet).
- Calling `next_round` after each reply takes at most four times as long as once a round (test/eager.stet).
- A long reason takes about as much memory as a short one (test/outage.stet).

tests/model_comparisons.tests and tests/lending.tests also compare the package with plain models, on generated inputs. NOTES.md has the finer rules that this page leaves out.
