# Carrying answers to the next batch

A `Known<Kind, Fact>` holds answers between batches. Each is `:found(fact)` or `:missing`, with a time. Times and ages are whole numbers, in a unit of your choice. With the rules from [README.md](../README.md#a-first-batch), and `Known` imported too, this checks a file in chunks:

```stet
rules.set_max_found_age(:accounts, 600)

var known = Known<Source, Text>.new()
for chunk in chunks {
  var batch = Batch.with_known(rules, chunk, known, Clock.now().seconds())
  while batch.next_round() is some(requests) {
    for request in requests {
      for key in request.keys { batch.answer(request.kind, key, fetch(request.kind, key)) }
    }
  }

  (judged, handed_on) = batch.finish_with_known()
  known = handed_on
  for (payment, verdict) in judged {
    if verdict is :valid { Console.print("{payment.account} is valid") }
  }
}
```
README.md says [which answers a batch uses and hands back](../README.md#reusing-answers), and [how one could let a bad record pass](../README.md#how-a-bad-record-could-still-pass). Nothing is dropped until you say so.

| Call | What it does |
|-|-|
| `Known.new()` | Starts an empty collection. |
| `add(kind, key, finding, time)` | Adds `:found(fact)` or `:missing`, in place of whatever was held for that question, even if that's newer. |
| `get(kind, key)` | Returns the answer's `finding` and `time`, however old it is, or none. |
| `answers` | Is a read-only Map of them all, in no particular order. To save them, loop with `for lookup, answer in known.answers`, and `add` each back in the next run. |
| `forget(kind, key)` | Removes one question's answer, if there is one. |
| `drop_before(time)` | Removes all that are dated before that time. |

A Known can't be copied: a batch takes it, and only `finish_with_known` gives it back. So a batch doesn't pay for the answers that it doesn't need, and a thousand batches of 100 records, with a million known answers, take about 0.1 s in all.

## Keeping them in a field
If other code may change your known answers while a batch is running, keep them in a `KnownStore<Kind, Fact>`, and lend them to each batch:

```stet
type Service { rules: Rules<Payment, Source, Text>, store: KnownStore<Source, Text> }

// Fails with :already_lent if another batch has the known answers.
fn Service.start(edit self, take payments: List<Payment>, now: Int) -> Batch<Payment, Source, Text> {
  Batch.with_known(@rules, payments, @store.lend(), now)
}

// This is safe at any time.
fn Service.close_account(edit self, account: Str) { @store.forget(:accounts, account) }

// Call this for every batch that was started, even one that you give up on.
fn Service.finish(edit self, take batch: Batch<Payment, Source, Text>) -> List<(Payment, Verdict<Source>)> {
  (judged, known) = batch.finish_with_known()
  @store.take_back(known)
  judged
}
```

| Call | What it does |
|-|-|
| `KnownStore.new(known)` | Starts a store with those answers. |
| `lend()` | Returns them, for one batch. If they're already lent, it fails with `:already_lent` and changes nothing. A second batch can wait, or run without them by `Batch.new`. |
| `add`, `forget`, `drop_before` | Work as a Known's do. While the answers are lent, the changes wait, and the batch doesn't see them. |
| `take_back(known)` | Takes what the batch handed back, and then makes the waiting changes in order. So they apply to the batch's new answers too. |
| `write_off()` | Ends a loan that will never come back. It does nothing if there's no loan. |
| `known` | Is the read-only Known, with its `get` and `answers`. **It's none while they're lent,** so you can't read even a change that you've just made. |

If a batch never hands them back, because it panicked, was dropped or ended with `finish`, every `lend` is refused and the changes pile up until you call `write_off`. The answers that were lent are then lost, and later batches ask again. The store holds just what you added meanwhile and didn't then remove. If that batch does finish after all, `take_back` refuses its answers with `:not_lent`, even during a later loan.
