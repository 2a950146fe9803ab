# Notes

## Open questions about the spec
None.

## Rules that must always hold
1. I'm never asked the same question twice in one batch.
2. I'm never asked about a field that failed its local checks.
3. A lookup that I couldn't complete never counts as a pass or as proof that something is absent, and never becomes a known answer.
4. Each request is of one kind, and is no larger than the limit that I set.
5. Every batch comes to an end. I'm asked all that's needed to decide each record, but never a question that has a usable known answer.
6. A record's verdict depends only on that record and the answers about it. It doesn't depend on the rest of the batch, the order of my answers, or whether an answer was known or just given.
7. No verdict rests on an answer that's older than I allowed, however many batches it has passed through.
8. Where I need at least one key to be present, a missing key never counts against a record when another of the stage's keys exists.
9. An answer that I forgot or dropped never comes back because a batch was running at the time.

## Other rules
### Declaring rules
- Declaring two fields with one name fails.
- Other Rules accept a Stage just if it and each stage that it follows are at the same position there, with the same field, function names, kind and need.

### Questions and answers
- Two lookups are the same question if their kinds are equal and their keys match byte for byte. A rule that wants "Ann" and "ann" to be one has to normalize its keys.
- A round has as many requests as it needs, and a kind's are next to each other. The order of its keys is that of the records and then of their stages, and not that of my replies.
- A record that's already invalid still gets lookups for its other fields, and all of the checks that were given to `field` run even after one has failed. So one batch finds all of its problems.
- An `:any_present` stage asks about all of its keys, even if a known answer shows that one of them exists.
- A failed lookup isn't retried within its batch. A caller retries before it answers, or puts the unverifiable records in a new batch.
- An exhaustive reply is refused if it has a key that isn't in its request. That can't catch a respelling which is in the request too: if "Ann" and "ann" are both asked and the reply has only "ann", then "Ann" is missing.

### Verdicts
- Problems, gaps and the facts that a stage is shown are in the order that the stages were declared, and then that of their keys. A key that a stage returns twice is listed twice.
- A stage that's held up by a local check or by another stage adds nothing to the verdict. That's so even if its answers are known, or it needs `:any_present` and would have had no keys.

### Known answers
- A Known is moved into a batch and back out, and is never copied. Its answers are listed in no particular order.
- A KnownStore refuses to take back a Known that was never lent. Whatever it refuses is dropped, and any loan goes on.

### The demo
- It sets a payment aside even if the earlier one with its reference turns out to be invalid. It numbers payments by their place in its input, in the retry too.
