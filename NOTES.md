# Notes

## Open questions about the spec
None.

## Rules that must always hold
1. I'm never asked the same question twice in one batch.
2. I'm never asked about a field that failed its local checks.
3. A lookup that I couldn't complete never counts as a pass, or as proof that something is absent.
4. Each request is of one kind, and is no larger than the limit that I set.
5. Every batch comes to an end, and I'm asked all that's needed to decide each record, apart from what has a usable known answer.
6. A record's verdict depends only on that record and the answers about it, and not on the rest of the batch or the order of my answers.
7. No verdict rests on an answer that's older than I allowed, however many batches it has passed through.
8. I'm never asked a question that has a usable known answer, and the verdict is the same as if I'd just given that answer.
9. A lookup that I couldn't complete never becomes a known answer.
10. Where I need at least one key to be present, a missing key never counts against a record when another of the stage's keys exists.
11. An answer that I forgot or dropped never comes back because a batch was running at the time.

## Other rules
- A local check is any check that follows no lookup, whether it was given to `field` or to `check`. So a failed `check` on the record stops its field's lookups even if they weren't declared to follow it.
- A record that's already invalid still gets lookups for its other fields, so one batch finds all of its problems.
- A record that has both a problem and a lookup that couldn't be completed is invalid, and its verdict lists that lookup too.
- A failed lookup isn't retried within its batch. A caller retries before it answers, or puts the unverifiable records in a new batch.
- The limit on size is for each request, by its number of keys. A round has as many requests as it needs.
- Two lookups are the same question if their kinds are equal and their keys match byte for byte. A rule that wants "Ann" and "ann" to be one has to normalize its keys.
- A key that a stage returns twice is asked once, but its fact, problem or gap is listed twice. `:any_present` has one problem at most.
- All of the checks that were given to `field` run, even after one has failed.
- A `check` that's held up by another field hasn't failed, so it doesn't stop the lookups that don't follow it.
- A stage that's held up by another adds nothing to the verdict.
- Problems, gaps and the facts that a stage is shown are in the order that the stages were declared, and then that of their keys.
- Within a round, a kind's requests are next to each other. Kinds and keys are in the order that they were first needed.
- Declaring two fields with one name fails.
- A Stage is only for the Rules that returned it, or a later copy of them. Other Rules panic on it, unless they have the same stage: it and each stage that it follows are at the same position, with the same field, function names, kind and need. The arguments that are filled in for a function aren't compared.
- An exhaustive reply is refused if it has a key that isn't in its request, since a source that respells keys would make the real ones look absent. That can't catch a respelling which is in the request too: if "Ann" and "ann" are both asked and the reply has only "ann", then "Ann" is missing.
- The demo sets a payment aside even if the earlier one with its reference turns out to be invalid. It numbers payments by their place in its input, in the retry too.

### At least one is present
- An `:any_present` stage asks about all of its keys, even if a known answer shows that one of them exists.
- It passes once each of its keys is found or missing, and at least one is found.
- If all of its keys are missing, or it has none, it gives one problem, with no key.
- If one of its lookups failed or has no answer, that's a gap, even if another key exists and no stage follows. The stage then gives no problem, and the stages after it don't run.
- If it's held back by a local check or by another stage, it gives no problem, even if it would have had no keys.

### Known answers
- A known answer is usable if the batch's time less its own is from zero to its greatest age, inclusive. That's worked out exactly, however far apart the times are.
- Each kind has one greatest age for found answers and another for missing ones. Where none is set, such answers are never reused.
- A question with a usable known answer is in no request, and answering it is refused as not asked. The stages after it don't wait for a round. Local checks hold it back like any other lookup.
- A known answer that isn't usable never stands in for a lookup that failed or got no answer.
- A batch hands back every known answer that came in, with its own time, unless it was given a found or a missing for that question. That's kept with the batch's time, even if its kind has no age or the old answer was dated later.
- A batch that's started without known answers has the time 0.
- Adding a known answer replaces the one that was held for that question, whatever their times.
- Known answers are listed in no particular order.
- What a batch costs doesn't grow with the number of known answers that it doesn't need. So the collection is moved into a batch and back out, and is never copied.
- A KnownStore refuses to take back a Known that was never lent. Whatever it refuses is dropped, and any loan goes on.
