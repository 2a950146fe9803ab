# Notes

## Open questions about the spec
- **What is a "local check"?** Any check that follows no lookup, whether it was given to `field` or to `check`. So a failed `check` on the record stops its field's lookups even if they weren't declared to follow it. The alternative is to count only those given to `field`, which asks about fields that are already known to be wrong.
- **Does a record that's already invalid still get lookups?** The spec only rules them out for the field that failed. So its other fields go on, and one batch finds all of a record's problems.
- **What is a record that has both a problem and a lookup that couldn't be completed?** It's invalid, since no answer could save it. The verdict lists that lookup too.
- **Is a failed lookup retried?** No, since that would ask the same question twice. A caller retries before it answers, or puts the unverifiable records in a new batch.
- **Should a Stage from other Rules always be refused?** Today it gets through if those differ only in kinds or filled-in arguments, and what follows it may then be shown another kind's facts. Comparing them would take a `Stage<Record, Kind, Fact>`, which breaks callers that name the type.
- **What is "limited in size"?** Each request, by its number of keys. A round has as many requests as it needs.

## Rules that must always hold
1. I'm never asked the same question twice in one batch.
2. I'm never asked about a field that failed its local checks.
3. A lookup that I couldn't complete never counts as a pass, or as proof that something is absent.
4. Each request is of one kind, and is no larger than the limit that I set.
5. Every batch comes to an end, and I'm asked all that's needed to decide each record.
6. A record's verdict depends only on that record and the answers about it, and not on the rest of the batch or the order of my answers.

## Other rules
- Two lookups are the same question if their kinds are equal and their keys match byte for byte. A rule that wants "Ann" and "ann" to be one has to normalize its keys.
- A key that a stage returns twice is asked once, but its fact, problem or gap is listed twice.
- All of the checks that were given to `field` run, even after one has failed.
- A `check` that's held up by another field hasn't failed, so it doesn't stop the lookups that don't follow it.
- A stage that's held up by another adds nothing to the verdict.
- Problems, gaps and the facts that a stage is shown are in the order that the stages were declared, and then that of their keys.
- Within a round, a kind's requests are next to each other. Kinds and keys are in the order that they were first needed.
- Declaring two fields with one name fails.
- A Stage is only for the Rules that returned it, or a later copy of them. Other Rules panic on it, unless they have the same stage: it and each stage that it follows are at the same position, with the same field, function names and need. Kinds, and the arguments that are filled in for a function, aren't compared.
- An exhaustive reply is refused if it has a key that isn't in its request, since a source that respells keys would make the real ones look absent. That can't catch a respelling which is in the request too: if "Ann" and "ann" are both asked and the reply has only "ann", then "Ann" is missing.
