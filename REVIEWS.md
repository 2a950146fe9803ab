# Reviews

## 2027-01-07, of e0fa279
**No bug found.**

### What I tried
All of it ran in separate programs that import the package with `stet add`.
- README.md's first example and its chunked one, and a release of the latter.
- 20,000 random sets of rules against a model that I wrote in Python, with up to 14 stages, all four needs, `also_after`, limits and ages. Each had up to four batches that handed their answers on, with late, repeated, failed and unasked answers, exhaustive replies, early finishes and a clock that went back. All 150,000 verdicts matched, as did each request and its order, each refusal and each known answer.
- No records, no rules, times and ages at the ends of Int, and records and facts that can't be copied.
- Sizes. A million records took 1 to 2 s and up to 770 MB, whether their keys were all the same or all different, and with one key in a request or all of them. A 10 MB fact that 100,000 records share, a check that holds a Set of 200,000 codes, and 1,000 fields each took under 0.3 s. 20,000 batches that add, forget and drop known answers took 1.3 s. The slowest was a chain of 300 lookups over 1,000 records, at 4 s.

### For the owner to decide
Each of these does what README.md or NOTES.md says, so none is a bug. But each could hurt a user, and I saw each happen.
1. **Two records can both take one unused reference.** With `:absent("used")`, two records of a batch have the reference r1, and the source says that it's missing. Both are valid. Rule 6 requires that, but the demo uses this need against reused references, and README.md doesn't say that the caller has to look for repeats within a batch.
2. **A Stage from other Rules can turn a check off.** The rules look a field up in accounts and then in blocked, with the same function and `:either`. A check that objects to any blocked fact is declared after a Stage from other Rules, whose first lookup is the one in blocked. There's no panic, the check is shown the account's fact, and a blocked record is valid.
3. **An exhaustive reply can hide a respelled key.** With `:absent("used")`, "Ann" and "ann" are in one request, and a source that ignores case replies with only "ann". The reply is accepted, and the record with "Ann" is valid.
4. **A bad value is looked up if its check is held up.** Field a has a lookup, and a separate `check` with `also_after: [b]` that objects to "oops". Where b is fine, "oops" isn't asked. Where b fails its own local check, a's check never runs, and "oops" is sent to the source. The record is still invalid, for b alone.
5. **So is a bad value in a field that's left out of `also_after`.** A lookup on field a reads b, which has failed its local check, and b's value is sent to the source.
6. **One failed lookup outweighs a key that exists.** Under `:any_present`, with one key found, another failed and no later stage, the record is unverifiable, though the ticket says "It's enough that one of them exists". This is the open question in NOTES.md. It never passes a bad record, but it holds up a good one for as long as that lookup fails.
