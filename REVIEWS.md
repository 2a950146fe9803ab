# Reviews

## 2027-01-07, of e0fa279
**No bug found.**

### What I tried
All of it ran in separate programs that import the package with `stet add`.
- README.md's first example and its chunked one, and a release of the latter.
- 20,000 random sets of rules against a model that I wrote in Python, with up to 14 stages, all four needs, `also_after`, limits and ages. Each had up to four batches that handed their answers on, with late, repeated, failed and unasked answers, exhaustive replies, early finishes and a clock that went back. All 150,000 verdicts matched, as did each request and its order, each refusal and each known answer.
- No records, no rules, times and ages at the ends of Int, and records and facts that can't be copied.
- Sizes. A million records took 1 to 2 s and up to 770 MB, whether their keys were all the same or all different, and with one key in a request or all of them. A 10 MB fact that 100,000 records share, a check that holds a Set of 200,000 codes, and 1,000 fields each took under 0.3 s. 20,000 batches that add, forget and drop known answers took 1.3 s. The slowest was a chain of 300 lookups over 1,000 records, at 4 s.

### For the owner to decide
Each of these does what README.md or NOTES.md says, so none is a bug. But each could hurt a user, and I saw each happen.
1. **Two records can both take one unused reference.** With `:absent("used")`, two records of a batch have the reference r1, and the source says that it's missing. Both are valid. Rule 6 requires that, but the demo uses this need against reused references, and README.md doesn't say that the caller has to look for repeats within a batch.
2. **A Stage from other Rules can turn a check off.** The rules look a field up in accounts and then in blocked, with the same function and `:either`. A check that objects to any blocked fact is declared after a Stage from other Rules, whose first lookup is the one in blocked. There's no panic, the check is shown the account's fact, and a blocked record is valid.
3. **An exhaustive reply can hide a respelled key.** With `:absent("used")`, "Ann" and "ann" are in one request, and a source that ignores case replies with only "ann". The reply is accepted, and the record with "Ann" is valid.
4. **A bad value is looked up if its check is held up.** Field a has a lookup, and a separate `check` with `also_after: [b]` that objects to "oops". Where b is fine, "oops" isn't asked. Where b fails its own local check, a's check never runs, and "oops" is sent to the source. The record is still invalid, for b alone.
5. **So is a bad value in a field that's left out of `also_after`.** A lookup on field a reads b, which has failed its local check, and b's value is sent to the source.
6. **One failed lookup outweighs a key that exists.** Under `:any_present`, with one key found, another failed and no later stage, the record is unverifiable, though the ticket says "It's enough that one of them exists". This is the open question in NOTES.md. It never passes a bad record, but it holds up a good one for as long as that lookup fails.

## 2027-01-07, a second review, of 88c51ae
**No bug found.**

### What I tried
I looked where the review above didn't, again from separate programs that import the package.
- Types that the proofs aren't checked for, in 15 pairs of Kind and Fact, each through three batches that handed their answers on. Kinds were texts, numbers, optionals, tuples, lists, records and cases that hold values. Facts included none, nested optionals, NaN, an empty record, a 4 KB array and an `Answer`. All gave the same, right, requests and verdicts.
- Eight tasks that share one batch, answer after random delays, and each call `next_round`. The verdicts and the number of questions were those of a plain loop, in 20 runs.
- Known answers saved as JSON and loaded again, or kept in a field, and two million random calls of `add`, `forget`, `get` and `drop_before` against a plain list.
- Rules and a Stage that were made in a `const` and extended at run time, with a generic check and a NaN filled in, both built and released. README.md's first example, printing only counts, also releases under `must only panic explicitly`.
- Requests made by hand: empty, with a key twice, of the wrong kind, partly answered and partly unasked. Those that were refused recorded nothing.
- Times. A thousand batches whose rules hold a Set of 200,000 codes took 1.3 s, or 0.05 s with the Set frozen. A million keys in steps of 2^20, keys of 400 bytes that differ only in the middle, a check that follows 1,000 lookups, and 10,000 batches that each drop old answers all took under a second.

I didn't try a build for JavaScript or any other language.

### For the owner to decide
These go on from the six above. None goes against README.md or NOTES.md, but each could hurt a user, and I saw each happen. The first two can let a bad record through.

7. **A `forget` is lost while a batch has the known answers.** AC-1 is known as found, in a field. A batch takes the collection by `replace(edit @known, Known.new())`, as README.md advises. While it waits for its lookups, the caller closes AC-1 and calls `forget` on the field, which holds the empty stand-in. The batch's collection is then put back, and the next batch calls AC-1 valid without asking, within its age. Likewise, if two batches overlap, the second starts with nothing known, and the last to finish replaces what the other handed back. README.md warns of neither, and a server could easily do both.
8. **A reply that was cut short is believed, by later batches too.** With `:absent("used")`, an exhaustive reply about r1 and r2 stops after r1, and the record with r2 is valid. README.md warns of that. The false "missing" also becomes a known answer: with an age of 600 for missing accounts, one that was left out was still called invalid 590 later, without being asked.
9. **Calling `next_round` after each reply takes minutes on a large batch.** A million records with different keys, and 100 keys in a request, took 288 s that way. With all of the keys in one request they took 1 s. README.md says to call it once a round, but this is how a pool of workers would start later lookups without waiting for the slowest request.
10. **Memory grows with each record's use of a question, even if it's shared.** A million records need one key, whose lookup fails with a reason of 4,000 bytes, such as an error page. That takes 4.1 GB, against 310 MB with a short reason. And 100,000 records that each need the same 200 keys take 1.9 GB.
11. **One record's panic costs the whole batch.** A check that panics on one record of three leaves no verdict for the other two. README.md says only that the proofs don't rule out a panic.
