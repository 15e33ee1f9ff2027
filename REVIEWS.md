# Reviews

## 2027-01-06, at f37f179
**No bug found in the program.**

### What was tried
- Four million random steps against a model written for this review, with ties, repeated and missing keys, stale receipts, hurrying, write-offs, and restarts from older texts with new limits and keys. Every answer agreed.
- The least and greatest positions, times and options, and keys and messages that are optional or empty.
- 43,863 damaged forms of one checkpoint's text: cut, doubled, or with a byte changed, dropped or added. All were refused.
- Four cores lending, failing, hurrying and finishing 200,000 messages through a `locked port`. No key was shared or reordered.
- A million messages hurried in random order, with widely spaced positions, shared keys, timeouts or a restore. Each load took 3 to 7 s, and ten million messages took 43 s. With nothing hurried, the old loads took no longer than before `hurry` was added, on a noisy machine.
- slow/release.sh, and a user's program that gives its own ids and has no grant.

### README.md promised too much
It said that any position before a checkpoint's end is passed over unless it's awaited. Add 0, 1 and 2, finish 0 and 2, restore, and add 0: that fails with `:out_of_order`. The checkpoint ticket asks for this refusal (its case 2), so it's the README that needs correcting.

### Known gaps, for the owner to decide
Each follows from what README.md or NOTES.md says, but could hurt a user. Only the first is an open question in NOTES.md.
1. **Hurrying gains little behind a shared key.** Add 0 to 99,999 with keys of their own, and 100,000 with the key of 99,000, and hurry it. It's loan number 99,002. With 99,000 hurried too it's the second, but no call says which messages it's waiting for.
2. **A crash uses up the attempts of healthy messages too.** With a limit of 2, lend three unrelated messages, save and restore, twice over, as when just one of them crashes the consumer. All three come back set aside.
3. **Copies of a queue take each other's receipts.** With `List.filled(2, Queue.new())`, lend position 0 from both at the same time. The second accepts the first's receipt, and its resume position passes a message that nobody answered.
4. **A worker can outlive its loan.** After its message times out and another worker finishes it, the next on that key is lent, while the first worker may still be running.
5. **A source that's been replaced goes unnoticed.** After a restore, a different message at a finished position is passed over, and so is never lent.
6. **Urgent messages can starve the rest.** Message 0 was never lent during a stream of 100,000 urgent ones, and the resume position stayed at 0.
