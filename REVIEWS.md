# Reviews

## 2027-01-06, at f37f179
**No bug found in the program.**

### What was tried
- Four million random steps against a model written for this review, with ties, repeated and missing keys, stale receipts, hurrying, write-offs, and restarts from older texts with new limits and keys. Every answer agreed.
- The least and greatest positions, times and options, and keys and messages that are optional or empty.
- 43,863 damaged forms of one checkpoint's text: cut, doubled, or with a byte changed, dropped or added. All were refused.
- Four cores lending, failing, hurrying and finishing 200,000 messages through a `locked port`. No key was shared or reordered.
- A million messages hurried in random order, with widely spaced positions, shared keys, timeouts or a restore. Each load took 3 to 7 s, and ten million messages took 43 s. With nothing hurried, the old loads took no longer than before `hurry` was added, on a noisy machine.
- slow/release.sh, and a user's program that gives its own ids and has no grant.

### README.md promised too much
It said that any position before a checkpoint's end is passed over unless it's awaited. Add 0, 1 and 2, finish 0 and 2, restore, and add 0: that fails with `:out_of_order`. The checkpoint ticket asks for this refusal (its case 2), so it's the README that needs correcting.

### Known gaps, for the owner to decide
Each follows from what README.md or NOTES.md says, but could hurt a user. Only the first is an open question in NOTES.md.
1. **Hurrying gains little behind a shared key.** Add 0 to 99,999 with keys of their own, and 100,000 with the key of 99,000, and hurry it. It's loan number 99,002. With 99,000 hurried too it's the second, but no call says which messages it's waiting for.
2. **A crash uses up the attempts of healthy messages too.** With a limit of 2, lend three unrelated messages, save and restore, twice over, as when just one of them crashes the consumer. All three come back set aside.
3. **Copies of a queue take each other's receipts.** With `List.filled(2, Queue.new())`, lend position 0 from both at the same time. The second accepts the first's receipt, and its resume position passes a message that nobody answered.
4. **A worker can outlive its loan.** After its message times out and another worker finishes it, the next on that key is lent, while the first worker may still be running.
5. **A source that's been replaced goes unnoticed.** After a restore, a different message at a finished position is passed over, and so is never lent.
6. **Urgent messages can starve the rest.** Message 0 was never lent during a stream of 100,000 urgent ones, and the resume position stayed at 0.

## 2027-01-06, at 81fbf5b
**No bug found in the program.** This review looked where the one above didn't.

### What was tried
- README.md's restart example as a real process, with its source read from a file. Through 451 kills at random moments, and one while its output pipe was full, it skipped and reordered nothing. A checkpoint file that was cut, empty or given a line ending was refused and left alone, and one behind a link worked. When the source was cut short and later put back, it carried on from the right message.
- Three workers that sleep and wake just as README.md says, beside a reader and a task that reclaims, hurries, retries and discards. The queue drained in all 145,089 simulated runs. The demo also ended rightly in 40 runs that were each paused for longer than its timeout.
- 200,000 messages with each of ten kinds of key that might hash badly, such as multiples of 2^45, mirrored pairs, and long texts that differ only in the middle. Also thousands of messages with 1,000 or 2,000 crossing keys each, and a key repeated 100,000 times. No load took over a second.
- A 10 MB message with a 10 MB key, behind a `shared port`. Asking its status, hurrying it, moving its deadline and taking checkpoints stayed quick.
- Ten million messages with new keys, each hurried, timed out, and finished or discarded, past one that was set aside. Memory peaked at 14 MB, as it did for 100,000.
- The tests as JavaScript and as Wasm. All that can run there pass.

### More known gaps, for the owner to decide
Each follows from what SPEC.md, README.md or NOTES.md says, but could hurt a user. The numbers go on from those above.

7. **A short outage can set the whole backlog aside,** since a message that's given back is ready again at once. With the default options and 100,000 unrelated messages, give back every loan, as when a database refuses connections. All were set aside within 0.1 s. README.md's first example advises `give_back`, and only its table says how to retry after a pause.
8. **The restart example takes minutes on a large backlog.** It adds the whole source and then saves before every message, so 4,000 messages took 4 s, 16,000 took 27 s and 50,000 took 173 s. README.md says to save less often, but then a message that crashes the consumer may never run out of attempts.
9. **That example succeeds in silence when it's stuck.** Kill it three times during the first of three messages. The next run prints nothing and exits with 0, with all three unfinished. It also exits with 0 and no warning when the source has lost 300 awaited messages from its end. It checks neither `set_aside()` nor `awaited()`, though README.md tells its readers to.
10. **One message that's set aside can stop the whole queue.** Set aside a transfer between two of 10,000 accounts. Add 200,000 more between random pairs, and finish each as soon as it's lent. None after position 60,487 was lent, and 162,410 were left waiting, while `is_frozen` was true of just two accounts.
11. **After a crash, an older change is redone after a newer one.** Add 0, 1 and 2 on one key, take a checkpoint, finish them, restore it and add them again. The work is done as 0, 1, 2, 0, 1, 2. README.md warns that work can be repeated, but not that even work that's safe to repeat, such as setting a value, takes the key back to an old state for a while.
