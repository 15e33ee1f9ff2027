# Notes

## Open questions about the spec
- **May a caller's pattern for `LoanEnded` need a `..`?** Another queue's receipt has to get the same failure in other words, which takes a second field, `is_foreign`. A catch by the type, or by a pattern that ends in `..`, catches both kinds. But Stet has any other pattern name every field, so `LoanEnded { position }` doesn't compile, and `==` tells the two kinds apart. A second type of failure would slip past callers' catches instead.
- **Does the restart example have to be quick on a checkpoint that lists a large backlog?** Such a checkpoint is left by a key that was frozen, or by a consumer that read far ahead. Counting every crash takes a save before each message, and rule 8 has each save list all that are awaited. So here that backlog takes time in the square of its size, even if it's healthy, and README.md warns of it. Avoiding that would take a second file, or a new kind of checkpoint.

## Rules that must always hold
1. Two messages that share a key are never on loan together, even if one is urgent.
2. Messages that share a key finish in the order that they arrived, through any number of restarts, and whichever are urgent. Only a write-off can come out of turn. A restart keeps that order only from what was saved: messages that finished since are done again, as in 0, 1, 2, 0, 1, 2.
3. A message waits only for earlier, unfinished messages that share a key with it. So a frozen key delays only the messages that are linked to it through shared keys.
4. The resume position never passes a message that's unfinished or awaited, through any number of restarts. One that's set aside is unfinished, so it holds the position back.
5. No message is lost. One that isn't answered comes back after the timeout, and one that keeps failing is set aside, with its keys frozen.
6. An answer to a loan that has ended changes nothing.
7. Nor does an answer with the receipt of a queue that has another id.
8. After a restore, no message that had finished by the checkpoint is lent again, and none that was unfinished is skipped unless the caller discards it or writes it off.
9. A checkpoint's text is refused if it's cut short, or has any one character changed.
10. A message that's been hurried stays urgent until it leaves the queue, through failures, timeouts and retries.
11. A queue in which nothing is hurried lends the oldest message that's ready, and is no slower for being able to hurry.
12. In both of README.md's examples, a message that keeps failing holds up only those linked to it through shared keys, however many those are.
13. README.md's restart example exits with 0 only when every message has finished, and none is awaited. It never discards, retries or writes off by itself.

## Other rules
- A freeze ends when the caller retries or discards the message that was set aside. A discarded message counts as finished.
- A loan ends when it's answered or taken back, even if its worker is still running. It's overdue from the very moment of its deadline, but can be answered until `lend` or `reclaim` takes it back.
- Drawing an id, as `Queue.new` and `Queue.restore` do, needs a grant of `Random.bytes`. Giving one needs none, and the caller's id is trusted.
- A queue may be copied, and the copy has the same id. README.md has to warn of that.
- A timeout uses up an attempt, just as `give_back` does.
- By default, the timeout is 30 seconds and a message has 5 attempts.
- A message with no keys waits for nothing, and a key that's repeated in a message counts once.
- A position can be any Int but the largest, which has none after it to resume from.
- Only the keys of a message that's set aside are called frozen. A message that's waiting behind it still holds back later ones on its own other keys.
- A checkpoint's size, and the time to take it, never grow with the finished messages.
- A checkpoint's text has no line ending, and is refused if one is added.
- A restored queue's `next_position` starts at the checkpoint's resume position.
- `add` refuses a position that's out of order, or is the largest Int, before it looks for an awaited one.
- Every awaited message that has to wait behind another loses its attempts, even if it's under the limit. So a message that's waiting never has attempts used.
- Any awaited position can be written off at any time, even ahead of an earlier message that shares a key, and no other position can. One that has been is passed over if it's added, as is one that was a gap in the source.
- A restored queue's checkpoint keeps the attempts of the messages that are still awaited as they were saved, whatever the new limit.
- Of the messages that are ready, the urgent ones are lent first, oldest first, and then the others.
- Any message that's in the queue can be hurried, and any other position is refused. Hurrying changes nothing but the message's urgency.
- Hurrying a message doesn't hurry those that it's waiting for.
- An urgent message that's waiting or set aside holds back only the messages that it would hold back anyway.
- A checkpoint doesn't record urgency, so no message is urgent as it's added, even after a restore.
