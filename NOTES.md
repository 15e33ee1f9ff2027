# Notes

## Rules that must always hold
1. Two messages that share a key are never on loan together, and they finish in the order that they arrived, through any number of restarts, and whichever are urgent. Only a write-off can come out of turn. A restart keeps that order only from what was saved: messages that finished since are done again, as in 0, 1, 2, 0, 1, 2.
2. A message waits only for earlier, unfinished messages that share a key with it, whichever are urgent. So a frozen key delays only the messages that are linked to it through shared keys, however many those are. That holds in README.md's first example and its restart example too.
3. The resume position never passes a message that's unfinished, through any number of restarts. That includes one that's set aside or awaited.
4. No message is lost. One that isn't answered comes back after the timeout, and one that keeps failing is set aside, with its keys frozen. After a restore, none that was unfinished is skipped unless the caller discards it or writes it off.
5. After a restore, no message that had finished by the checkpoint is lent again.
6. An answer changes nothing if its loan has ended, or if its receipt is from a queue that has another id.
7. A checkpoint's text is refused if it's cut short, or has any one character changed.
8. A message that's been hurried stays urgent until it leaves the queue, through failures, timeouts and retries.
9. README.md's restart example exits with 0 only when every message has finished, and none is awaited. It never discards, retries or writes off by itself.

## Other rules
- A loan is overdue from the very moment of its deadline, but can be answered until `lend` or `reclaim` takes it back.
- A message with no keys waits for nothing, and a key that's repeated in a message counts once.
- A message that's waiting never has attempts used.
- A position can be any Int but the largest, which has none after it to resume from.
- `add` refuses a position that's out of order, or is the largest Int, before it looks for an awaited one.
- A checkpoint's text has no line ending, and is refused if one is added.
- A restored queue's `next_position` starts at the checkpoint's resume position.
- Any awaited position can be written off at any time, even ahead of an earlier message that shares a key, and no other position can. One that has been is passed over if it's added.
- A restored queue's checkpoint keeps the attempts of the messages that are still awaited as they were saved, whatever the new limit.
