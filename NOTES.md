# Notes

## Open questions about the spec
- **Does every awaited message that has to wait lose its attempts, or only one that has reached the limit?** The ticket's case shows only the second kind. Here every one does, so a message that's waiting never has attempts used.
- **May a message be written off ahead of an earlier one that shares a key?** A write-off counts as finishing, but a checkpoint has no keys, and the ticket's third case does just that. So here it may, and rule 2 leaves write-offs out.

## Rules that must always hold
1. Two messages that share a key are never on loan together.
2. Messages that share a key finish in the order that they arrived, through any number of restarts. Only a write-off can come out of turn.
3. A message waits only for earlier, unfinished messages that share a key with it. So a frozen key delays only the messages that are linked to it through shared keys.
4. The resume position never passes a message that's unfinished or awaited, through any number of restarts. One that's set aside is unfinished, so it holds the position back.
5. No message is lost. One that isn't answered comes back after the timeout, and one that keeps failing is set aside, with its keys frozen.
6. An answer to a loan that has ended changes nothing.
7. Nor does an answer with the receipt of a queue that has another id.
8. After a restore, no message that had finished by the checkpoint is lent again, and none that was unfinished is skipped unless the caller discards it or writes it off.
9. A checkpoint's text is refused if it's cut short, or has any one character changed.

## Other rules
- A freeze ends when the caller retries or discards the message that was set aside. A discarded message counts as finished.
- A loan ends when it's answered or taken back, even if its worker is still running. It's overdue from the very moment of its deadline, but can be answered until `lend` or `reclaim` takes it back.
- Drawing an id, as `Queue.new` and `Queue.restore` do, needs a grant of `Random.bytes`. Giving one needs none, and the caller's id is trusted.
- A queue may be copied, and the copy has the same id. README.md has to warn of that.
- A timeout uses up an attempt, just as `give_back` does.
- By default, the timeout is 30 seconds and a message has 5 attempts.
- A message with no keys waits for nothing, and a key that's repeated in a message counts once.
- A position can be any Int but the largest, which has none after it to resume from.
- Only the keys of a message that's set aside are called frozen. A message that's waiting behind it still holds back later ones on its own other keys.

### Checkpoints
- Taking one is always allowed, and changes nothing. It has its end, and each unfinished message's position and attempts used, counting an open loan. Its size and cost never grow with the finished messages.
- Its text is one line of printable ASCII, with no line ending. Only that exact text is read back.
- A restored queue has a new id and the caller's options, and starts at the checkpoint's resume position.
- Each unfinished message is awaited until it's added again or written off. Until then it isn't in the size, has no status or attempts to show, and freezes nothing.
- The resume position is that of the oldest message that's unfinished or awaited, or else the later of the checkpoint's end and the position after the last one added.
- `add` refuses a position that's out of order, then the largest Int, and then one that's beyond an awaited position, naming the oldest.
- An awaited message is queued with its attempts. If they reach the new limit, it's set aside at once, and shows the limit. If it's behind an earlier unfinished message, it waits with no attempts used.
- Any other position before the checkpoint's end is passed over, and counts as added. That includes one that was written off, or was a gap.
- Any awaited position can be written off, and no other. It then counts as finished.
- A restored queue's checkpoint keeps the messages that are still awaited, with their attempts as they were saved, and its end never moves back.
