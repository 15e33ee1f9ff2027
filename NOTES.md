# Notes

## Open questions about the spec
- **What ends a freeze?** The spec doesn't say. Here the caller either retries the message that was set aside, or discards it. A discarded message counts as finished.
- **Does a message that's set aside hold back the resume position?** Here it does, since it's unfinished and a restart would otherwise lose it.
- **Is a message still "on loan" after its timeout, if its worker is still running?** Here it isn't, once the queue has taken it back. The queue refuses that worker's answer, but can't stop its work.
- **May the package need a grant?** Two queues with the same history can only tell their receipts apart by something from outside. Here `Queue.new` draws a random id, so that the default is safe, and its callers have to grant `Random.bytes`. `Queue.with_id` needs no grant, and trusts its caller's id.
- **May a queue be copied?** Here it may, and the copy has the same id. So the queues of `List.filled(n, Queue.new())` can accept each other's receipts, and an answer that goes to the wrong one finishes a message whose worker never answered. If Queue were a `unique type`, that line wouldn't compile, but a caller could no longer take a snapshot of a queue, or keep one in `shared_state`.

## Rules that must always hold
1. Two messages that share a key are never on loan together.
2. Messages that share a key finish in the order that they arrived.
3. A message waits only for earlier, unfinished messages that share a key with it. So a frozen key delays only the messages that are linked to it through shared keys.
4. The resume position never passes an unfinished message.
5. No message is lost. One that isn't answered comes back after the timeout, and one that keeps failing is set aside, with its keys frozen.
6. An answer to a loan that has ended changes nothing.
7. Nor does an answer with the receipt of a queue that has another id.

## Other rules
- A loan is overdue from the very moment of its deadline, but can be answered until `lend` or `reclaim` takes it back.
- A timeout uses up an attempt, just as `give_back` does.
- By default, the timeout is 30 seconds and a message has 5 attempts.
- A message with no keys waits for nothing, and a key that's repeated in a message counts once.
- A position can be any Int but the largest, which has none after it to resume from.
- Only the keys of a message that's set aside are called frozen. A message that's waiting behind it still holds back later ones on its own other keys.
- Attempts and freezes aren't saved. After a restart, a message that was set aside is read and tried again.
