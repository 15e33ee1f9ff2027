# keylanes
keylanes is a work queue for Stet programs. It lets many workers handle unrelated messages at once, and keeps related messages in order, through timeouts and redeliveries. It's for a consumer of a log or a stream that mustn't reorder changes to the same thing.

## How it works
Your program reads messages from a *source*, such as a log, and adds them to the queue.

- A *key* names something that a message changes, such as an account. A message may have several, and it waits until every earlier message that shares one has finished.
- A *position* is a message's place in the source, such as its offset in the log. The queue knows each message by its position.
- A *loan* hands a message to one worker until a deadline. If the worker fails, or doesn't answer in time, the message is lent again. Each loan uses one of the message's *attempts*. By default, a message has five attempts of 30 seconds each.
- A *receipt* comes with each loan. The worker passes it back to the queue to say that the work has succeeded or failed.
- A message that fails its last attempt is *set aside*, and its keys are *frozen*. Later messages on those keys wait until you retry or discard it, while unrelated ones carry on.
- The *resume position* is where to read the source from after a restart. Every message before it has finished.

## Running the first example
These commands make a new program, and add the package to it. In place of DIR, write the full path of this folder. The last line lets the package draw a random number, which each queue uses to tell its own receipts from another's.

<!-- example: setup -->
```sh
stet new app tool empty
cd app
stet add DIR local/keylanes
echo '  may use Random.bytes' >> package.stet
```

Replace the new program's src/main.stet with this.

<!-- example: first -->
```stet
import tasks
import local/keylanes { Options, Queue }

// Put your own work here. Until it can fail, `stet check` warns that the `catch` below never runs.
fn work(message: Str) { Console.print(message) }

fn main() {
  // The keys and the messages are Texts here. Either can be a type of your own.
  var queue = Queue<Text, Text>.new(start: 0, options: Options { timeout: 30s, max_attempts: 5 })
  queue.add(0, ["ann", "bo"], "ann pays bo")
  queue.add(1, ["bo"], "bo closes his account")  // This waits for the first.
  queue.add(2, ["cy"], "cy opens an account")    // This doesn't.

  loop {
    loan = queue.lend(Clock.monotonic()) else {
      // Nothing is ready. If a message is pausing, wait for it.
      deadline = queue.next_deadline() else break
      if tasks.sleep(deadline - Clock.monotonic()) is not :woke { break }  // The task was canceled.
      continue
    }

    work(loan.message) catch e {
      Log.line("attempt {loan.attempt} at message {loan.position} failed: {e}")

      // It comes back in a second. After give_back, it would come back at once.
      queue.set_deadline(loan.receipt, Clock.monotonic() + 1s)
      continue
    }

    queue.finish(loan.receipt)
  }

  Console.print("set aside: {queue.set_aside()}, resume from: {queue.resume_position()}")
}
```

Run it with `stet run`, and it prints these lines.

<!-- example: first-output -->
```text
ann pays bo
bo closes his account
cy opens an account
set aside: [], resume from: 3
```

When a message's work fails, this tries it again a second later, and does unrelated messages meanwhile. Before you build on it, read [what your program has to handle](#what-your-program-has-to-handle), which has all of the warnings.

## The queue's calls
The queue is a plain value that never waits or reads the clock. To have tasks share it, put it behind a `shared port`. [demo/main.stet](demo/main.stet) does that for three workers, with a timeout and a frozen key, and `stet run demo/main.stet` runs it from this folder.

A message is *unfinished* while it's in the queue, or while it's *awaited*, which means that a restored queue needs you to add it again.

| Call | What it does |
|-|-|
| `Queue.new(start, options)` | Makes an empty queue with a random id, for a source that will be read from `start` on. |
| `Queue.restore(checkpoint, options)` | Makes a queue with a random id that [carries on after a restart](#carrying-on-after-a-restart). |
| `Queue.with_id`, `Queue.restore_with_id` | Do the same with an id that you give as the first argument, so they don't need `may use Random.bytes` in package.stet. |
| `add(position, keys, message)` | Adds a message. Positions have to rise, and may have gaps. It returns `:queued`, or after a restore perhaps `:passed_over`. To ignore that through a `shared port`, write `_ = Work.add(…)`. |
| `lend(now)` | Takes back overdue loans, and then lends a message that's ready, if there is one: the oldest that's urgent, or else the oldest. |
| `finish(receipt)` | Answers a loan with success. |
| `give_back(receipt)` | Answers with failure. The message is ready again at once, or is set aside if that was its last attempt. |
| `set_deadline(receipt, deadline)` | Gives a worker more time, or less. To retry after a pause, set the deadline to the pause's end and don't answer. |
| `hurry(position)` | Makes a message urgent. It fails with `NotInQueue` if the position has finished, was never added or is still awaited. |
| `is_urgent(position)` | Says whether a message has been hurried. It's false where there's no message. |
| `next_deadline()` | Says when the next loan is due. A worker that got nothing from `lend` can sleep until then. |
| `reclaim(now)` | Takes back overdue loans, without lending. |
| `set_aside()`, `is_frozen(key)` | Say which messages are set aside, and whether one of them has a key. |
| `retry(position)` | Gives a message that's set aside all its attempts again. |
| `discard(position)` | Gives up on one, and returns it. It counts as finished. |
| `resume_position()` | Returns the position of the oldest unfinished message. If there's none, it's the one after the last that was added, or the end of the checkpoint that was restored if that's later. |
| `checkpoint()` | Returns what a new queue needs in order to carry on from here. It changes nothing. |
| `awaited()` | Lists the positions that a restored queue still needs you to add, oldest first. |
| `write_off(position)` | Gives up on an awaited message that the source no longer has. It counts as finished. |
| `size()`, and `has`, `status`, `message`, `keys`, `attempts` and `deadline` of a position | Describe the messages that are in the queue. |
| `is_open(receipt)` | Says whether a loan can still be answered. |
| `id()` | Returns the queue's id, which each of its receipts has as `queue_id`. |

## Hurrying a message
After `queue.hurry(position)`, that message is *urgent*. Of the messages that are ready, `lend` takes the urgent ones first, oldest first, whatever order they were hurried in. A message stays urgent until it's finished or discarded, through failures, timeouts and retries, so hurrying it again does nothing.

Hurrying changes nothing else. A message keeps its attempts. One that's on loan keeps its receipt and deadline, and one that's set aside stays there until you retry or discard it.

## Carrying on after a restart
To carry on after a restart, save a *checkpoint* as you go, restore a queue from it, and read the source again from that queue's `resume_position()`.

A checkpoint has its *end*, which is how far the source has been read, and the position and attempts of each unfinished message. It has no messages, keys, options, receipts or times. `to_text` turns it into one line of printable ASCII, and `Checkpoint.from_text` refuses that line if it's been cut short or has a character changed. To look inside one, use its `end`, `positions()`, `attempts(position)` and `resume_position()`.

<!-- example: restart -->
```stet
import io
import local/keylanes { Checkpoint, Options, Queue }

const source: List<Text> = ["ann pays bo", "bo closes his account"]
const options = Options { max_attempts: 3 }

fn open_queue() -> Queue<Text, Text> {
  saved = io.read("checkpoint") catch e {
    if e.reason is :missing { return Queue.new(0, options) }
    fail e
  }

  Queue.restore(Checkpoint.from_text(saved), options)
}

fn save(queue: Queue<Text, Text>) { io.save("checkpoint", queue.checkpoint().to_text()) }

fn work(message: Str) { Console.print(message) }

fn main() -> u8 {
  var queue = open_queue()
  for position in queue.resume_position()..source.size {
    queue.add(position, ["bo"], source[position])

    // Do what's ready before reading on, since each save lists every unfinished message.
    while queue.lend(Clock.monotonic()) is some(loan) {
      save(queue)  // If the work crashes the program, this attempt still counts.
      work(loan.message)
      queue.finish(loan.receipt)
    }
  }

  save(queue)

  // Each position has its own line, since a log would cut a long list short.
  for position in queue.set_aside() { Log.line("set aside: {position}") }
  for position in queue.awaited() { Log.line("awaited: {position}") }
  if queue.size() == 0 and queue.awaited().is_empty() { 0 } else { 1 }
}
```

This does all the work that it can, and saves. It exits with 0 only if every message has finished and none is awaited. Otherwise it names, on standard error, each position that's set aside or awaited, and exits with 1. Whether to `retry`, `discard` or `write_off` those is left to you.

As you read the source again, the restored queue treats each position in one of these ways.

- A position before the checkpoint's resume position fails with `:out_of_order`, so skip those if your source goes back further.
- A message that was unfinished is awaited until you add it. Until then it isn't in `size()`, has no status and freezes nothing. Adding a position beyond it fails with `:beyond_awaited(oldest)`.
- An awaited message comes back with its attempts. If they reach the new queue's limit, it's set aside at once, showing that limit. But if its keys put it behind an earlier unfinished message, it waits, with no attempts used.
- Any other position between the checkpoint's resume position and its end is passed over, and is never lent. You needn't offer those. If you do, they count as added, so positions still have to rise.

You can also save just `resume_position()`, pass it to `Queue.new` as `start`, and read from there. That forgets all attempts, and repeats the messages past it that had finished.

## What your program has to handle
### Failures and timeouts
- **`give_back` can use up all of a message's attempts in microseconds,** since the message is ready again at once. If you give back every loan while a database is down, a backlog of 100,000 is set aside within half a second. For a failure that may pass, pause with `set_deadline`, as the first example does.
- **The first example survives only an outage that's shorter than 4 seconds,** since its five attempts have four pauses between them. A longer one can set aside every message that's ready. To survive that, raise `max_attempts` or lengthen the pause, perhaps by `loan.attempt`.
- **Work can be repeated.** A message may be lent again after its work was done, as when the answer comes too late.
- **A timeout doesn't stop a worker.** Once a loan is taken back, answering it fails with `LoanEnded`, but its worker may still be running. So end the work by `loan.deadline`, or move the deadline.
- **A message that's set aside stays until you retry or discard it.** It holds back the resume position too, so watch `set_aside()`. The messages that wait for it hold back later ones on their other keys, so the delay can spread far beyond the frozen keys.
- **Discarding a message lets the resume position pass it.** To keep it, save its `message` first.

### Workers and memory
- **The queue doesn't wake your workers.** If one sleeps until `next_deadline()`, wake it after `add`, an answer, `set_deadline`, `retry` or `discard`.
- **In `shared_state`, each change copies the whole queue,** so it slows down as the backlog grows. Use a `shared port` instead.
- **There's no limit on the backlog,** since messages behind a frozen key could fill any limit and stop all the rest. To bound memory, pause your reader when `size()` is large.
- **Each loan copies its message,** and so does a call of `message`. Wrap a large one in `Frozen`.

### Urgent messages
- **A steady stream of urgent messages can keep the others waiting** for as long as it lasts. They hold back the resume position meanwhile.
- **An urgent message still waits for the earlier ones that share a key with it,** and those keep their turn. So to get a card's block through a backlog, hurry the card's earlier messages too, and any that they're waiting for. `status(position)` is `:waiting` while there's one left.
- **A checkpoint doesn't record urgency.** After a restore, hurry a message again once you've added it.

### More than one queue
- **A receipt is only for its own queue.** A queue that has another id refuses it with a `LoanEnded` whose `is_foreign` is true, and whose words say that it's from another queue.
- **A pattern for `LoanEnded` needs `..` unless it names both fields.** `catch LoanEnded { position, .. }` catches both an ended loan and a foreign receipt, while `==` tells the two apart.
- **Queues that have the same id can mistake each other's receipts for their own,** and finish a message whose worker never answered. So never give `with_id` or `restore_with_id` the same id twice, even for a queue that replaces another.
- **A copy of a queue has its id,** so lend from only one of the two. `List.filled(n, Queue.new())` makes copies, and a constant or a field's default gives every queue the same id too. For a queue for each partition, write `List.filled_by(n, _ => Queue.new())`.

### Restarts
- **Attempts since the last checkpoint are forgotten.** An open loan counts as a used attempt, so a message that crashes your program runs out of attempts only if you save between its loan and its work. A healthy message that was on loan at that save loses an attempt too.
- **The source must give the same messages at the same positions.** The queue knows a message only by its position, and can't tell if it has changed.
- **A message that the source has lost stays awaited** until you add it or call `write_off`. So once you've read all that the source has, check `awaited()` too.
- **Each save costs time and text for every unfinished message,** though not for those that have finished. So the restart example reads on only when nothing is ready, and with healthy messages its cost grows in step with the source. It's slower while many messages are stuck behind a frozen key, since every save lists them all.
- **The restart example is slow on a checkpoint that lists a large backlog,** as when a frozen key has thawed. It saves before each message, so the time grows with the square of that backlog, even if every message is healthy.

### A restart can take a key back to an old state
Order is kept only from the point that you saved, since the queue can't know what finished after it. A message that finished since then is lent again, even if later ones on its key had finished too. If messages 0, 1 and 2 share a key, and all finish between your last save and a crash, their work is done as 0, 1, 2, 0, 1, 2. So it isn't enough for work to be safe to repeat. If they set a balance to 10, 20 and 30, it goes back from 30 to 10.

To guard against that, store with each key's state the position of the last message that changed it. If `loan.position` isn't after that, leave that key alone, and still finish the loan.

<!-- example: guard -->
```stet
data Account { balance: Int = 0, last_position: Int? = none }

fn Account.set_balance(edit self, position: Int, balance: Int) {
  if @last_position is some(last) and position <= last { return }
  @balance = balance
  @last_position = position
}
```

In a database, make the test and both writes one transaction, so that a crash can't part them. Keep a position for each key, and test each of a message's keys by itself. One position for all keys would skip work, since unrelated messages finish in any order.

## Speed
A message with a few Int keys takes about one to three microseconds from `add` to `finish`, with a backlog of half a million. That depends on the machine, and on how the keys are shared. Saving and restoring a message can take about as long again, and hurrying it takes less. To measure your own machine, run `stet build test/scale.stet -o tmp/scale` in this folder, and then `tmp/scale`.

## What's proved
`stet prove` proves each of these rules.

- Two messages that share a key are never on loan together, and a message can't be finished or discarded while an earlier one that shares a key is unfinished. That holds whichever messages are urgent.
- A message waits exactly when an earlier, unfinished one shares a key with it. So a frozen key delays only the messages that are linked to it through shared keys.
- Of the messages that are ready, `lend` returns the oldest urgent one. If none of them is urgent, it returns the oldest.
- A message is urgent from when it's hurried until it leaves the queue, and at no other time. `hurry` accepts just the positions that are in the queue, and changes no message's status, attempts, receipt or deadline.
- The resume position is exactly as the table says. It never passes an unfinished message, even one that's awaited, and never moves back.
- A message stays in the queue until it's finished or discarded, and `keys` returns its keys just as they were added. `size` starts at 0, and goes up or down by one only as a message is queued or leaves.
- `lend` and `reclaim` take back exactly the loans that are overdue. No loan is overdue as it's made, unless `now` is `distant_future()`.
- A message is set aside exactly when its last attempt fails, or when it comes back from a checkpoint with no attempts left and doesn't have to wait. None is set aside untried.
- `set_aside()` lists just the messages that are set aside, once each and oldest first, and `is_frozen` is true of just their keys.
- A message has at most one open receipt, and an answer is accepted exactly when its receipt is open. A receipt is never open once its loan has ended, or in a queue with another id.
- A checkpoint has just the unfinished messages, with their attempts, and its end never moves back. A restored queue awaits just those, and `add` queues, passes over or refuses each position as described above.
- Through any calls and restarts, with any options, a message that had finished by the checkpoint is never lent again. One that hadn't stays unfinished until a call finishes it, discards it or writes it off. No message is queued past an awaited one, so a restart lets none overtake it. But one that finished after the checkpoint counts as unfinished again, so its work can be redone after that of later ones on its key.
- If you take a text that `Checkpoint.from_text` accepts, and cut it short or change any one byte, it's refused.
- A call that's refused changes nothing, and its failure has the right cause or position. A `LoanEnded` is foreign exactly when the receipt has another id.
- Each call that edits the queue comes to an end. None of the package's lookups fails, and none of its calls of `panic` is reached.

### Where the proofs stop
- They're for Text keys and messages, and rely on the claims of Stet's own collections.
- The rules on restarts are proved for restoring a `Checkpoint` just as it was taken. A real restart also needs its text to read back as the same checkpoint, and that's only tested.
- They assume that calls are made one at a time. They don't say that your workers will ever ask for a message that's ready, or will stop when a loan ends.
- They say nothing of two queues that have the same id, such as a queue and its copy.
- They don't rule out a panic when memory runs out, or after 2^63 loans.
- Today's calls of `panic` are ruled out one by one, and no claim would catch a new one.

## What's only tested
The tests check these things, but nothing proves them.

- That the rules hold for other types of key and message. One test compares the queue with a plain model, and slow/release.sh releases a program that has types of its own.
- That `Queue.new` and `Queue.restore` give each queue a different id. It's random, so two match by chance about once in 2^63.
- That a checkpoint's text is printable, reads back as the same checkpoint, and is the same after a message is hurried.
- That no message is skipped or reordered when a consumer crashes and goes back to the text or the position that it saved, while its old workers still answer. That order is counted from what was saved, so whatever finished since is done again, from the oldest on.
- That tasks can share a queue, which is tried in a simulation of workers that race. test/sharing.sh checks that a `shared port` can have every method.
- That the examples above work as described. test/readme.sh takes them from this file and runs them, and slow/release.sh runs the commands that set up the first one.
- That the default options are as given above, and that each failure has the right words.
- That a message doesn't cost much more as the backlog grows, however many are urgent, and that a checkpoint doesn't as more messages finish.

That a timeout is positive, and that a message has at least one attempt, are checked at run time.

## Working on the package
| Where | What's there |
|-|-|
| keylanes.stet | This is the module that users import. It has the small public types, and says which file in queue/ has each call. |
| queue/ | These are the parts of that module, by subject. Each call has its own claims, and queue/state.stet has those that every call keeps, rule by rule. |
| src/ | These are the private structures that the queue is built from, with the claims that its proofs rest on, and their tests. |
| proved.stet | This proves the rules that follow for every queue, over any run of calls and restarts. |
| keylanes.tests and tests/ | These are the tests that are written in Stet, which `stet test` runs in a sandbox. tests/helpers.tests has the helpers that they share. |
| test/ | These are scripts that build or time real programs. Stet looks for scripts in a folder of just this name, and `stet test --scripts` runs them. |
| slow/ | This has slow/release.sh, which takes over a minute. `stet test` doesn't run it. |
| NOTES.md | This lists the rules that must always hold, and the smaller ones that this page leaves out. |

After a change, run `stet prove --thorough`, `stet test --thorough --scripts` and `slow/release.sh` from this folder. The scripts find each example on this page by the `<!-- example: NAME -->` line above it, so move that line with its example.
