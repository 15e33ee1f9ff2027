// A work queue that lends unrelated messages in parallel, and keeps those that share a key in
// order.
//
// Add each message with its position in the source, lend messages to workers, and answer each loan
// with its receipt. Once it's made, the queue does no input or output and never waits, so the
// caller passes it the time.

pub module

// A panic in a queue that tasks share would end the whole program.
must only panic explicitly

import clock { random_id }
import ./src/checkpoints
import ./src/loans { Loans }
import ./src/order { Order }
import ./src/positions { Positions }
import ./src/ready { Ready }
import ./src/tally { Tally }

pub type BadCheckpoint = checkpoints.BadCheckpoint
pub type Checkpoint = checkpoints.Checkpoint
pub type Receipt = loans.Receipt

pub type Timeout = Duration where it > 0s
pub type AttemptLimit = Int where it >= 1

pub data Options {
  timeout: Timeout = 30s,          // How long a worker has to answer a loan.
  max_attempts: AttemptLimit = 5,  // How many loans of a message may fail before it's set aside.
}

// Where a message in the queue stands. It's waiting while an earlier one shares a key with it.
pub type Status = waiting | ready | on_loan | set_aside

pub data Loan<T: Owned> {
  receipt: Receipt,
  position: Int,
  message: T,
  attempt: Int,  // This is 1 the first time that the message is lent.
  deadline: MonotonicTime,
}

// A message is passed over if it had finished by the checkpoint that the queue was restored from.
pub type Added = queued | passed_over

// `beyond_awaited` has the oldest awaited position.
pub type BadPosition = out_of_order | too_large | beyond_awaited(Int)

BadPosition is Shown {
  fn text(self) -> Text {
    match self {
      :out_of_order => "the position is before the queue's start, or isn't after the last one added"
      :too_large => "the position is the largest Int, so there's none after it to resume from"
      :beyond_awaited(oldest) => "the message at {oldest} has to be added or written off first"
    }
  }
}

// The receipt isn't for any of this queue's open loans. It's foreign if it has another queue's id,
// and then its loan may still be open there.
pub data LoanEnded { position: Int, is_foreign: Bool = false }

LoanEnded is Shown {
  fn text(self) -> Text {
    if @is_foreign {
      "this receipt for the message at {@position} is from another queue"
    } else {
      "this loan of the message at {@position} has already ended"
    }
  }
}

pub data NotSetAside { position: Int }

NotSetAside is Shown {
  fn text(self) -> Text { "there's no message set aside at {@position}" }
}

pub data NotAwaited { position: Int }

NotAwaited is Shown {
  fn text(self) -> Text { "there's no message awaited at {@position}" }
}

pub data NotInQueue { position: Int }

NotInQueue is Shown {
  fn text(self) -> Text { "there's no message in the queue at {@position}" }
}

type Entry<T: Owned> { message: T, attempts: Int }

// K is the type of the keys, and T of the messages.
pub type Queue<K: Key + Copy + Owned, T: Copy + Owned> {
  pub readonly options: Options,
  pub readonly next_position: Int,  // The least position that `add` accepts.
  entries: Map<Int, Entry<T>>,
  order: Order<K>,
  positions: Positions,  // The positions of `entries`, in order.
  ready: Ready,
  loans: Loans,
  aside: Positions,
  restored_end: Int,  // The end of the checkpoint that it was restored from, or else its start.
  awaiting: Tally,    // That checkpoint's unfinished messages, until they're added again.
}
  // The fields agree. proved.stet shows that the queue's rules follow from this.
  claim every p: Int { @order.has(p) == @has(p) and @positions.has(p) == @has(p) }
  claim every p: Int {
    if @has(p) { p < @next_position }
  }
  claim every p: Int {
    @order.is_clear(p) == (@ready.has(p) or @loans.has(p) or @aside.has(p))
  }
  claim every p: Int { not (@ready.has(p) and @loans.has(p)) }
  claim every p: Int { not (@aside.has(p) and (@ready.has(p) or @loans.has(p))) }
  claim every p: Int {
    if @is_urgent(p) { @has(p) }
  }
  claim @awaiting.fits_before(@restored_end)
  claim every p: Int {
    if @is_awaited(p) { p >= @next_position }
  }
  // A message is set aside once it has used up its attempts, and no sooner.
  claim every p, entry in @entries {
    0 <= entry.attempts <= @options.max_attempts
      and (@loans.has(p) or @aside.has(p) == (entry.attempts == @options.max_attempts))
  }
  // No call moves the resume position back, changes the id or the options, or revives a receipt.
  claim every pub method { @resume_position() >= (old self).resume_position() }
  claim every pub method { @id() == (old self).id() and @options == old @options }
  claim every pub method {
    every receipt: Receipt {
      if (old self).has_issued(receipt) {
        @has_issued(receipt) and ((old self).is_open(receipt) or not @is_open(receipt))
      }
    }
  }
  // A receipt is good for as long as its attempt lasts.
  claim every pub method {
    every receipt: Receipt {
      if (old self).is_open(receipt) and @status(receipt.position) == :on_loan {
        @is_open(receipt) or @attempts(receipt.position) != (old self).attempts(receipt.position)
      }
    }
  }
  // Nothing skips a part of the source that hasn't been added.
  claim every pub method except [add] { @next_position == old @next_position }
  claim every pub method { @restored_end == old @restored_end }
  claim every pub method except [add, finish, discard] { @size() == (old self).size() }
  // Only these two calls let a message go, or the resume position move past one.
  claim every pub method except [finish, discard] {
    every p: Int {
      if (old self).has(p) { @has_same_message(old self, p) and @resume_position() <= p }
    }
  }
  // Only these two calls end the wait for a message, and nothing changes its saved attempts.
  claim every pub method except [add, write_off] { identical(@awaiting, old @awaiting) }
  // A message that has finished, in this queue or before its checkpoint, never comes back.
  claim every pub method {
    every p: Int {
      if (old self).has_finished(p) { @has_finished(p) }
    }
  }
  // Nothing else counts a message that's unfinished as finished.
  claim every pub method except [finish, discard, write_off] {
    every p: Int {
      if (old self).is_unfinished(p) { @is_unfinished(p) }
    }
  }
  // A message stays urgent for as long as it's in the queue, and only `hurry` makes one urgent.
  claim every pub method except [hurry] {
    every p: Int { @is_urgent(p) == ((old self).is_urgent(p) and @has(p)) }
  }
  // Whichever call lets it go, it was on loan or set aside, and overtakes nothing on its keys.
  claim every pub method {
    every p: Int {
      if (old self).has(p) and not @has(p) {
        (old self).status(p) is some(:on_loan | :set_aside) and not (old self).is_behind_another(p)
      }
    }
  }

// Returns an empty queue, for a source that will be read from `start` on. It gets a random id, so
// that it refuses the receipts of other queues.
pub fn Queue.new(start: Int = 0, options: Options = Options {}) -> Queue<K, T> uses Random.bytes {
  claim result.next_position == start and result.options == options and result.size() == 0
  claim every p: Int { not result.is_unfinished(p) }
  claim result.end() == start

  Queue.with_id(random_id(Int.max_value()), start, options)
}

// Does the same without random numbers. Two queues that have the same id can mistake each other's
// receipts for their own, so give each a new one, even if it replaces another.
pub fn Queue.with_id(id: Int, start: Int = 0, options: Options = Options {}) -> Queue<K, T> {
  claim result.id() == id
  claim result.next_position == start and result.options == options and result.size() == 0
  claim every p: Int { not result.is_unfinished(p) }
  claim result.end() == start

  Queue {
    options,
    next_position: start,
    entries: Map(),
    order: Order.new(),
    positions: Positions.new(),
    ready: Ready.new(),
    loans: Loans.new(id),
    aside: Positions.new(),
    restored_end: start,
    awaiting: Tally.new(),
  }
}

// Returns a queue that carries on from a checkpoint, with a random id. Read the source again from
// its resume position. Each message that was unfinished is awaited until you add it. That includes
// any that finished after the checkpoint, so a key's older changes can be redone after its newer.
pub fn Queue.restore(checkpoint: Checkpoint, options: Options = Options {}) -> Queue<K, T>
    uses Random.bytes {
  claim result.is_restored_from(checkpoint) and result.options == options

  Queue.restore_with_id(random_id(Int.max_value()), checkpoint, options)
}

// Does the same without random numbers. As for `with_id`, the id has to be a new one.
pub fn Queue.restore_with_id(
  id: Int,
  checkpoint: Checkpoint,
  options: Options = Options {},
) -> Queue<K, T> {
  claim result.id() == id
  claim result.is_restored_from(checkpoint) and result.options == options

  var queue = Queue<K, T>.with_id(id, checkpoint.resume_position(), options)
  queue.restored_end = checkpoint.end
  queue.awaiting = checkpoints.unfinished_in(checkpoint)
  queue
}

// Adds the message that's at a position in the source. Positions have to rise, and may have gaps.
// After a restore, they can't skip one that's awaited, and any other message before the
// checkpoint's end is passed over.
pub fn Queue.add(edit self, position: Int, take keys: List<K>, take message: T) -> ignorable Added
    fails BadPosition {
  claim succeeds
    == (old @next_position <= position < Int.max_value() and not (old self).awaits_before(position))
  claim (fails :out_of_order) == (position < old @next_position)
  claim (fails :too_large) == (position == Int.max_value())
  claim if fails :beyond_awaited(oldest) { @is_awaited(oldest) and not @awaits_before(oldest) }
  claim if fails { identical(self, old self) }
  claim if succeeds {
    @next_position == position + 1
      and (result == :passed_over) == (old self).has_finished(position)
      and not @is_awaited(position)
  }

  claim if succeeds and result == :passed_over {
    not @has(position) and @size() == (old self).size()
  }

  claim if succeeds and result == :queued {
    identical(@message(position), some(old message))
      and (@keys(position) is some(kept) and identical(kept, old keys))
      and (every key: K { @has_key(position, key) == (old keys).has(key) })
      and @size() == (old self).size() + 1
  }

  spec saved = old @awaiting.attempts(position) else 0

  claim if succeeds and result == :queued {
    if @is_behind_another(position) {
      @status(position) == :waiting and @attempts(position) == 0
    } else if saved >= @options.max_attempts {
      @status(position) == :set_aside and @attempts(position) == @options.max_attempts
    } else {
      @status(position) == :ready and @attempts(position) == saved
    }
  }

  claim @awaits_the_same_except(old self, position)
  claim every p: Int {
    p == position or (@has_same_message(old self, p) and @has_same_standing(old self, p))
  }

  if position < @next_position { fail :out_of_order }
  next_position = position.checked_add(1) else fail :too_large
  if @awaiting.oldest() is some(oldest) and oldest < position { fail :beyond_awaited(oldest) }
  @next_position = next_position

  var saved_attempts = 0
  if position < @restored_end {
    saved_attempts = @awaiting.remove(position) else return :passed_over
  }

  is_clear = @order.add(position, keys)
  attempts = if is_clear { min(saved_attempts, @options.max_attempts) } else { 0 }
  @entries.put(position, Entry { message, attempts })
  @positions.add(position)
  if attempts == @options.max_attempts {
    @aside.add(position)
  } else if is_clear {
    @ready.add(position)
  }

  :queued
}

// Takes back the loans that are overdue, and then lends a message that's ready, if there is one.
// That's the oldest urgent one, or else the oldest. The loan has a copy of the message.
pub fn Queue.lend(edit self, now: MonotonicTime) -> Loan<T>? {
  claim every p: Int {
    if (old self).status_at(p, now) == :ready {
      result is some(loan) and (loan.position == p or @goes_before(loan.position, p))
    }
  }

  claim if result is some(loan) {
    (old self).status_at(loan.position, now) == :ready
      and @is_open(loan.receipt)
      and not (old self).has_issued(loan.receipt)
      and loan.receipt.position == loan.position
      and loan.receipt.queue_id == @id()
      and identical(some(loan.message), @message(loan.position))
      and loan.deadline == now + @options.timeout
      and @deadline(loan.position) == loan.deadline
      and @attempts(loan.position) == loan.attempt
      and (old self).attempts(loan.position) is some(before)
      and loan.attempt == before + 1
  }

  // Whatever the options, a loan isn't overdue as it's made, unless time has run out altogether.
  claim if result is some(loan) and now < MonotonicTime.distant_future() { now < loan.deadline }

  claim @has_same_messages(old self)
  claim every p: Int { result?.position == p or @has_aged(old self, p, now) }

  @reclaim(now)
  position = try @ready.pop()
  deadline = now + @options.timeout
  receipt = @loans.open(position, now, deadline)
  prove @entries.has(position)  // This rules out the panic.
  edit entry = @entry(position)
  entry.attempts += 1
  Loan { receipt, position, message: entry.message, attempt: entry.attempts, deadline }
}

// Answers a loan with success. The message is forgotten, and those behind it can go on.
pub fn Queue.finish(edit self, receipt: Receipt) fails LoanEnded {
  claim succeeds == (old self).is_open(receipt)
  claim if fails LoanEnded { position, .. } { position == receipt.position }
  claim if fails LoanEnded { is_foreign, .. } { is_foreign == (receipt.queue_id != @id()) }
  claim if fails { identical(self, old self) } else { not @has(receipt.position) }
  claim if succeeds { @size() == (old self).size() - 1 }

  // Messages that share a key finish in the order that they arrived.
  claim if succeeds { not (old self).is_behind_another(receipt.position) }
  claim every p: Int { p == receipt.position or @is_same_or_cleared(old self, p) }

  if not @is_open(receipt) { fail @receipt_refusal(receipt) }
  _ = @remove(receipt.position)
}

// Answers a loan with failure. The message is ready again, or is set aside if that was its last
// attempt. Either way it keeps its place on all its keys. There's no pause, so in an outage this
// uses up every attempt at once. To try again later, call `set_deadline` and don't answer.
pub fn Queue.give_back(edit self, receipt: Receipt) fails LoanEnded {
  claim succeeds == (old self).is_open(receipt)
  claim if fails LoanEnded { position, .. } { position == receipt.position }
  claim if fails LoanEnded { is_foreign, .. } { is_foreign == (receipt.queue_id != @id()) }
  claim if fails {
    identical(self, old self)
  } else {
    @status(receipt.position) == (old self).status_after_failure(receipt.position)
  }

  claim @attempts(receipt.position) == (old self).attempts(receipt.position)
  claim @has_same_messages(old self)
  claim every p: Int { p == receipt.position or @has_same_standing(old self, p) }

  if not @is_open(receipt) { fail @receipt_refusal(receipt) }
  @take_back(receipt.position)
}

// Moves a loan's deadline, either way. A worker that needs more time calls this before it's due.
pub fn Queue.set_deadline(edit self, receipt: Receipt, deadline: MonotonicTime) fails LoanEnded {
  claim succeeds == (old self).is_open(receipt)
  claim if fails LoanEnded { position, .. } { position == receipt.position }
  claim if fails LoanEnded { is_foreign, .. } { is_foreign == (receipt.queue_id != @id()) }
  claim if fails { identical(self, old self) } else { @deadline(receipt.position) == deadline }
  claim @is_open(receipt) == succeeds
  claim @has_same_messages(old self)
  claim @attempts(receipt.position) == (old self).attempts(receipt.position)
  claim every p: Int { p == receipt.position or @has_same_standing(old self, p) }

  if not @is_open(receipt) { fail @receipt_refusal(receipt) }
  @loans.set_deadline(receipt.position, deadline)
}

// Takes back each loan whose deadline has come, as if it had been given back. `lend` does this too.
pub fn Queue.reclaim(edit self, now: MonotonicTime) {
  claim terminates
  claim every p: Int { @has_aged(old self, p, now) }
  claim @has_same_messages(old self)

  while @loans.earliest() is some((deadline, position)) and deadline <= now {
    invariant every p: Int { @status_at(p, now) == (old self).status_at(p, now) }
    invariant every p: Int { not @loans.has(p) or @deadline(p) == (old self).deadline(p) }
    invariant every r: Receipt {
      @has_issued(r) == (old self).has_issued(r)
        and @is_open(r) == ((old self).is_open(r) and @loans.has(r.position))
    }

    invariant every p: Int { @is_urgent(p) == (old self).is_urgent(p) }

    // Messages only move from the loans to one of the other two sets.
    invariant identical(self, Queue { ..old self, ready: @ready, loans: @loans, aside: @aside })
    decreases @loans.count()

    @take_back(position)
  }
}

// Makes a message urgent until it leaves the queue, so that whenever it's ready, it's lent ahead of
// those that aren't urgent. It still waits for any earlier message that shares a key with it, and
// doesn't make that one urgent.
pub fn Queue.hurry(edit self, position: Int) fails NotInQueue {
  claim succeeds == (old self).has(position)
  claim if fails NotInQueue { position: named } { named == position }
  claim if fails { identical(self, old self) }
  claim every p: Int {
    @is_urgent(p) == ((old self).is_urgent(p) or (succeeds and p == position))
  }

  // Nothing else changes, so each loan keeps its receipt, and a checkpoint is as it was.
  claim every p: Int { @has_same_standing(old self, p) }
  claim identical(self, Queue { ..old self, ready: @ready })

  if not @has(position) { fail NotInQueue { position } }
  @ready.hurry(position)
}

// Makes a message that was set aside ready again, with all its attempts.
pub fn Queue.retry(edit self, position: Int) fails NotSetAside {
  claim succeeds == ((old self).status(position) == :set_aside)
  claim if fails NotSetAside { position: named } { named == position }
  claim if fails {
    identical(self, old self)
  } else {
    @status(position) == :ready and @attempts(position) == 0
  }

  claim @has_same_messages(old self)
  claim every p: Int { p == position or @has_same_standing(old self, p) }

  if not @aside.has(position) { fail NotSetAside { position } }
  @aside.remove(position)
  prove @entries.has(position)  // This rules out the panic.
  @entry(position).attempts = 0
  @ready.add(position)
}

// Gives up on a message that was set aside, and returns it. It counts as finished, so the messages
// behind it go on and the resume position can pass it. To keep it, save it before you call this.
pub fn Queue.discard(edit self, position: Int) -> ignorable T fails NotSetAside {
  claim succeeds == ((old self).status(position) == :set_aside)
  claim if fails NotSetAside { position: named } { named == position }
  claim if fails { identical(self, old self) } else { not @has(position) }
  claim if succeeds { @size() == (old self).size() - 1 }
  claim if succeeds { identical(some(result), (old self).message(position)) }
  claim if succeeds { not (old self).is_behind_another(position) }
  claim every p: Int { p == position or @is_same_or_cleared(old self, p) }

  if not @aside.has(position) { fail NotSetAside { position } }
  @remove(position)
}

// Gives up on an awaited message that the source no longer has. It counts as finished.
pub fn Queue.write_off(edit self, position: Int) fails NotAwaited {
  claim succeeds == (old self).is_awaited(position)
  claim if fails NotAwaited { position: named } { named == position }
  claim if fails { identical(self, old self) } else { @has_finished(position) }
  claim @awaits_the_same_except(old self, position)
  claim identical(self, Queue { ..old self, awaiting: @awaiting })

  if not @awaiting.has(position) { fail NotAwaited { position } }
  _ = @awaiting.remove(position)
}

// A user's release checks generic code's guards without its claims, and would reject a plain index.
// So this panics explicitly, and each caller proves that it won't.
fn Queue.entry(self, position: Int) -> edit Entry<T> {
  @entries.get(position) else panic("a message in the queue has an entry")
}

// Says why a receipt that isn't open is refused.
fn Queue.receipt_refusal(self, receipt: Receipt) -> LoanEnded {
  LoanEnded { position: receipt.position, is_foreign: receipt.queue_id != @id() }
}

// Ends a loan that has failed.
fn Queue.take_back(edit self, position: Int) {
  proved require @loans.has(position)

  @loans.close(position)
  prove @entries.has(position)  // This rules out the panic.
  is_used_up = @entry(position).attempts >= @options.max_attempts
  if is_used_up { @aside.add(position) } else { @ready.add(position) }
}

// Forgets a message, and makes ready the ones that were waiting only for it.
fn Queue.remove(edit self, position: Int) -> T {
  proved require @loans.has(position) or @aside.has(position)

  @loans.close(position)
  @aside.remove(position)
  @positions.remove(position)
  @ready.forget(position)
  @ready.add_all(@order.remove(position))
  prove @entries.has(position)  // This rules out the panic.
  entry = @entries.swap_remove(position) else panic("a message that was lent has an entry")
  entry.message
}

// Returns the positions of the messages that are set aside, oldest first.
pub fn Queue.set_aside(self) -> List<Int> {
  claim every p: Int { result.has(p) == (@status(p) == :set_aside) }
  claim every i in 1..result.size { result[i - 1] < result[i] }

  @aside.list()
}

// Returns the positions of the messages that are awaited, oldest first.
pub fn Queue.awaited(self) -> List<Int> {
  claim every p: Int { result.has(p) == @is_awaited(p) }
  claim every i in 1..result.size { result[i - 1] < result[i] }

  @awaiting.positions()
}

// Returns whether a message that's set aside has this key.
pub fn Queue.is_frozen(self, key: K) -> Bool {
  claim result == any p: Int { @status(p) == :set_aside and @has_key(p, key) }

  @order.oldest_with(key) is some(position) and @aside.has(position)
}

// Returns the earliest deadline of any loan, which is when an idle caller should next call `lend`.
pub fn Queue.next_deadline(self) -> MonotonicTime? {
  claim if result is not none {
    any p: Int { @deadline(p) == result }
  }

  claim every p: Int {
    if @deadline(p) is some(deadline) { result is some(next) and next <= deadline }
  }

  (deadline, _) = try @loans.earliest()
  deadline
}

// Returns the position from which to read the source after a restart. Every message that was added
// before it has finished.
pub fn Queue.resume_position(self) -> Int {
  // It never passes a message that's unfinished, or one that has never been read.
  claim (result <= @next_position or result <= @restored_end) and every p: Int {
    if @is_unfinished(p) { result <= p }
  }

  // It's as far on as that allows.
  claim @is_unfinished(result) or (result >= @next_position and result >= @restored_end)

  @positions.oldest() else @awaiting.oldest() else @end()
}

// Returns how far the source has been read, by this queue or by those before it.
fn Queue.end(self) -> Int { max(@restored_end, @next_position) }

// Returns what a new queue would need in order to carry on from here. An open loan counts as a used
// attempt, and a message that's still awaited keeps its attempts as they were saved.
pub fn Queue.checkpoint(self) -> Checkpoint {
  claim result.end == max(@restored_end, @next_position)
  claim result.resume_position() == @resume_position()
  claim every p: Int {
    result.attempts(p) == if @has(p) { @attempts(p) } else { @awaiting.attempts(p) }
  }

  var unfinished = copy @awaiting
  for position, entry in @entries {
    invariant every p: Int {
      unfinished.attempts(p)
        == if @has(p) and not _rest.has(p) { @attempts(p) } else { @awaiting.attempts(p) }
    }

    unfinished.put(position, entry.attempts)
  }

  checkpoints.make(@end(), unfinished)
}

// Returns the id that this queue's receipts have as their `queue_id`.
pub fn Queue.id(self) -> Int { @loans.queue_id }

// Returns the number of messages in the queue. One that's awaited isn't in it yet.
pub fn Queue.size(self) -> Size {
  claim (result == 0) == every p: Int { not @has(p) }

  @entries.size
}

// Returns whether the queue has a message at a position. That's false of one that's awaited.
pub fn Queue.has(self, position: Int) -> Bool { @entries.has(position) }

// Returns whether the queue has a message at a position, and it's been hurried.
pub fn Queue.is_urgent(self, position: Int) -> Bool { @ready.is_urgent(position) }

// Returns a copy of a message, since a borrow couldn't be returned through a shared port.
pub fn Queue.message(self, position: Int) -> T? { @entries.get(position)?.message }

// Returns a copy of a message's keys, as they were added.
pub fn Queue.keys(self, position: Int) -> List<K>? {
  claim (result is not none) == @has(position)
  claim every key: K {
    @has_key(position, key) == (result is some(keys) and keys.has(key))
  }

  @order.keys(position)
}

// Returns how many of its attempts a message has used, counting an open loan and any that it kept
// from a checkpoint. `retry` starts the count again.
pub fn Queue.attempts(self, position: Int) -> Int? { @entries.get(position)?.attempts }

// Returns where a message stands, if it's in the queue.
pub fn Queue.status(self, position: Int) -> Status? {
  if not @has(position) { return none }
  if @loans.has(position) { return :on_loan }
  if @aside.has(position) { return :set_aside }
  if @ready.has(position) { :ready } else { :waiting }
}

// Returns when a message is due back, if it's on loan.
pub fn Queue.deadline(self, position: Int) -> MonotonicTime? { @loans.deadline(position) }

// Returns whether a loan can still be answered. An overdue one can, until it's taken back.
pub fn Queue.is_open(self, receipt: Receipt) -> Bool { @loans.is_open(receipt) }

// The claims are written in these terms. A message that has finished has no keys and no status.

pub spec fn Queue.is_awaited(self, position: Int) -> Bool { @awaiting.has(position) }

pub spec fn Queue.awaits_before(self, position: Int) -> Bool {
  any earlier: Int { earlier < position and @is_awaited(earlier) }
}

// A message is unfinished while it's in the queue, or is awaited.
pub spec fn Queue.is_unfinished(self, position: Int) -> Bool {
  @has(position) or @is_awaited(position)
}

// This is the earlier name of `is_unfinished`. It stays because users' own claims may have it.
pub spec fn Queue.is_outstanding(self, position: Int) -> Bool { @is_unfinished(position) }

// The source has been read past this position, and there's nothing left to do there.
pub spec fn Queue.has_finished(self, position: Int) -> Bool {
  (position < @next_position or position < @restored_end) and not @is_unfinished(position)
}

pub spec fn Queue.awaits_the_same_except(self, other: Queue<K, T>, position: Int) -> Bool {
  every p: Int {
    p == position or @awaiting.attempts(p) == other.awaiting.attempts(p)
  }
}

pub spec fn Queue.is_restored_from(self, checkpoint: Checkpoint) -> Bool {
  @next_position == checkpoint.resume_position()
    and @restored_end == checkpoint.end
    and @size() == 0
    and every p: Int {
      not @has(p) and @awaiting.attempts(p) == checkpoint.attempts(p)
    }
}

// A message's status once the loans that are overdue have been taken back.
pub spec fn Queue.status_at(self, position: Int, now: MonotonicTime) -> Status? {
  if @deadline(position) is some(deadline) and deadline <= now {
    @status_after_failure(position)
  } else {
    @status(position)
  }
}

pub spec fn Queue.status_after_failure(self, position: Int) -> Status {
  if @attempts(position) == @options.max_attempts { :set_aside } else { :ready }
}

pub spec fn Queue.has_key(self, position: Int, key: K) -> Bool { @order.has_key(position, key) }

pub spec fn Queue.share_a_key(self, a: Int, b: Int) -> Bool {
  any key: K { @has_key(a, key) and @has_key(b, key) }
}

pub spec fn Queue.is_behind_another(self, position: Int) -> Bool {
  any earlier: Int { earlier < position and @share_a_key(earlier, position) }
}

// Of two messages that are both ready, `a` is lent before `b`.
pub spec fn Queue.goes_before(self, a: Int, b: Int) -> Bool {
  (@is_urgent(a) and not @is_urgent(b)) or (@is_urgent(a) == @is_urgent(b) and a < b)
}

// Both queues have the same message at a position, with the same keys, or neither has one.
pub spec fn Queue.has_same_message(self, other: Queue<K, T>, position: Int) -> Bool {
  identical(@message(position), other.message(position))
    and identical(@keys(position), other.keys(position))
    and every key: K { @has_key(position, key) == other.has_key(position, key) }
}

pub spec fn Queue.has_same_messages(self, other: Queue<K, T>) -> Bool {
  every position: Int { @has_same_message(other, position) }
}

pub spec fn Queue.has_same_standing(self, other: Queue<K, T>, position: Int) -> Bool {
  @status(position) == other.status(position)
    and @attempts(position) == other.attempts(position)
    and @deadline(position) == other.deadline(position)
}

// A message is as it was before, except that it may have stopped waiting.
pub spec fn Queue.is_same_or_cleared(self, before: Queue<K, T>, position: Int) -> Bool {
  @has_same_message(before, position)
    and @attempts(position) == before.attempts(position)
    and (@has_same_standing(before, position)
      or (before.status(position) == :waiting and @status(position) == :ready))
}

// A message stands as it did before, except that its loan has been taken back if it was overdue.
pub spec fn Queue.has_aged(self, before: Queue<K, T>, position: Int, now: MonotonicTime) -> Bool {
  @status(position) == before.status_at(position, now)
    and @attempts(position) == before.attempts(position)
    and (@status(position) != :on_loan or @deadline(position) == before.deadline(position))
}

// This is true of every receipt that the queue has given out, and of none that it will give out.
pub spec fn Queue.has_issued(self, receipt: Receipt) -> Bool { @loans.may_have_issued(receipt) }
