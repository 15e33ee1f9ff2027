// The rules that hold of every queue, whatever calls led to it. This file is only here for its
// proofs, and the package's users can't import it.

import ./keylanes { Options, Receipt }

pub type Queue = keylanes.Queue<Text, Text>

pub proof fn loans_never_share_a_key(queue: Queue, a: Int, b: Int, key: Text) {
  require a != b, queue.has_key(a, key), queue.has_key(b, key)
  claim not (queue.status(a) == :on_loan and queue.status(b) == :on_loan)
}

pub proof fn a_message_waits_exactly_when_it_is_behind_another(queue: Queue, position: Int) {
  require queue.has(position)
  claim (queue.status(position) == :waiting) == queue.is_behind_another(position)
}

// A frozen key delays only the messages that are linked to it. Take any group of messages of which
// none is set aside, or shares a key with an earlier message outside the group. Whatever is frozen
// elsewhere, one of them is ready or on loan, and that stays true until they've all finished.
pub proof fn an_unlinked_group_is_never_stuck(queue: Queue, group: [Int]) {
  require group.size > 0
  require every p in group { queue.has(p) and queue.status(p) != :set_aside }
  require every p in group {
    every earlier: Int {
      if earlier < p and queue.share_a_key(earlier, p) { group.has(earlier) }
    }
  }

  claim any p in group { queue.status(p) is some(:ready | :on_loan) }

  if group.min() is some(oldest) {
    a_message_waits_exactly_when_it_is_behind_another(queue, oldest)
  }
}

// No message overtakes one that's set aside, or any other that's unfinished, on any of its keys.
pub proof fn a_later_message_on_the_same_key_waits(
  queue: Queue,
  earlier: Int,
  later: Int,
  key: Text,
) {
  require earlier < later, queue.has_key(earlier, key), queue.has_key(later, key)
  claim queue.status(later) == :waiting
}

pub proof fn only_one_receipt_answers_for_a_message(queue: Queue, a: Receipt, b: Receipt) {
  require queue.is_open(a)
  claim queue.status(a.position) == :on_loan and queue.has_issued(a)
  claim if queue.is_open(b) and b.position == a.position { a == b }
}

// Every answer is refused unless its receipt is open, so no worker can answer the wrong queue.
pub proof fn a_receipt_is_only_open_in_its_own_queue(
  lender: Queue,
  other: Queue,
  receipt: Receipt,
) {
  require lender.id() != other.id(), lender.has_issued(receipt)
  claim not other.is_open(receipt)
}

pub proof fn every_loan_has_a_deadline(queue: Queue, position: Int) {
  claim (queue.status(position) == :on_loan) == (queue.deadline(position) is not none)
}

// Whatever the options, a message that's set aside has been lent.
pub proof fn no_message_is_set_aside_untried(queue: Queue, position: Int) {
  require queue.status(position) == :set_aside
  claim queue.attempts(position) is some(attempts) and attempts >= 1
}

pub type Call =
  | add(Int, List<Text>, Text)
  | lend(MonotonicTime)
  | finish(Receipt)
  | give_back(Receipt)
  | set_deadline(Receipt, MonotonicTime)
  | reclaim(MonotonicTime)
  | retry(Int)
  | discard(Int)
  | write_off(Int)
  | hurry(Int)

// Once a loan has ended, its worker can't finish the message, whatever calls come in between.
pub fn answer_too_late(edit queue: Queue, receipt: Receipt, calls: [Call]) {
  proved require queue.has_issued(receipt) and not queue.is_open(receipt)
  claim fails

  for call in calls {
    invariant queue.has_issued(receipt) and not queue.is_open(receipt)

    make_call(edit queue, call) catch _ {}
  }

  queue.finish(receipt)
}

// Whatever calls come in between, a message that's been hurried is never left ready while one that
// isn't urgent is lent.
pub fn lend_after_hurrying(
  edit queue: Queue,
  position: Int,
  calls: [Call],
  now: MonotonicTime,
) -> Int? {
  proved require queue.has(position)
  claim succeeds and queue.is_urgent(position) == queue.has(position)
  claim if succeeds and queue.status(position) == :ready {
    result is some(lent) and queue.is_urgent(lent)
  }

  queue.hurry(position)
  for call in calls {
    invariant queue.is_urgent(position) or queue.has_finished(position)

    make_call(edit queue, call) catch _ {}
  }

  queue.lend(now)?.position
}

// If nothing is hurried, then no message is left ready while a later one is lent.
pub fn lend_without_hurrying(edit queue: Queue, calls: [Call], now: MonotonicTime) -> Int? {
  proved require every p: Int { not queue.is_urgent(p) }
  proved require every call in calls { call is not :hurry(_) }
  claim every p: Int {
    if queue.status(p) == :ready { result is some(lent) and lent < p }
  }

  for call in calls {
    invariant every p: Int { not queue.is_urgent(p) }

    make_call(edit queue, call) catch _ {}
  }

  queue.lend(now)?.position
}

// A restart, with any options, neither forgets a message nor brings one back.
pub fn restart(queue: Queue, options: Options) -> Queue {
  claim every p: Int { result.is_awaited(p) == queue.is_unfinished(p) }
  claim every p: Int { result.has_finished(p) == queue.has_finished(p) }
  claim result.resume_position() == queue.resume_position()
  claim every p: Int { not result.is_urgent(p) }

  Queue.restore(queue.checkpoint(), options)
}

pub type Event = call(Call) | restart(Options)

// Whatever calls and restarts come in between, a message that has finished isn't lent again.
pub fn lend_later(edit queue: Queue, finished: Int, events: [Event], now: MonotonicTime) -> Int? {
  proved require queue.has_finished(finished)
  claim result != finished

  for event in events {
    invariant queue.has_finished(finished)

    apply(edit queue, event)
  }

  queue.lend(now)?.position
}

// Nor does the resume position pass one that's unfinished, unless a call names it.
pub fn resume_later(edit queue: Queue, position: Int, events: [Event]) -> Int {
  proved require queue.is_unfinished(position)
  proved require every event in events { not lets_go(event, position) }
  claim result == queue.resume_position() <= position and queue.is_unfinished(position)

  for event in events {
    invariant queue.is_unfinished(position)

    apply(edit queue, event)
  }

  queue.resume_position()
}

spec fn lets_go(event: Event, position: Int) -> Bool {
  match event {
    :call(:finish(receipt)) => receipt.position == position
    :call(:discard(named) | :write_off(named)) => named == position
    else => false
  }
}

// An awaited message has no keys, so only this keeps a later one from overtaking it.
pub proof fn no_message_is_queued_past_an_awaited_one(queue: Queue, queued: Int, awaited: Int) {
  require queue.has(queued), queue.is_awaited(awaited)
  claim queued < awaited
}

fn apply(edit queue: Queue, event: Event) {
  match event {
    :call(call) => make_call(edit queue, call) catch _ {}
    :restart(options) => queue = restart(queue, options)
  }
}

// A generic method is proved for the types that it's called with, so this calls each that edits.
fn make_call(edit queue: Queue, call: Call) {
  claim terminates

  match call {
    :add(position, keys, message) => queue.add(position, keys, message)
    :lend(now) => _ = queue.lend(now)
    :finish(receipt) => queue.finish(receipt)
    :give_back(receipt) => queue.give_back(receipt)
    :set_deadline(receipt, deadline) => queue.set_deadline(receipt, deadline)
    :reclaim(now) => queue.reclaim(now)
    :retry(position) => queue.retry(position)
    :discard(position) => queue.discard(position)
    :write_off(position) => queue.write_off(position)
    :hurry(position) => queue.hurry(position)
  }
}

// This does the same for the other functions that have claims.
pub fn read_a_new_queue(start: Int, key: Text) -> (Int, List<Int>, Bool, MonotonicTime?) {
  queue = Queue.new(start)
  _ = (queue.size(), queue.keys(start), queue.awaited())
  (queue.resume_position(), queue.set_aside(), queue.is_frozen(key), queue.next_deadline())
}
