// Takes checkpoints, saves them as text, and carries on from them.

import keylanes { Added, Checkpoint, Loan, Options }
import ./helpers { TextQueue, add, at, expect_loan, next_loan, queue_of }

const two_attempts = Options { max_attempts: 2 }

// The key of the message at each position.
const source: List<Text> = ["a", "b", "a", "c", "b", "d"]

fn add_from_source(edit queue: TextQueue, position: Int) -> ignorable Added {
  add(edit queue, position, source[position])
}

// Message 0 is set aside, 2 waits for it, 1 and 3 have finished, and 4 is on its first loan.
fn busy_queue() -> (TextQueue, Loan<Text>) {
  var queue = TextQueue.new(0, two_attempts)
  for position in 0..=4 { add_from_source(edit queue, position) }
  for _ in 0..2 { queue.give_back(next_loan(edit queue).receipt) }
  for _ in 0..2 { queue.finish(next_loan(edit queue).receipt) }
  loan = next_loan(edit queue)
  (queue, loan)
}

fn attempts_in(checkpoint: Checkpoint) -> List<(Int, Int?)> {
  checkpoint.positions().map(position => (position, checkpoint.attempts(position)))
}

test "a checkpoint has its end, and the attempts of each unfinished message" {
  (queue, loan) = busy_queue()
  checkpoint = queue.checkpoint()
  expect checkpoint.end == 5 and checkpoint.resume_position() == 0
  expect attempts_in(checkpoint) == [(0, 2), (2, 0), (4, 1)]
  expect queue.is_open(loan.receipt)
}

test "the checkpoint of an empty queue ends where the queue starts" {
  checkpoint = TextQueue.new(start: -7).checkpoint()
  expect checkpoint.end == -7 and checkpoint.resume_position() == -7
  expect checkpoint.positions() == []
}

// Programs have saved texts like this one, so it has to stay readable.
const busy_text = "keylanes1 5 0:2 2:0 4:1#2407468273"

test "a checkpoint turns into a line of text, and back" {
  expect busy_queue().0.checkpoint().to_text() == busy_text

  checkpoint = Checkpoint.from_text(busy_text)
  expect checkpoint.end == 5 and attempts_in(checkpoint) == [(0, 2), (2, 0), (4, 1)]
}

test "text that's empty or cut short is refused" {
  for size in 0..busy_text.size {
    expect Checkpoint.from_text(busy_text[..size]) fails :damaged
    expect Checkpoint.from_text(busy_text[size + 1..]) fails :damaged
  }
}

test "text with any one character changed is refused" {
  for index, original in busy_text.bytes {
    var changed = copy busy_text.bytes
    for byte in 0..256 {
      changed[index] = u8(byte)
      if byte != original { expect Checkpoint.from_text(changed) fails :damaged }
    }

    expect Checkpoint.from_text("{busy_text[..index]}é{busy_text[index + 1..]}") fails :damaged
  }
}

test "text with anything before or after it is refused" {
  expect Checkpoint.from_text(busy_text) succeeds

  text = each("{busy_text}\n", "{busy_text}\r\n", " {busy_text}", "{busy_text}{busy_text}")
  expect Checkpoint.from_text(text) fails :damaged
}

fn restart(queue: TextQueue, options: Options = two_attempts) -> TextQueue {
  TextQueue.restore(Checkpoint.from_text(queue.checkpoint().to_text()), options)
}

test "a restored queue awaits what was unfinished, and passes over the rest" {
  (before, stale) = busy_queue()
  var queue = restart(before)
  expect queue.resume_position() == 0 and queue.size() == 0 and not queue.is_frozen("a")
  expect queue.lend(at(0s)) is none and queue.awaited() == [0, 2, 4]
  expect queue.status(0) is none and queue.attempts(0) is none and queue.set_aside() == []

  for position in 0..=4 {
    expect add_from_source(edit queue, position)
      == if position is 1 | 3 { :passed_over } else { :queued }
  }

  expect queue.size() == 3 and queue.set_aside() == [0] and queue.is_frozen("a")
  expect queue.status(2) == :waiting
  expect_loan(edit queue, 4, attempt: 2)
  expect queue.lend(at(0s)) is none
  expect queue.finish(stale.receipt) fails keylanes.LoanEnded { position: 4, is_foreign: true }
}

test "a checkpoint of a restored queue keeps what's still awaited" {
  var queue = restart(busy_queue().0)
  add_from_source(edit queue, 0)
  queue.discard(0)
  expect queue.resume_position() == 2
  expect add_from_source(edit queue, 1) == :passed_over
  expect add_from_source(edit queue, 1) fails :out_of_order

  queue = restart(queue)
  expect queue.resume_position() == 2 and queue.awaited() == [2, 4]
  expect add_from_source(edit queue, 1) fails :out_of_order
  for position in [2, 4] { add_from_source(edit queue, position) }
  loans = [expect_loan(edit queue, 2, attempt: 1), expect_loan(edit queue, 4, attempt: 2)]
  for loan in loans { queue.finish(loan.receipt) }
  expect queue.resume_position() == 5
}

test "a position beyond an awaited one is refused, after the other refusals" {
  var queue = restart(busy_queue().0)
  expect add_from_source(edit queue, each(1..=5)) fails :beyond_awaited(0)
  expect add(edit queue, -1, "") fails :out_of_order
  expect add(edit queue, Int.max_value(), "") fails :too_large
  expect queue.next_position == 0 and queue.checkpoint().to_text() == busy_text
}

test "a source with gaps carries on from its checkpoint, and a gap is passed over" {
  var queue = TextQueue.new(10, Options { timeout: 10s, max_attempts: 2 })
  for (position, key) in [(12, "a"), (15, "b"), (20, "c")] { add(edit queue, position, key) }
  expect_loan(edit queue, 12)
  queue.finish(expect_loan(edit queue, 15).receipt)
  expect queue.checkpoint().to_text() == "keylanes1 21 12:1 20:0#0217055772"

  queue = restart(queue, queue.options)
  expect add(edit queue, 11, "d") fails :out_of_order
  expect add(edit queue, 12, "a") == :queued
  expect add(edit queue, 13, "e") == :passed_over
  expect add(edit queue, 21, "f") fails :beyond_awaited(20)
  expect add(edit queue, 20, "c") == :queued
  expect add(edit queue, 21, "f") == :queued
  expect queue.size() == 3 and queue.resume_position() == 12
}

test "a restored message keeps its attempts, under the new limit and timeout" {
  var queue = queue_of(["a"], Options { timeout: 10s, max_attempts: 5 })
  for attempt in 1..=2 { queue.give_back(expect_loan(edit queue, 0, attempt).receipt) }

  queue = restart(queue, Options { timeout: 3s, max_attempts: 3 })
  add(edit queue, 0, "a")
  expect queue.status(0) == :ready and queue.attempts(0) == 2
  expect expect_loan(edit queue, 0, attempt: 3).deadline == at(3s)

  queue.reclaim(at(3s))
  expect queue.status(0) == :set_aside
  queue.retry(0)
  expect queue.attempts(0) == 0
}

test "a higher limit gives a message that was set aside more attempts" {
  var queue = restart(busy_queue().0, Options { max_attempts: 3 })
  for position in 0..=4 { add_from_source(edit queue, position) }
  expect_loan(edit queue, 0, attempt: 3)
}

test "a lower limit sets messages aside at once, showing that limit" {
  var queue = restart(busy_queue().0, Options { max_attempts: 1 })
  expect queue.checkpoint().to_text() == busy_text

  for position in 0..=4 { add_from_source(edit queue, position) }
  expect queue.set_aside() == [0, 4] and queue.attempts(0) == 1 and queue.attempts(4) == 1
}

test "a message whose new keys put it behind another waits, with no attempts used" {
  var queue = restart(busy_queue().0, Options { max_attempts: each(1, 2) })
  for position in 0..=3 { add_from_source(edit queue, position) }
  add(edit queue, 4, "a")
  expect queue.set_aside() == [0] and queue.status(4) == :waiting and queue.attempts(4) == 0
}

test "a message that crashes the consumer runs out of attempts" {
  options = Options { max_attempts: 3 }
  var queue = TextQueue.new(0, options)
  add_from_source(edit queue, 0)
  for attempt in 1..=3 {
    expect_loan(edit queue, 0, attempt)
    queue = restart(queue, options)
    add_from_source(edit queue, 0)
  }

  expect queue.set_aside() == [0]
  queue.retry(0)
  queue = restart(queue, options)
  add_from_source(edit queue, 0)
  expect_loan(edit queue, 0, attempt: 1)
}

test "a restored empty queue starts where the first did" {
  var queue = restart(TextQueue.new(start: -7))
  expect queue.resume_position() == -7 and queue.awaited() == []
  expect add(edit queue, -8, "") fails :out_of_order
  expect add(edit queue, -7, "") == :queued
}

test "a restored queue can be given its id" {
  options = Options { timeout: 1s }
  queue = TextQueue.restore_with_id(9, Checkpoint.from_text(busy_text), options)
  expect queue.id() == 9 and queue.options == options and queue.awaited() == [0, 2, 4]
}

test "a million messages that have finished aren't saved, or done again" {
  set_time_limit(120s)
  var queue = TextQueue.new(0, two_attempts)
  add_from_source(edit queue, 0)
  for _ in 0..2 { queue.give_back(next_loan(edit queue).receipt) }
  for position in 1..=1_000_000 {
    add(edit queue, position, "b")
    queue.finish(next_loan(edit queue).receipt)
  }

  expect queue.checkpoint().to_text().size < 100
  queue = restart(queue)
  add_from_source(edit queue, 0)
  queue.discard(0)
  expect queue.resume_position() == 1_000_001
  expect add_from_source(edit queue, 1) == :passed_over
  expect add(edit queue, 1_000_001, "b") == :queued
}

test "only an awaited message can be written off, and it then counts as finished" {
  var queue = restart(busy_queue().0)
  add_from_source(edit queue, 0)
  expect add_from_source(edit queue, 3) fails :beyond_awaited(2)
  queue.write_off(2)
  for position in [0, 1, 2, 5] {
    expect queue.write_off(position) fails keylanes.NotAwaited { .. }
  }

  expect add_from_source(edit queue, 3) == :passed_over
  expect add_from_source(edit queue, 5) fails :beyond_awaited(4)
  for position in [4, 5] { expect add_from_source(edit queue, position) == :queued }
  expect queue.awaited() == [] and queue.size() == 3 and queue.resume_position() == 0
}

test "messages can be written off in any order, and are passed over if they turn up" {
  var queue = restart(busy_queue().0)
  queue.write_off(2)
  expect queue.resume_position() == 0
  queue.write_off(0)
  expect queue.resume_position() == 4 and restart(queue).awaited() == [4]
  queue.write_off(4)
  expect queue.resume_position() == 5

  expect add_from_source(edit queue, 0) == :passed_over
  expect queue.lend(at(0s)) is none and queue.checkpoint().end == 5
}
