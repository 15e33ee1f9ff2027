// Hurries messages, and looks at the order in which they're lent.

import keylanes { NotInQueue, Options }
import ./helpers { TextQueue, add, at, expect_loan, lend_all, queue_of }

const options = Options { timeout: 10s, max_attempts: 2 }
const five_keys: [Str] = ["a", "b", "c", "d", "e"]

fn five_unrelated() -> TextQueue { queue_of(five_keys, options) }

fn urgent_in(queue: TextQueue) -> List<Int> {
  List.filled_by(8, i => i - 1).filter(position => queue.is_urgent(position))
}

test "an urgent message is lent ahead of the others" {
  var queue = five_unrelated()
  queue.hurry(3)
  expect urgent_in(queue) == [3]
  expect lend_all(edit queue) == [3, 0, 1, 2, 4]
}

test "urgent messages are lent oldest first, and once each, however they were hurried" {
  var queue = five_unrelated()
  for position in [4, 2, 4] { queue.hurry(position) }
  expect lend_all(edit queue) == [2, 4, 0, 1, 3]
}

test "a message stays urgent through failures and a retry, until it finishes" {
  var queue = five_unrelated()
  queue.hurry(3)
  queue.give_back(expect_loan(edit queue, 3).receipt)
  queue.give_back(expect_loan(edit queue, 3, attempt: 2).receipt)
  expect queue.status(3) == :set_aside and queue.is_urgent(3)

  queue.hurry(3)
  expect queue.status(3) == :set_aside and queue.attempts(3) == 2
  expect_loan(edit queue, 0)

  queue.retry(3)
  queue.finish(expect_loan(edit queue, 3).receipt)
  expect not queue.is_urgent(3)
}

test "a message that's hurried on loan keeps its loan, and goes first after a timeout" {
  var queue = five_unrelated()
  for position in 0..2 { expect_loan(edit queue, position) }
  loan = expect_loan(edit queue, 2)
  queue.hurry(2)
  expect queue.is_open(loan.receipt) and queue.deadline(2) == at(10s)
  expect_loan(edit queue, 3)

  for position in [2, 0, 1, 3] { expect_loan(edit queue, position, attempt: 2, time: 10s) }
  expect_loan(edit queue, 4, attempt: 1, time: 10s)
}

test "an urgent message goes first from the very moment of a deadline that was moved" {
  var queue = queue_of(["a", "b", "c", "d"], options)
  queue.hurry(2)
  queue.set_deadline(expect_loan(edit queue, 2).receipt, at(1s))
  expect_loan(edit queue, 0, time: 1s - 1us)
  expect_loan(edit queue, 2, attempt: 2, time: 1s)
  expect_loan(edit queue, 1, time: 1s)
}

test "a position that has finished or was never added can't be hurried" {
  var queue = five_unrelated()
  queue.finish(expect_loan(edit queue, 0).receipt)
  expect queue.hurry(-1) fails NotInQueue { position: -1 }
  expect queue.hurry(0) fails NotInQueue { position: 0 }
  expect queue.hurry(5) fails NotInQueue { position: 5 }

  add(edit queue, 5, "f")
  expect urgent_in(queue) == []
  expect_loan(edit queue, 1)
}

test "a checkpoint doesn't record urgency, and an awaited message can't be hurried" {
  var queue = five_unrelated()
  before = queue.checkpoint().to_text()
  queue.hurry(3)
  expect queue.checkpoint().to_text() == before

  queue = TextQueue.restore(queue.checkpoint(), options)
  expect queue.hurry(3) fails NotInQueue { position: 3 }
  for position, key in five_keys { add(edit queue, position, key) }
  expect urgent_in(queue) == []
  expect_loan(edit queue, 0)

  queue.hurry(3)
  expect_loan(edit queue, 3)
}

test "a message that's discarded is no longer urgent" {
  var queue = five_unrelated()
  queue.hurry(3)
  for attempt in 1..=2 { queue.give_back(expect_loan(edit queue, 3, attempt).receipt) }
  queue.discard(3)
  expect urgent_in(queue) == [] and lend_all(edit queue) == [0, 1, 2, 4]
}

test "an urgent message waits for an earlier one on its key, which keeps its turn" {
  var queue = queue_of(["a", "b", "c", "b", "e"], options)
  queue.hurry(3)
  expect queue.status(3) == :waiting and urgent_in(queue) == [3]
  expect_loan(edit queue, 0)
  queue.finish(expect_loan(edit queue, 1).receipt)
  expect lend_all(edit queue) == [3, 2, 4]
}

test "a message and those that it waits for can be hurried together" {
  var queue = queue_of(["a", "b", "bc", "d", "c"], options)
  for position in [4, 2, 1] { queue.hurry(position) }
  for position in [1, 2, 4, 0, 3] { queue.finish(expect_loan(edit queue, position).receipt) }
}

test "an urgent message behind a frozen key delays nothing else" {
  var queue = queue_of(["a", "b", "a", "d"], options)
  for attempt in 1..=2 { queue.give_back(expect_loan(edit queue, 0, attempt).receipt) }
  queue.hurry(2)
  expect_loan(edit queue, 1)

  queue.discard(0)
  expect lend_all(edit queue) == [2, 3]
}
