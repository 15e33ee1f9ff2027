import ./tests/helpers { TextQueue, at, expect_loan, lend_all, next_loan, queue_of }

test "unrelated messages are lent together, oldest first" {
  var queue = queue_of(["a", "b", "", "a", "c", ""])
  expect lend_all(edit queue) == [0, 1, 2, 4, 5]
  expect queue.status(0) == :on_loan and queue.status(3) == :waiting
}

test "a message waits for every earlier one that shares any of its keys" {
  var queue = queue_of(["a", "b", "ab", "b"])
  a = next_loan(edit queue)
  b = next_loan(edit queue)
  queue.finish(b.receipt)
  expect queue.lend(at(0s)) is none

  queue.finish(a.receipt)
  both = next_loan(edit queue)
  expect both.message == "message 2" and queue.lend(at(0s)) is none

  queue.finish(both.receipt)
  expect lend_all(edit queue) == [3]
}

test "a loan can be answered only once" {
  var queue = queue_of(["a", "a"])
  loan = next_loan(edit queue)
  queue.finish(loan.receipt)
  expect queue.finish(loan.receipt) fails LoanEnded { position: 0, is_foreign: false }
  expect queue.size() == 1 and queue.status(0) is none and queue.status(1) == :ready
}

test "the resume position stays at the oldest unfinished message" {
  var queue = TextQueue.new(start: 10)
  expect queue.resume_position() == 10

  for position in [12, 15, 20] { queue.add(position, [], "") }
  first = next_loan(edit queue)
  queue.finish(next_loan(edit queue).receipt)
  expect queue.resume_position() == 12

  queue.finish(first.receipt)
  expect queue.resume_position() == 20

  queue.finish(next_loan(edit queue).receipt)
  expect queue.resume_position() == 21
}

test "a position has to rise, and to leave room for one after it" {
  var queue = TextQueue.new(start: -5)
  expect queue.add(-6, [], "") fails :out_of_order
  queue.add(-5, [], "")
  expect queue.add(-5, [], "") fails :out_of_order
  expect queue.add(Int.max_value(), [], "") fails :too_large
  queue.add(Int.max_value() - 1, [], "")
  expect queue.size() == 2 and queue.next_position == Int.max_value()
}

test "an unanswered message comes back at its deadline, ahead of the ones behind it" {
  var queue = queue_of(["a", "a"])
  first = next_loan(edit queue, 5s)
  expect first.attempt == 1 and first.deadline == at(35s) and queue.next_deadline() == at(35s)
  expect queue.lend(at(35s - 1us)) is none

  second = next_loan(edit queue, 35s)
  expect second.position == 0 and second.attempt == 2 and queue.lend(at(35s)) is none
}

test "a worker whose loan was taken back can't answer for the next one" {
  var queue = queue_of(["a", "a"])
  late = next_loan(edit queue).receipt
  current = next_loan(edit queue, 30s).receipt
  expect queue.finish(late) fails LoanEnded { position: 0, is_foreign: false }
  expect queue.give_back(late) fails LoanEnded { position: 0, is_foreign: false }
  expect queue.set_deadline(late, at(1h)) fails LoanEnded { position: 0, is_foreign: false }
  expect queue.is_open(current) and queue.deadline(0) == at(60s) and queue.status(1) == :waiting
}

test "a message that's given back is lent again at once, under a new receipt" {
  var queue = queue_of(["a", "a"])
  first = next_loan(edit queue)
  queue.give_back(first.receipt)
  expect queue.next_deadline() is none
  expect lend_all(edit queue) == [0] and not queue.is_open(first.receipt)
}

test "a deadline can be moved either way" {
  var queue = queue_of(["a", "b"])
  queue.set_deadline(next_loan(edit queue).receipt, at(1h))
  queue.set_deadline(next_loan(edit queue).receipt, at(1s))
  expect queue.next_deadline() == at(1s)
  expect lend_all(edit queue, 1s) == [1]

  queue.reclaim(at(59m))
  expect queue.status(0) == :on_loan and queue.status(1) == :ready
}

const two_short_attempts = Options { timeout: 10s, max_attempts: 2 }

test "a loan that's overdue can be answered until it's taken back" {
  var queue = queue_of(["a", "b"], two_short_attempts)
  first = expect_loan(edit queue, 0, time: 5s).receipt
  second = expect_loan(edit queue, 1, time: 5s).receipt
  for receipt in [first, second] { queue.set_deadline(receipt, at(1s)) }
  expect queue.next_deadline() == at(1s)
  expect queue.finish(first) succeeds

  queue.reclaim(at(5s))
  expect queue.finish(second) fails LoanEnded { position: 1, is_foreign: false }
  expect queue.status(1) == :ready and queue.attempts(1) == 1 and queue.resume_position() == 1
}

test "a later loan is due first if its worker read the clock earlier" {
  var queue = queue_of(["a", "b"], two_short_attempts)
  first = expect_loan(edit queue, 0, time: 100s)
  second = expect_loan(edit queue, 1, time: 50s)
  expect first.deadline == at(110s) and second.deadline == at(60s)

  again = expect_loan(edit queue, 1, attempt: 2, time: 60s)
  expect again.deadline == at(70s) and queue.is_open(first.receipt)
}

test "loans with the same deadline all come back" {
  var queue = queue_of(["a", "b", "c"])
  expect lend_all(edit queue) == [0, 1, 2]
  expect lend_all(edit queue, 30s) == [0, 1, 2]
}

test "the longest timeout doesn't wrap around" {
  var queue = TextQueue.new(options: Options { timeout: Duration.from_ms(Int.max_value()) })
  queue.add(0, [], "")
  loan = next_loan(edit queue)
  queue.reclaim(at(24h * 36525))
  expect queue.is_open(loan.receipt)
}

test "a rebuilt queue refuses the receipts of the one that it replaced" {
  var before = queue_of(["a"]), after = queue_of(["a"])
  stale = next_loan(edit before).receipt
  _ = next_loan(edit after, 1ms)
  expect after.finish(stale) fails LoanEnded { position: 0, is_foreign: true }
}

test "a queue refuses another's receipt, even for the same position at the same time" {
  var first = queue_of(["a"]), second = queue_of(["a"])
  foreign = next_loan(edit first).receipt
  own = next_loan(edit second).receipt
  expect second.finish(foreign) fails LoanEnded { position: 0, is_foreign: true }
  expect second.give_back(foreign) fails LoanEnded { position: 0, is_foreign: true }
  expect second.set_deadline(foreign, at(1h)) fails LoanEnded { position: 0, is_foreign: true }
  expect second.resume_position() == 0 and second.deadline(0) == at(30s)
  expect second.is_open(own) and not second.is_open(foreign) and first.is_open(foreign)
}

test "queues that are given different ids refuse each other's receipts" {
  var first = TextQueue.with_id(1, start: 4), second = TextQueue.with_id(2, start: 4)
  first.add(4, ["a"], "")
  second.add(4, ["a"], "")
  foreign = next_loan(edit first).receipt
  own = next_loan(edit second).receipt
  expect foreign.queue_id == 1 and own.queue_id == 2 and second.id() == 2
  expect second.finish(foreign) fails LoanEnded { position: 4, is_foreign: true }
  expect second.finish(own) succeeds
}

test "a copy of a queue takes the receipts from before it was made, but not from a later time" {
  var original = queue_of(["a", "b"])
  shared_loan = next_loan(edit original)
  var duplicate = copy original
  later = next_loan(edit original, 1ms)
  _ = next_loan(edit duplicate, 2ms)
  expect duplicate.finish(later.receipt) fails LoanEnded { position: 1, is_foreign: false }
  expect duplicate.finish(shared_loan.receipt) succeeds
}

test "by default, a message has five attempts of 30 seconds each, and the source starts at 0" {
  var queue = TextQueue.new()
  expect queue.resume_position() == 0

  queue.add(0, ["a"], "")
  for attempt in 1..=5 {
    loan = next_loan(edit queue, (attempt - 1) * 30s)
    expect loan.attempt == attempt and loan.deadline == at(attempt * 30s)
  }

  expect queue.lend(at(150s)) is none and queue.set_aside() == [0]
}

test "a timeout has to be positive, and a message has to have an attempt" {
  expect Timeout.of(each(0s, -1us, -30s)) is none
  expect AttemptLimit.of(each(0, -1)) is none
}

test "the least options still give a worker one loan that it can answer" {
  var queue = queue_of(["a"], Options { timeout: 1us, max_attempts: 1 })
  loan = next_loan(edit queue)
  expect queue.lend(at(0s)) is none
  expect queue.finish(loan.receipt) succeeds
}

const one_attempt = Options { max_attempts: 1 }

test "timeouts and failures both use up attempts" {
  var queue = queue_of(["ab"], Options { max_attempts: 3 })
  queue.give_back(next_loan(edit queue).receipt)
  _ = next_loan(edit queue)
  last = next_loan(edit queue, 30s)
  expect last.attempt == 3 and queue.set_aside() == [] and not queue.is_frozen("a")

  expect queue.lend(at(60s)) is none
  expect queue.set_aside() == [0] and queue.is_frozen("a") and queue.is_frozen("b")
  expect queue.message(0) == "message 0" and queue.keys(0) is some(["a", "b"])
  expect queue.finish(last.receipt) fails LoanEnded { position: 0, is_foreign: false }
}

test "a frozen key delays only the messages that are linked to it" {
  var queue = queue_of(["a", "b", "ab", "bc", "c", "d", "d"], one_attempt)
  queue.give_back(next_loan(edit queue).receipt)

  var finished = List<Int>()
  while queue.lend(at(0s)) is some(loan) {
    queue.finish(loan.receipt)
    finished.push(loan.position)
  }

  expect finished == [1, 5, 6]
  expect queue.is_frozen("a") and not queue.is_frozen("b")
  expect queue.resume_position() == 0
}

test "messages that are set aside are listed oldest first, whichever failed first" {
  var queue = queue_of(["a", "b", "c"], one_attempt)
  receipts = List.filled_by(3, _ => next_loan(edit queue).receipt)
  for position in [2, 0, 1] { queue.give_back(receipts[position]) }
  expect queue.set_aside() == [0, 1, 2] and queue.size() == 3
}

test "a message's keys are kept as they were added, until it finishes" {
  var queue = queue_of(["bab", ""])
  expect queue.keys(0) is some(["b", "a", "b"]) and queue.keys(1) is some([])
  expect queue.keys(2) is none

  queue.finish(next_loan(edit queue).receipt)
  expect queue.keys(0) is none
}

test "a message that's retried goes first, with all its attempts" {
  var queue = queue_of(["a", "a"], one_attempt)
  first = next_loan(edit queue)
  queue.give_back(first.receipt)
  queue.retry(0)
  expect not queue.is_frozen("a")

  second = next_loan(edit queue)
  expect second.position == 0 and second.attempt == 1 and not queue.is_open(first.receipt)
}

test "discarding a message thaws its keys, and moves the resume position" {
  var queue = queue_of(["ab", "a", "b"], one_attempt)
  queue.give_back(next_loan(edit queue).receipt)
  expect queue.discard(0) == "message 0"
  expect queue.resume_position() == 1 and lend_all(edit queue) == [1, 2]
}

test "a message behind two frozen keys waits until both messages have left" {
  var queue = queue_of(["a", "b", "ab"], Options { timeout: 10s, max_attempts: 1 })
  loans = [expect_loan(edit queue, 0), expect_loan(edit queue, 1)]
  for loan in loans { queue.give_back(loan.receipt) }
  queue.discard(1)
  expect queue.is_frozen("a") and not queue.is_frozen("b")
  expect queue.status(2) == :waiting and queue.resume_position() == 0

  queue.retry(0)
  queue.finish(expect_loan(edit queue, 0).receipt)
  expect queue.status(2) == :ready and queue.resume_position() == 2
}

test "only a message that's set aside can be retried or discarded" {
  var queue = queue_of(["a", "a", "b"])
  _ = next_loan(edit queue)
  position = each(0..=3)
  expect queue.retry(position) fails NotSetAside { .. }
  expect queue.discard(position) fails NotSetAside { .. }
  expect queue.size() == 3
}

// Returns what a caller would log when the call fails.
fn complaint_of<E: Shown>(call: fn() fails E) -> Text {
  call() catch e { return "{e}" }
  panic("the call didn't fail")
}

test "each refusal says what was wrong" {
  var queue = TextQueue.new(start: 7)
  queue.add(7, [], "")
  receipt = next_loan(edit queue).receipt
  queue.finish(receipt)

  expect complaint_of(() => queue.add(7, [], ""))
    == "the position is before the queue's start, or isn't after the last one added"
  expect complaint_of(() => queue.add(Int.max_value(), [], ""))
    == "the position is the largest Int, so there's none after it to resume from"

  expect "{BadPosition.beyond_awaited(3)}"
    == "the message at 3 has to be added or written off first"

  ended = "this loan of the message at 7 has already ended"
  expect complaint_of(() => queue.finish(receipt)) == ended
  expect complaint_of(() => queue.give_back(receipt)) == ended
  expect complaint_of(() => queue.set_deadline(receipt, at(1s))) == ended

  expect complaint_of(() => queue.retry(7)) == "there's no message set aside at 7"
  expect complaint_of(() => queue.discard(9)) == "there's no message set aside at 9"
  expect complaint_of(() => queue.write_off(8)) == "there's no message awaited at 8"
  expect complaint_of(() => queue.hurry(7)) == "there's no message in the queue at 7"
}

test "a receipt with another id is said to be from another queue" {
  var first = TextQueue.with_id(1), second = TextQueue.with_id(2)
  first.add(7, [], "")
  second.add(7, [], "")
  receipt = next_loan(edit first).receipt
  own = next_loan(edit second).receipt
  var restored = TextQueue.restore_with_id(3, first.checkpoint())

  foreign = "this receipt for the message at 7 is from another queue"
  edit other = if each(false, true) { restored } else { second }
  expect complaint_of(() => other.finish(receipt)) == foreign
  expect complaint_of(() => other.give_back(receipt)) == foreign
  expect complaint_of(() => other.set_deadline(receipt, at(1s))) == foreign
  expect other.finish(receipt) fails LoanEnded { position: 7, .. }
  expect first.is_open(receipt) and second.is_open(own)

  first.finish(receipt)
  expect complaint_of(() => first.finish(receipt))
    == "this loan of the message at 7 has already ended"
}
