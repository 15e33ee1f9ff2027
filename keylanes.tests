type TextQueue = Queue<Text, Text>

// Adds a message for each word, from position 0 on. A word's letters are its keys.
fn queue_of(words: [Str]) -> TextQueue {
  var queue = TextQueue.new()
  for position, word in words { queue.add(position, word.char_list().map(c => "{c}"), word) }
  queue
}

fn Queue.next_loan(edit self) -> Loan<T> { @lend() else panic("no message is ready") }

fn Queue.lend_all(edit self) -> List<Int> {
  var lent = List<Int>()
  while @lend() is some(loan) { lent.push(loan.position) }
  lent
}

test "unrelated messages are lent together, oldest first" {
  var queue = queue_of(["a", "b", "", "a", "c", ""])
  expect queue.lend_all() == [0, 1, 2, 4, 5]
  expect queue.status(0) == :on_loan and queue.status(3) == :waiting
}

test "a message waits for every earlier one that shares any of its keys" {
  var queue = queue_of(["a", "b", "ab", "b"])
  a = queue.next_loan()
  b = queue.next_loan()
  queue.finish(b.receipt)
  expect queue.lend() is none

  queue.finish(a.receipt)
  both = queue.next_loan()
  expect both.message == "ab" and queue.lend() is none

  queue.finish(both.receipt)
  expect queue.lend_all() == [3]
}

test "a loan can be answered only once" {
  var queue = queue_of(["a", "a"])
  loan = queue.next_loan()
  queue.finish(loan.receipt)
  expect queue.finish(loan.receipt) fails LoanEnded { position: 0 }
  expect queue.size() == 1 and queue.status(0) is none and queue.status(1) == :ready
}

test "the resume position stays at the oldest unfinished message" {
  var queue = TextQueue.new(start: 10)
  expect queue.resume_position() == 10

  for position in [12, 15, 20] { queue.add(position, [], "") }
  first = queue.next_loan()
  queue.finish(queue.next_loan().receipt)
  expect queue.resume_position() == 12

  queue.finish(first.receipt)
  expect queue.resume_position() == 20

  queue.finish(queue.next_loan().receipt)
  expect queue.resume_position() == 21
}

test "a position has to rise, and to leave room for one after it" {
  var queue = TextQueue.new(start: -5)
  expect queue.add(-6, [], "") fails :out_of_order
  queue.add(-5, [], "")
  expect queue.add(-5, [], "") fails :out_of_order
  expect queue.add(Int.max_value(), [], "") fails :too_large
  queue.add(Int.max_value() - 1, [], "")
  expect queue.size() == 2 and queue.next_position == Int.max_value()
}
