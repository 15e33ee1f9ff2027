// What the tests of single cases share. The slow models use none of it.

import keylanes { Loan, Options, Queue }

pub type TextQueue = Queue<Text, Text>

pub fn at(time: Duration) -> MonotonicTime { MonotonicTime.distant_past() + time }

// Adds a message whose keys are a word's letters. Its text has its position, so that a loan of the
// wrong message shows.
pub fn add(edit queue: TextQueue, position: Int, word: Str) -> ignorable keylanes.Added {
  queue.add(position, word.char_list().map(letter => "{letter}"), "message {position}")
}

// Returns a queue that has a message for each word, from position 0 on.
pub fn queue_of(words: [Str], options: Options = Options {}) -> TextQueue {
  var queue = TextQueue.new(0, options)
  for position, word in words { add(edit queue, position, word) }
  queue
}

pub fn next_loan(edit queue: TextQueue, time: Duration = 0s) -> Loan<Text> {
  queue.lend(at(time)) else panic("no message is ready")
}

// Lends a message, and expects it to be this attempt at this position.
pub fn expect_loan(
  edit queue: TextQueue,
  position: Int,
  attempt: Int = 1,
  time: Duration = 0s,
) -> ignorable Loan<Text> {
  loan = next_loan(edit queue, time)
  expect loan.position == position and loan.message == "message {position}"
  expect loan.attempt == attempt
  loan
}

// Lends every message that's ready, and returns their positions in that order.
pub fn lend_all(edit queue: TextQueue, time: Duration = 0s) -> List<Int> {
  var lent = List<Int>()
  while queue.lend(at(time)) is some(loan) { lent.push(loan.position) }
  lent
}
