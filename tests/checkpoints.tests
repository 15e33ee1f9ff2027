// Takes checkpoints, saves them as text, and carries on from them.

import keylanes { Checkpoint, Loan, Options, Queue }

type Work = Queue<Text, Int>

const now = MonotonicTime.distant_past()
const two_attempts = Options { max_attempts: 2 }

// The key of the message at each position.
const source: List<Text> = ["a", "b", "a", "c", "b", "d"]

fn next_loan(edit queue: Work) -> Loan<Int> { queue.lend(now) else panic("no message is ready") }

// Message 0 is set aside, 2 waits for it, 1 and 3 have finished, and 4 is on its first loan.
fn busy_queue() -> (Work, Loan<Int>) {
  var queue = Work.new(0, two_attempts)
  for position in 0..=4 { queue.add(position, [source[position]], position) }
  for _ in 0..2 { queue.give_back(next_loan(edit queue).receipt) }
  for _ in 0..2 { queue.finish(next_loan(edit queue).receipt) }
  loan = next_loan(edit queue)
  (queue, loan)
}

fn attempts_in(checkpoint: Checkpoint) -> List<(Int, Int?)> {
  checkpoint.positions().map(position => (position, checkpoint.attempts(position)))
}

test "a checkpoint has its end, and the attempts of each unfinished message" {
  (queue, loan) = busy_queue()
  checkpoint = queue.checkpoint()
  expect checkpoint.end == 5 and checkpoint.resume_position() == 0
  expect attempts_in(checkpoint) == [(0, 2), (2, 0), (4, 1)]
  expect queue.is_open(loan.receipt)
}

test "the checkpoint of an empty queue ends where the queue starts" {
  checkpoint = Work.new(start: -7).checkpoint()
  expect checkpoint.end == -7 and checkpoint.resume_position() == -7
  expect checkpoint.positions() == []
}

// Programs have saved texts like this one, so it has to stay readable.
const busy_text = "keylanes1 5 0:2 2:0 4:1#2407468273"

test "a checkpoint turns into a line of text, and back" {
  expect busy_queue().0.checkpoint().to_text() == busy_text

  checkpoint = Checkpoint.from_text(busy_text)
  expect checkpoint.end == 5 and attempts_in(checkpoint) == [(0, 2), (2, 0), (4, 1)]
}

test "text that's empty or cut short is refused" {
  for size in 0..busy_text.size {
    expect Checkpoint.from_text(busy_text[..size]) fails :damaged
    expect Checkpoint.from_text(busy_text[size + 1..]) fails :damaged
  }
}

test "text with any one character changed is refused" {
  for at, original in busy_text.bytes {
    var changed = copy busy_text.bytes
    for byte in 0..256 {
      changed[at] = u8(byte)
      if byte != original { expect Checkpoint.from_text(changed) fails :damaged }
    }

    expect Checkpoint.from_text("{busy_text[..at]}é{busy_text[at + 1..]}") fails :damaged
  }
}
