// Takes checkpoints, saves them as text, and carries on from them.

import keylanes { Checkpoint, Loan, Options, Queue }

type Work = Queue<Text, Int>

const now = MonotonicTime.distant_past()
const two_attempts = Options { max_attempts: 2 }

// The key of the message at each position.
const source: List<Text> = ["a", "b", "a", "c", "b", "d"]

fn next_loan(edit queue: Work) -> Loan<Int> { queue.lend(now) else panic("no message is ready") }

// Message 0 is set aside, 2 waits for it, 1 and 3 have finished, and 4 is on its first loan.
fn busy_queue() -> (Work, Loan<Int>) {
  var queue = Work.new(0, two_attempts)
  for position in 0..=4 { queue.add(position, [source[position]], position) }
  for _ in 0..2 { queue.give_back(next_loan(edit queue).receipt) }
  for _ in 0..2 { queue.finish(next_loan(edit queue).receipt) }
  loan = next_loan(edit queue)
  (queue, loan)
}

fn attempts_in(checkpoint: Checkpoint) -> List<(Int, Int?)> {
  checkpoint.positions().map(position => (position, checkpoint.attempts(position)))
}

test "a checkpoint has its end, and the attempts of each unfinished message" {
  (queue, loan) = busy_queue()
  checkpoint = queue.checkpoint()
  expect checkpoint.end == 5 and checkpoint.resume_position() == 0
  expect attempts_in(checkpoint) == [(0, 2), (2, 0), (4, 1)]
  expect queue.is_open(loan.receipt)
}

test "the checkpoint of an empty queue ends where the queue starts" {
  checkpoint = Work.new(start: -7).checkpoint()
  expect checkpoint.end == -7 and checkpoint.resume_position() == -7
  expect checkpoint.positions() == []
}
