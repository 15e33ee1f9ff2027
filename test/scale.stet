// Times the queue on large loads of awkward shapes. A cost that grew with the backlog, or with the
// square of a message's keys, would make one of them take minutes.

import keylanes { Options, Queue }
import random

const count = 500_000

type Work = Queue<Int, Int>

type WrongCount { load: Text, finished: Int }

WrongCount is Shown {
  fn text(self) -> LogLine { "{@load}: {@finished} of {count} messages finished" }
}

fn finish_all(edit queue: Work, now: MonotonicTime) -> Int {
  var finished = 0
  while queue.lend(now) is some(loan) {
    queue.finish(loan.receipt)
    finished += 1
  }

  finished
}

fn backlog(now: MonotonicTime, keys_of: fn(Int) -> List<Int>) -> Int {
  var queue = Work.new()
  for position in 0..count { queue.add(position, keys_of(position), position) }
  finish_all(edit queue, now)
}

// The reader stays at most a thousand messages ahead of the workers.
fn steady(now: MonotonicTime) -> Int {
  var queue = Work.new(), rng = random.new(1), finished = 0
  for position in 0..count {
    queue.add(position, [rng.below(1000), rng.below(1000)], position)
    if queue.size() == 1000 { finished += finish_all(edit queue, now) }
  }

  finished + finish_all(edit queue, now)
}

// The last message has the key of every other.
fn wide(now: MonotonicTime) -> Int {
  backlog(now, position => if position < count - 1 {
    [position]
  } else {
    List.filled_by(position, i => i)
  })
}

fn all_time_out(now: MonotonicTime) -> Int {
  var queue = Work.new()
  for position in 0..count {
    queue.add(position, [position], position)
    _ = queue.lend(now)
  }

  finish_all(edit queue, now + queue.options.timeout)
}

// Each message that can go on arrives just after one that's stuck behind a frozen key.
fn past_a_frozen_key(now: MonotonicTime) -> Int {
  var queue = Work.new(options: Options { max_attempts: 1 }), finished = 0
  queue.add(0, [0], 0)
  if queue.lend(now) is some(loan) { queue.give_back(loan.receipt) }
  for i in 1..=count {
    queue.add(2 * i, [0], i)
    queue.add(2 * i + 1, [1], i)
    finished += finish_all(edit queue, now)
  }

  finished
}

fn measure<E>(load: Str, run: fn(MonotonicTime) -> Int fails E) fails E | WrongCount {
  start = Clock.monotonic()
  finished = run(start)
  if finished != count { fail WrongCount { load, finished } }
  Console.print("{load}: {(Clock.monotonic() - start).micros() * 1000 / count} ns a message")
}

fn main() {
  measure("a steady stream", steady)
  measure("a backlog on one key", now => backlog(now, _ => [0]))
  measure("a backlog on separate keys", now => backlog(now, position => [position]))
  measure("a chain of keys", now => backlog(now, position => [position, position + 1]))
  measure("one message with every key", wide)
  measure("every loan times out", all_time_out)
  measure("past a frozen key", past_a_frozen_key)
}
