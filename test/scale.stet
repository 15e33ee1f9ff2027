// Times the queue on large loads of awkward shapes. It fails if a message costs much more in a
// large load than in a small one, as it would if the cost grew with the backlog, or with the square
// of a message's keys.
//
// A load is a function that does one job `count` times, and returns how many times it was done.
// Most finish a message, but one writes a message off, and another takes a checkpoint.

import keylanes { Checkpoint, Options, Queue }
import random

const large = 500_000
const small = 5_000

// A cost that grew with the load would be a hundred times as much. The rest is room for the
// processor's caches, and for a busy machine.
const max_slowdown = 20

type Work = Queue<Int, Int>

type WrongCount { load: Text, done: Int, count: Int }

WrongCount is Shown {
  fn text(self) -> LogLine { "{@load}: {@done} of {@count} jobs were done" }
}

type TooSlow { load: Text, slowdown: Int }

TooSlow is Shown {
  fn text(self) -> LogLine {
    "{@load}: a job costs {@slowdown} times as much in a large load"
  }
}

type TookTooLong { load: Text, took: Duration }

TookTooLong is Shown {
  fn text(self) -> LogLine { "{@load}: that took {@took}" }
}

type OutOfTurn { lent: Int, expected: Int }

OutOfTurn is Shown {
  fn text(self) -> LogLine {
    "message {@lent} was lent when it was the turn of {@expected}"
  }
}

fn finish_all(edit queue: Work, now: MonotonicTime) -> Int {
  var finished = 0
  while queue.lend(now) is some(loan) {
    queue.finish(loan.receipt)
    finished += 1
  }

  finished
}

fn backlog(count: Int, now: MonotonicTime, keys_of: fn(Int) -> List<Int>) -> Int {
  var queue = Work.new()
  for position in 0..count { queue.add(position, keys_of(position), position) }
  finish_all(edit queue, now)
}

// The reader stays at most a thousand messages ahead of the workers.
fn steady(count: Int, now: MonotonicTime) -> Int {
  var queue = Work.new(), rng = random.new(1), finished = 0
  for position in 0..count {
    queue.add(position, [rng.below(1000), rng.below(1000)], position)
    if queue.size() == 1000 { finished += finish_all(edit queue, now) }
  }

  finished + finish_all(edit queue, now)
}

// The last message has the key of every other.
fn wide(count: Int, now: MonotonicTime) -> Int {
  backlog(count, now, position => if position < count - 1 {
    [position]
  } else {
    List.filled_by(position, i => i)
  })
}

fn all_time_out(count: Int, now: MonotonicTime) -> Int {
  var queue = Work.new()
  for position in 0..count {
    queue.add(position, [position], position)
    _ = queue.lend(now)
  }

  finish_all(edit queue, now + queue.options.timeout)
}

// Each message that can go on arrives just after one that's stuck behind a frozen key.
fn past_a_frozen_key(count: Int, now: MonotonicTime) -> Int {
  var queue = Work.new(options: Options { max_attempts: 1 }), finished = 0
  queue.add(0, [0], 0)
  if queue.lend(now) is some(loan) { queue.give_back(loan.receipt) }
  for i in 1..=count {
    queue.add(2 * i, [0], i)
    queue.add(2 * i + 1, [1], i)
    finished += finish_all(edit queue, now)
  }

  finished
}

fn all_set_aside(count: Int, now: MonotonicTime) -> Int {
  var queue = Work.new(options: Options { max_attempts: 1 })
  for position in 0..count {
    queue.add(position, [position], position)
    if queue.lend(now) is some(loan) { queue.give_back(loan.receipt) }
  }

  for key in 0..count {
    if queue.is_frozen(key) { queue.retry(key) }
  }

  finish_all(edit queue, now)
}

// Returns a queue that awaits the positions up to `count`.
fn restarted(count: Int) -> Work {
  var queue = Work.new()
  for position in 0..count { queue.add(position, [position], position) }
  Work.restore(Checkpoint.from_text(queue.checkpoint().to_text()))
}

fn all_restored(count: Int, now: MonotonicTime) -> Int {
  var queue = restarted(count)
  for position in 0..count { queue.add(position, [position], position) }
  finish_all(edit queue, now)
}

fn all_written_off(count: Int, _now: MonotonicTime) -> Int {
  var queue = restarted(count)
  for position in reverse 0..count { queue.write_off(position) }
  queue.resume_position()
}

// Only the last two messages are left, one of them awaited, so the others mustn't slow a
// checkpoint.
fn checkpoints_after_a_backlog(count: Int, now: MonotonicTime) -> Int {
  var queue = restarted(count + 2)
  for position in 0..count { queue.add(position, [position], position) }
  _ = finish_all(edit queue, now)
  queue.add(count, [], count)

  var taken = 0
  for _ in 0..count {
    if queue.checkpoint().positions() == [count, count + 1] { taken += 1 }
  }

  taken
}

// The newer half is hurried, newest first, and has to be lent before the older half.
fn half_hurried(count: Int, now: MonotonicTime) -> Int {
  var queue = Work.new(0, Options { timeout: 10s, max_attempts: 2 }), finished = 0
  for position in 0..count { queue.add(position, [position], position) }
  for position in reverse count / 2..count { queue.hurry(position) }
  while queue.lend(now) is some(loan) {
    expected = (count / 2 + finished) % count
    if loan.position != expected { fail OutOfTurn { lent: loan.position, expected } }
    queue.finish(loan.receipt)
    finished += 1
  }

  finished
}

// The newer half is urgent but waits for the older half, so `lend` mustn't look through it.
fn urgent_but_waiting(count: Int, now: MonotonicTime) -> Int {
  var queue = Work.new()
  for position in 0..count { queue.add(position, [0], position) }
  for position in count / 2..count { queue.hurry(position) }
  finish_all(edit queue, now)
}

// Returns the time that a load of `count` jobs takes to run `repeats` times.
fn time<E>(
  load: Str,
  count: Int,
  repeats: Int,
  run: fn(Int, MonotonicTime) -> Int fails E,
) -> Duration fails E | WrongCount {
  start = Clock.monotonic()
  for _ in 0..repeats {
    done = run(count, start)
    if done != count { fail WrongCount { load, done, count } }
  }

  Clock.monotonic() - start
}

// Compares one large load with as many jobs in small loads.
fn measure<E>(load: Str, run: fn(Int, MonotonicTime) -> Int fails E)
    fails E | WrongCount | TooSlow {
  in_small_loads = time(load, small, large / small, run)
  in_one_load = time(load, large, 1, run)
  slowdown = in_one_load / in_small_loads
  if slowdown >= max_slowdown { fail TooSlow { load, slowdown } }
  Console.print(
    "{load}: {ns_each(in_one_load)} ns each, or {ns_each(in_small_loads)} in small loads"
  )
}

fn ns_each(total: Duration) -> Int { total.micros() * 1000 / large }

fn main() {
  measure("a steady stream", steady)
  measure("a backlog on one key", (count, now) => backlog(count, now, _ => [0]))
  measure("a backlog on separate keys", (count, now) => backlog(count, now, p => [p]))
  measure("a chain of keys", (count, now) => backlog(count, now, p => [p, p + 1]))
  measure("one message with every key", wide)
  measure("every loan times out", all_time_out)
  measure("past a frozen key", past_a_frozen_key)
  measure("every message is set aside and retried", all_set_aside)
  measure("a backlog is saved and restored", all_restored)
  measure("a backlog is saved and written off", all_written_off)
  measure("checkpoints after a backlog has finished", checkpoints_after_a_backlog)
  measure("half of a backlog is hurried", half_hurried)
  measure("urgent messages wait behind a backlog", urgent_but_waiting)

  // A million messages have to take a few seconds at most.
  load = "half of a million messages are hurried"
  took = time(load, 1_000_000, 1, half_hurried)
  if took > 10s { fail TookTooLong { load, took } }
  Console.print("{load}: {took.ms()} ms in all")
}
