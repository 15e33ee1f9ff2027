// Several tasks share one queue. They're slow, fail and go silent, and a witness checks the rules
// from what they see.

import keylanes { Checkpoint, Loan, Options, Queue }
import sim
import tasks

// A message's letters are its keys. Every attempt at the one that has an x fails.
const source: List<Text> = ["a", "b", "ab", "cx", "a", "", "cd", "b", "d", "e", "ea", "bb"]
const linked_to_x = [3, 6, 8]
const timeout = 1s

// No message but the one that has an x fails this often.
const max_attempts = 3

const options = Options { timeout, max_attempts }

shared port Work = Queue<u8, Text> {
  add,
  lend,
  finish,
  give_back,
  size,
  set_aside,
  resume_position,
  checkpoint,
  awaited,
  write_off,
  has,
  hurry,
  is_urgent,
}

shared port Witness = Observations { lent, given_back, finished, resumed_from, has_finished }

type Observations { deadlines: Map<Int, MonotonicTime> = Map(), done: Set<Int> = Set() }

fn share_a_key(a: Int, b: Int) -> Bool { source[a].bytes.any(key => source[b].bytes.has(key)) }

fn Observations.lent(edit self, position: Int, now: MonotonicTime) {
  expect not @done.has(position)
  for other, deadline in @deadlines {
    if other == position or share_a_key(other, position) { expect deadline <= now }
  }

  @deadlines[position] = now + timeout
}

fn Observations.given_back(edit self, position: Int) { @deadlines.swap_remove(position) }

fn Observations.finished(edit self, position: Int) {
  for earlier in 0..position {
    if share_a_key(earlier, position) { expect @done.has(earlier) }
  }

  expect @done.add(position)
  @deadlines.swap_remove(position)
}

fn Observations.resumed_from(self, position: Int) {
  for earlier in 0..position { expect @done.has(earlier) }
}

fn Observations.has_finished(self, position: Int) -> Bool { @done.has(position) }

fn read_source() {
  for position, message in source {
    expect Work.add(position, message.bytes, message) == :queued
    _ = tasks.sleep(Sim.below(3) * 100ms)

    // The source repeats itself, and the message mustn't get in again even if it has finished.
    expect Work.add(position, message.bytes, message) fails :out_of_order
  }

  expect Work.add(Int.max_value(), [], "") fails :too_large
}

fn run_worker(until: MonotonicTime) {
  loop {
    now = Clock.monotonic()
    if now >= until { return }
    if Work.lend(now) is some(loan) {
      Witness.lent(loan.position, now)
      handle(loan) catch _ {}  // A slow worker's answer may be refused.
      Witness.resumed_from(Work.resume_position())
    } else {
      _ = tasks.sleep(500ms)
    }
  }
}

fn handle(loan: Loan<Text>) {
  may_misbehave = loan.attempt < max_attempts
  _ = tasks.sleep(if may_misbehave { Sim.below(4) * 600ms } else { 10ms })
  if may_misbehave and Sim.below(4) == 0 { return }

  if loan.message.contains("x") or (may_misbehave and Sim.below(4) == 0) {
    Work.give_back(loan.receipt)
    Witness.given_back(loan.position)
  } else {
    Work.finish(loan.receipt)
    Witness.finished(loan.position)
  }
}

// Each test gets new ones, unless it names its own.
with Work = Queue<u8, Text>.new(0, options), Witness = Observations {}

// Simulates workers beside some other tasks. Whatever those do, the workers have to finish all that
// isn't linked to the frozen key, and nothing else.
fn race_workers(count: Size, others: fn()) {
  // A last attempt has to be on time, or its message would rightly be set aside.
  sim.set_max_delay(100ms)
  until = Clock.monotonic() + 60s
  simulate(() => {
    _ = tasks.all(others, () => tasks.map_index(count, _ => run_worker(until)))
  })

  for position in 0..source.size {
    expect Witness.has_finished(position) == not linked_to_x.has(position)
  }

  expect Work.set_aside() == [3] and Work.resume_position() == 3 and Work.size() == 3
  expect Work.awaited() == [] and Work.checkpoint().positions() == linked_to_x
}

test "workers that race keep the order, and finish all that isn't linked to a frozen key" {
  race_workers(4, read_source)
}

// Hurries messages at any stage. Each one that's accepted has to stay urgent until it finishes.
fn hurry_at_random() {
  var hurried = Set<Int>()
  for _ in 0..20 {
    position = Sim.below(source.size)
    if Work.has(position) {
      Work.hurry(position)
      hurried.add(position)
    } else {
      expect Work.hurry(position) fails keylanes.NotInQueue { .. }
    }

    _ = tasks.sleep(Sim.below(4) * 200ms)
    for earlier in hurried {
      expect Work.is_urgent(earlier) == not Witness.has_finished(earlier)
    }
  }
}

test "workers keep the order while other tasks hurry messages" {
  race_workers(2, () => { _ = tasks.all(read_source, hurry_at_random, hurry_at_random) })
}

const finished_before_the_crash = [1, 9]
const missing_from_the_source = 5

// The consumer crashed with every message but the last read, and several on loan.
fn restored_queue() -> Queue<u8, Text> {
  var queue = Queue<u8, Text>.new(0, options)
  for position in 0..source.size - 1 { queue.add(position, source[position].bytes, "") }
  while queue.lend(Clock.monotonic()) is some(loan) {
    if finished_before_the_crash.has(loan.position) { queue.finish(loan.receipt) }
  }

  Queue.restore(Checkpoint.from_text(queue.checkpoint().to_text()), options)
}

fn read_source_again() {
  for position, message in source {
    if position == missing_from_the_source { continue }
    if position == missing_from_the_source + 1 {
      expect Work.add(position, message.bytes, message) fails :beyond_awaited(position - 1)
      Work.write_off(missing_from_the_source)
      Witness.finished(missing_from_the_source)
      expect Work.write_off(missing_from_the_source) fails keylanes.NotAwaited { .. }
    }

    added = Work.add(position, message.bytes, message)
    expect (added == :passed_over) == finished_before_the_crash.has(position)
    _ = tasks.sleep(Sim.below(3) * 100ms)
  }
}

// Whenever a checkpoint is taken, it leaves out just the messages that have finished.
fn save_checkpoints() {
  for _ in 0..20 {
    checkpoint = Checkpoint.from_text(Work.checkpoint().to_text())
    for position in 0..source.size {
      is_left_out = position < checkpoint.end and checkpoint.attempts(position) is none
      expect is_left_out == Witness.has_finished(position)
    }

    _ = tasks.sleep(Sim.below(4) * 200ms)
  }
}

test "a reader, a saver and workers can share a restored queue"
    with Work = restored_queue(),
      Witness = Observations { done: Set.of(finished_before_the_crash) } {
  race_workers(4, () => { _ = tasks.all(read_source_again, save_checkpoints) })
}
