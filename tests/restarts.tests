// A consumer that crashes, and reads its source again from the position or the checkpoint that it
// last saved. Its workers outlive each crash, and answer whichever queue is there, with whatever
// receipt they hold. The checks use only what the workers saw, and no model of the queue.
// Order is counted from what was saved, so a message that finished since then is done again.

import keylanes { Checkpoint, Loan, Options, Queue }
import random

type Label = Int where 0 <= it < 3

// A u8 picks one of the loans that haven't been answered.
type Step =
  | write(List<Label>)
  | lend
  | finish(u8)
  | give_back(u8)
  | time_out
  | discard
  | save_position
  | save_checkpoint
  | read
  | crash

const options = Options { timeout: 1s, max_attempts: 2 }

// The loan's message is its position. `run` counts the crashes before it was made.
type Job { loan: Loan<Int>, run: Int }

// `done` has the messages that had finished when the checkpoint was taken.
type Snapshot { text: Text, done: Set<Int> }

// What a restart goes back to.
type Saved = position(Int) | checkpoint(Snapshot)

type Consumer {
  queue: Queue<Label, Int>,
  source: List<List<Label>> = [],  // The keys of the message at each position.
  saved: Saved = :position(0),
  run: Int = 0,
  done: Set<Int> = Set(),  // The messages that have finished, and won't be read again in this run.
  jobs: List<Job> = [],
  now: MonotonicTime = MonotonicTime.distant_past(),
}

fn Consumer.new() -> Consumer { Consumer { queue: Queue.new(0, options) } }

fn Consumer.apply(edit self, step: Step) {
  match step {
    :write(keys) => {
      @source.push(keys)
      @read()
    }
    :read => @read()
    :lend => if @queue.lend(@now) is some(loan) {
      expect not @done.has(loan.message)
      @jobs.push(Job { loan, run: @run })
    }
    :finish(pick) => @answer(pick, is_success: true)
    :give_back(pick) => @answer(pick, is_success: false)
    :time_out => @now += options.timeout
    :discard => for position in @queue.set_aside() { @record(@queue.discard(position)) }
    :save_position => @saved = :position(@queue.resume_position())
    :save_checkpoint => {
      @saved = :checkpoint(Snapshot { text: @queue.checkpoint().to_text(), done: @done })
    }
    :crash => @restart()
  }

  for position in 0..@queue.resume_position() { expect @done.has(position) }
}

fn Consumer.read(edit self) {
  position = @queue.next_position
  if position == @source.size { return }
  added = @queue.add(position, @source[position], position)
  expect (added == :passed_over) == @done.has(position)
}

fn Consumer.answer(edit self, pick: u8, is_success: Bool) {
  if @jobs.is_empty() { return }
  Job { loan, run } = @jobs.remove(Int(pick) % @jobs.size)
  is_accepted = {
    if is_success { @queue.finish(loan.receipt) } else { @queue.give_back(loan.receipt) }
    true
  } catch _ {
    false
  }

  if run != @run { expect not is_accepted }
  if run == @run and @now < loan.deadline { expect is_accepted }
  if is_accepted and is_success { @record(loan.message) }
}

fn Consumer.record(edit self, position: Int) {
  for earlier in 0..position {
    if @source[earlier].any(key => @source[position].has(key)) { expect @done.has(earlier) }
  }

  expect @done.add(position)
}

// This takes no time, so the new queue's loans can match the old one's in all but their queue.
fn Consumer.restart(edit self) {
  @run += 1
  match @saved {
    :position(start) => {
      @done.retain(position => position < start)
      @queue = Queue.new(start, options)
      for position in start..@source.size { @queue.add(position, @source[position], position) }
    }
    :checkpoint(snapshot) => {
      // The source is read again a step at a time, so the next checkpoint or crash may come first.
      @done = snapshot.done
      @queue = Queue.restore(Checkpoint.from_text(snapshot.text), options)
    }
  }
}

// Whatever went before, workers that answer then get through the whole source.
fn Consumer.drain(edit self) {
  while @queue.next_position < @source.size { @read() }
  @now += options.timeout
  @queue.reclaim(@now)
  for position in @queue.set_aside() { @queue.retry(position) }
  while @queue.lend(@now) is some(loan) {
    @queue.finish(loan.receipt)
    @record(loan.message)
  }

  expect @done.size == @source.size and @queue.resume_position() == @source.size
}

test "no message is skipped or reordered by crashes" (steps: List<Step>) {
  var consumer = Consumer.new()
  for step in steps { consumer.apply(step) }
  consumer.drain()
}

// `save` is the step by which this consumer saves.
fn busy_step(edit rng: random.Rng, save: Step) -> Step {
  pick = u8(rng.below(256))
  match rng.below(20) {
    0 | 1 => :write(List.filled_by(rng.below(3), _ => Label(rng.below(3))))
    2..=7 => :lend
    8..=12 => :finish(pick)
    13 | 14 => :give_back(pick)
    15 => :time_out
    16 => :discard
    17 | 18 => save
    else => :crash
  }
}

// Generated lists of steps are short, so few of them answer a loan from before a crash.
test "no message is skipped or reordered over a long run of crashes" {
  var consumer = Consumer.new(), rng = random.new(each(1..=8))
  for _ in 0..600 { consumer.apply(busy_step(edit rng, :save_position)) }

  expect consumer.saved is :position(start) and start > 0
  consumer.drain()
}

test "no message is skipped, reordered or done again over a long run of checkpoints" {
  var consumer = Consumer.new(), rng = random.new(each(1..=8))
  var saved_while_awaiting = 0
  for _ in 0..1000 {
    step: Step = if rng.below(4) == 0 { :read } else { busy_step(edit rng, :save_checkpoint) }
    if step is :save_checkpoint and consumer.queue.awaited().size > 0 { saved_while_awaiting += 1 }
    consumer.apply(step)
  }

  expect saved_while_awaiting > 0
  consumer.drain()
}
