// Compares the queue with a plain list of messages, which is searched from the start each time.

import keylanes { Added, Checkpoint, Options, Queue, Receipt, Status }
import random

const timeout = 3s
const first_limit = 2

type Label = Int where 0 <= it < 5
type Small = Int where 0 <= it < 4
type Limit = Int where 1 <= it <= 3

// A u8 picks a loan, counting back from the latest, or a message in the queue, or a position.
type Step =
  | add(Small, List<Label>)
  | lend
  | finish(u8)
  | give_back(u8)
  | set_deadline(u8, Small)
  | wait(Small)
  | reclaim
  | retry(u8)
  | discard(u8)
  | restart(Limit)
  | write_off(u8)
  | hurry(u8)

// Loans are numbered in the order that they're made.
type State = queued | lent(Int, MonotonicTime) | aside

type Message {
  position: Int,
  keys: List<Label>,
  attempts: Int = 0,
  state: State = :queued,
  is_urgent: Bool = false,
}

type Saved { position: Int, attempts: Int }

type Model {
  messages: List<Message> = [],
  next_position: Int = 0,
  max_attempts: Int = first_limit,
  awaited: List<Saved> = [],
  saved_end: Int = 0,
  first_loan: Int = 0,  // Any before this one were made before the last restart.
}

fn Model.unfinished(self) -> List<Saved> {
  @messages.map(message => Saved { position: message.position, attempts: message.attempts })
    + @awaited
}

fn Model.end(self) -> Int {
  if @saved_end > @next_position { @saved_end } else { @next_position }
}

fn Model.resume_position(self) -> Int {
  @unfinished().map(saved => saved.position).min() else @end()
}

fn Model.status(self, at: Int) -> Status {
  message = @messages[at]
  match message.state {
    :lent(_, _) => :on_loan
    :aside => :set_aside
    :queued => {
      is_behind = @messages[..at].any(earlier => earlier.keys.any(key => message.keys.has(key)))
      if is_behind { :waiting } else { :ready }
    }
  }
}

// Returns the index of the message that's lent next.
fn Model.next_to_lend(self) -> Int? {
  ready = List.filled_by(@messages.size, at => at).filter(at => @status(at) == :ready)
  ready.first_where(at => @messages[at].is_urgent) else ready.first()
}

fn Model.find_loan(self, number: Int) -> Int? {
  @messages.find_where(message => message.state is :lent(n, _) and n == number)
}

// Returns the oldest awaited position that a message at this one would overtake.
fn Model.awaited_before(self, position: Int) -> Int? {
  @awaited.first_where(saved => saved.position < position)?.position
}

// Adds a message that overtakes none that's awaited.
fn Model.add(edit self, position: Int, keys: [Label]) -> Added {
  @next_position = position + 1
  awaited_at = @awaited.find_where(saved => saved.position == position)
  if awaited_at is none and position < @saved_end { return :passed_over }

  @messages.push(Message { position, keys })
  if awaited_at is some(at) {
    saved = @awaited.remove(at)
    @restore_attempts(@messages.size - 1, saved.attempts)
  }

  :queued
}

// A message comes back from a checkpoint with its attempts, unless it has to wait.
fn Model.restore_attempts(edit self, at: Int, attempts: Int) {
  if @status(at) == :waiting { return }
  if attempts < @max_attempts {
    @messages[at].attempts = attempts
  } else {
    @messages[at].attempts = @max_attempts
    @messages[at].state = :aside
  }
}

fn Message.count_failure(edit self, max_attempts: Int) {
  @state = if @attempts < max_attempts { :queued } else { :aside }
}

fn Model.reclaim(edit self, now: MonotonicTime) {
  max_attempts = @max_attempts
  for edit message in @messages {
    if message.state is :lent(_, deadline) and deadline <= now {
      message.count_failure(max_attempts)
    }
  }
}

// The queue and its model, which take each step together.
type Pair {
  queue: Queue<Label, Text> = Queue.with_id(0, 0, Options { timeout, max_attempts: first_limit }),
  model: Model = Model {},
  receipts: List<Receipt> = [],
  now: MonotonicTime = MonotonicTime.distant_past(),
}

fn Pair.apply(edit self, step: Step) {
  match step {
    :add(gap, keys) => @add(@model.next_position + gap, keys)
    :lend => @lend()
    :wait(seconds) => @now += seconds * 1s
    :reclaim => {
      @queue.reclaim(@now)
      @model.reclaim(@now)
    }
    :finish(pick) => @answer(pick, :finish)
    :give_back(pick) => @answer(pick, :give_back)
    :set_deadline(pick, seconds) => @answer(pick, :set_deadline(@now + seconds * 2s))
    :retry(pick) => @thaw(pick, :retry)
    :discard(pick) => @thaw(pick, :discard)
    :restart(max_attempts) => @restart(max_attempts)
    :write_off(pick) => @write_off(@model.next_position - 1 + Int(pick) % 8)
    :hurry(pick) => @hurry(@model.next_position + 1 - Int(pick) % 16)
  }

  @compare()
}

fn Pair.add(edit self, position: Int, keys: [Label]) {
  text = "message {position}"
  if @model.awaited_before(position) is some(oldest) {
    expect @queue.add(position, keys, text) fails :beyond_awaited(oldest)
  } else {
    expect @queue.add(position, keys, text) == @model.add(position, keys)
  }
}

fn Pair.restart(edit self, max_attempts: Limit) {
  checkpoint = Checkpoint.from_text(@queue.checkpoint().to_text())
  @queue = Queue.restore_with_id(@queue.id() + 1, checkpoint, Options { timeout, max_attempts })
  @model = Model {
    next_position: @model.resume_position(),
    max_attempts,
    awaited: @model.unfinished(),
    saved_end: @model.end(),
    first_loan: @receipts.size,
  }
}

fn Pair.write_off(edit self, position: Int) {
  if @model.awaited.find_where(saved => saved.position == position) is some(at) {
    @queue.write_off(position)
    _ = @model.awaited.remove(at)
  } else {
    expect @queue.write_off(position) fails keylanes.NotAwaited { .. }
  }
}

fn Pair.hurry(edit self, position: Int) {
  if @model.messages.find_where(message => message.position == position) is some(at) {
    @queue.hurry(position)
    @model.messages[at].is_urgent = true
  } else {
    expect @queue.hurry(position) fails keylanes.NotInQueue { .. }
  }
}

fn Pair.lend(edit self) {
  lent = @queue.lend(@now)
  @model.reclaim(@now)
  at = @model.next_to_lend() else {
    expect lent is none
    return
  }

  edit message = @model.messages[at]
  message.attempts += 1
  message.state = :lent(@receipts.size, @now + timeout)

  loan = lent else panic("a ready message wasn't lent")
  expect loan.position == message.position and loan.message == "message {message.position}"
  expect loan.attempt == message.attempts and loan.deadline == @now + timeout
  @receipts.push(loan.receipt)
}

type Answer = finish | give_back | set_deadline(MonotonicTime)

// Answers a loan, which may have ended.
fn Pair.answer(edit self, pick: u8, answer: Answer) {
  if @receipts.is_empty() { return }
  number = @receipts.size - 1 - Int(pick) % @receipts.size
  at = @model.find_loan(number) else {
    @expect_answers_refused(number)
    return
  }

  receipt = @receipts[number]
  match answer {
    :finish => {
      @queue.finish(receipt)
      _ = @model.messages.remove(at)
    }
    :give_back => {
      @queue.give_back(receipt)
      @model.messages[at].count_failure(@model.max_attempts)
    }
    :set_deadline(deadline) => {
      @queue.set_deadline(receipt, deadline)
      @model.messages[at].state = :lent(number, deadline)
    }
  }
}

fn Pair.expect_answers_refused(edit self, number: Int) {
  receipt = @receipts[number]
  expect @queue.finish(receipt) fails refusal and @is_right(refusal, number)
  expect @queue.give_back(receipt) fails refusal and @is_right(refusal, number)
  expect @queue.set_deadline(receipt, @now) fails refusal and @is_right(refusal, number)
}

// Only the queue that made a loan can say that it has ended.
fn Pair.is_right(self, refusal: keylanes.LoanEnded, number: Int) -> Bool {
  position = @receipts[number].position
  words = if number < @model.first_loan {
    "this receipt for the message at {position} is from another queue"
  } else {
    "this loan of the message at {position} has already ended"
  }

  refusal.position == position and "{refusal}" == words
}

type Thaw = retry | discard

// Retries or discards a message, which may not be set aside.
fn Pair.thaw(edit self, pick: u8, thaw: Thaw) {
  if @model.messages.is_empty() { return }
  at = Int(pick) % @model.messages.size
  position = @model.messages[at].position
  if @model.messages[at].state is not :aside {
    @expect_thaws_refused(position)
    return
  }

  match thaw {
    :retry => {
      @queue.retry(position)
      @model.messages[at].state = :queued
      @model.messages[at].attempts = 0
    }
    :discard => {
      expect @queue.discard(position) == "message {position}"
      _ = @model.messages.remove(at)
    }
  }
}

fn Pair.expect_thaws_refused(edit self, position: Int) {
  expect @queue.retry(position) fails keylanes.NotSetAside { .. }
  expect @queue.discard(position) fails keylanes.NotSetAside { .. }
}

fn Pair.compare(self) {
  messages = @model.messages
  expect @queue.size() == messages.size
  expect @queue.resume_position() == @model.resume_position()
  expect @queue.next_position == @model.next_position
  expect @queue.awaited() == @model.awaited.map(saved => saved.position)
  for saved in @model.awaited { expect @queue.status(saved.position) is none }

  checkpoint = @queue.checkpoint()
  unfinished = @model.unfinished()
  expect checkpoint.end == @model.end()
  expect checkpoint.positions() == unfinished.map(saved => saved.position)
  for saved in unfinished { expect checkpoint.attempts(saved.position) == saved.attempts }

  for position in -1..=@model.end() + 1 {
    expect @queue.is_urgent(position)
      == messages.any(message => message.position == position and message.is_urgent)
  }

  var deadlines = List<MonotonicTime>()
  for at, message in messages {
    expect @queue.status(message.position) == @model.status(at)
    expect @queue.attempts(message.position) == message.attempts
    expect @queue.keys(message.position) is some(keys) and keys == message.keys
    if message.state is :lent(_, deadline) { deadlines.push(deadline) }
  }

  expect @queue.next_deadline() == deadlines.min()

  aside = messages.filter(message => message.state is :aside)
  expect @queue.set_aside() == aside.map(message => message.position)
  for key in 0..5 {
    expect @queue.is_frozen(key) == aside.any(message => message.keys.has(key))
  }
}

test "the queue agrees with a plain list" (steps: List<Step>) {
  var pair = Pair {}
  for step in steps { pair.apply(step) }
}

fn busy_step(edit rng: random.Rng) -> Step {
  pick = u8(rng.below(3))
  match rng.below(16) {
    0 | 1 => :add(rng.below(4), random_keys(edit rng))
    2..=6 => :lend
    7..=9 => :finish(pick)
    10 => :give_back(pick)
    11 => :set_deadline(pick, rng.below(4))
    12 => :wait(rng.below(4))
    13 => :reclaim
    14 => :retry(pick)
    else => :discard(pick)
  }
}

fn random_keys(edit rng: random.Rng) -> List<Label> {
  List.filled_by(rng.below(4), _ => Label(rng.below(5)))
}

// Generated lists of steps are short, so few of them freeze a key and then thaw it.
test "the queue agrees with a plain list over a long, busy run" {
  var pair = Pair {}, rng = random.new(each(1..=4))
  var retried = 0
  for _ in 0..2000 {
    step = busy_step(edit rng)
    aside_before = pair.queue.set_aside().size
    pair.apply(step)
    if step is :retry(_) and pair.queue.set_aside().size < aside_before { retried += 1 }
  }

  expect retried > 0
}

// Each restart has a new limit, and the messages come back with new keys.
test "the queue agrees with a plain list over a long run of restarts" {
  var pair = Pair {}, rng = random.new(each(1..=4))
  var set_aside_at_once = 0
  for _ in 0..4000 {
    step: Step = match rng.below(32) {
      0 => :restart(Limit(1 + rng.below(3)))
      1 => :write_off(u8(rng.below(8)))
      2..=5 => :add(0, random_keys(edit rng))
      else => busy_step(edit rng)
    }

    aside_before = pair.queue.set_aside().size
    pair.apply(step)
    if step is :add(_, _) and pair.queue.set_aside().size > aside_before { set_aside_at_once += 1 }
  }

  expect set_aside_at_once > 0
}

// Messages are hurried whatever their status, and some are urgent when the queue restarts.
test "the queue agrees with a plain list over a long run of hurrying" {
  var pair = Pair {}, rng = random.new(each(1..=4))
  var hurried_while = Set<Status>()
  for _ in 0..2000 {
    step: Step = match rng.below(64) {
      0 => :restart(Limit(1 + rng.below(3)))
      1..=8 => :add(0, random_keys(edit rng))
      9..=20 => :hurry(u8(rng.below(16)))
      else => busy_step(edit rng)
    }

    before = copy pair.model
    pair.apply(step)
    if step is not :hurry(_) { continue }
    for at, message in pair.model.messages {
      if message.is_urgent != before.messages[at].is_urgent { hurried_while.add(before.status(at)) }
    }
  }

  expect hurried_while.size == Status.all.size
}
