// Tests of README.md's restart example, on a simulated disk. test/readme.sh puts them beside it.

import sim
import system { FakeDisk, FakeLog }
import tasks
import /test/readme/stage { Label, Stage }

// How often a message's work crashes the program before it succeeds.
type Crashes = Int where 0 <= it <= 3

type Message { keys: List<Text>, crashes: Crashes = 0 }

// `lent` has the messages whose work has begun in this run.
shared type Script { source: List<Message> = [], lent: List<Int> = [] }

Script is Stage {
  fn size(self) -> Size { @source.size }

  fn keys(self, position: Int) -> List<Text> { @source[position].keys }

  fn try_work(edit self, position: Int) -> Bool {
    @lent.push(position)
    @source[position].crashes == 0
  }
}

with Stage = Script {}, Log = FakeLog.new(), Fs, Disk, FileInfo, FileControl = FakeDisk.new()

// `code` is none if the run crashed.
data Run { lent: List<Int> = [], code: u8? = none, logged: List<Text> = [] }

fn run(source: [Message]) -> Run {
  sim.allow_panics(1)
  Stage.source = source
  Stage.lent = []
  Log.lines = []
  code = tasks.isolated(() => example()) catch tasks.StopReport { return Run { lent: Stage.lent } }
  Run { lent: Stage.lent, code, logged: Log.lines }
}

fn saved_checkpoint() -> Checkpoint { Checkpoint.from_text(io.read("checkpoint")) }

fn positions(count: Size) -> List<Int> { List.filled_by(count, position => position) }

// What should become of each message, over all the runs. It uses no queue.
type Model { messages: List<Message>, crashed: List<Int> = [], done: Set<Int> = Set() }

// The source has only its first `size` messages, and earlier runs have read up to `end`.
fn Model.run(edit self, size: Int, end: Int) -> Run {
  var expected = Run {}, held_keys = Set<Text>()
  for position in 0..max(size, end) {
    keys = @messages[position].keys
    if @done.has(position) { continue }
    if position >= size {
      expected.logged.push("awaited: {position}")
    } else if keys.any(key => held_keys.has(key)) {
      held_keys.extend(keys)
    } else if @crashed.count(crasher => crasher == position) == 3 {
      held_keys.extend(keys)
      expected.logged.push("set aside: {position}")
    } else {
      expected.lent.push(position)
      if @messages[position].crashes > 0 {
        @messages[position].crashes -= 1
        @crashed.push(position)
        return Run { lent: expected.lent }
      }

      @done.add(position)
    }
  }

  expected.code = if @done.size == max(size, end) { 0 } else { 1 }
  expected
}

type Lost = Int where 0 <= it <= 3
type Drawn = List<(List<Label>, Crashes)> where it.size <= 8

fn messages_of(drawn: Drawn) -> List<Message> {
  drawn.map(((keys, crashes)) => Message { keys: keys.map(key => "{key.name}"), crashes })
}

// The source has lost some messages from its end in each of the first runs, and then it's whole.
test "each run does all that it can, and succeeds only if nothing is left" (
  drawn: Drawn,
  was_read_ahead: Bool,
  losses: List<Lost>,
) {
  var model = Model { messages: messages_of(drawn) }
  var earlier = Queue<Text, Text>.new()
  if was_read_ahead {
    for position in 0..drawn.size { earlier.add(position, [], "") }
  }

  save(earlier)
  for lost in losses + List.filled(1 + drawn.sum(message => message.1), Lost(0)) {
    size = max(drawn.size - lost, 0)
    end = saved_checkpoint().end
    ran = run(model.messages[..size])
    expect ran == model.run(size, end)
    if ran.code is not none {
      unfinished = positions(max(size, end)).filter(position => not model.done.has(position))
      expect saved_checkpoint().positions() == unfinished
    }
  }
}

// A log cuts a long value short, so one line couldn't hold them all.
test "every stuck position is named, however many there are" {
  var earlier = Queue<Text, Text>.new(0, options)
  for position in 0..2000 { earlier.add(position, [], "") }
  while earlier.lend(Clock.monotonic()) is some(loan) and loan.position < 1000 {
    earlier.give_back(loan.receipt)
  }

  save(earlier)
  logged = positions(2000).map(p => if p < 1000 { "set aside: {p}" } else { "awaited: {p}" })
  expect run(List.filled(1000, Message { keys: [] })) == Run { code: 1, logged }
}

fn saved_texts() -> List<List<u8>> { Disk.write_at.calls.map(call => call.args.data) }

test "4,000 healthy messages are each done once, and under 1 MB is saved" {
  set_time_limit(120s)
  key_count = each(1, 4000)
  source = positions(4000).map(position => Message { keys: ["{position % key_count}"] })
  expect run(source) == Run { lent: positions(4000), code: 0 }
  expect saved_texts().size >= 4000
  expect saved_texts().sum(text => text.size) < 1_000_000
}

// A save costs time and text for each message that it lists.
test "a save lists at most one message that isn't stuck" (drawn: Drawn) {
  var model = Model { messages: messages_of(drawn) }
  for _ in 0..=model.messages.sum(message => message.crashes) {
    ran = run(model.messages)
    expect ran == model.run(drawn.size, 0)
  }

  for text in saved_texts() {
    expect Checkpoint.from_text(text).positions().count(position => model.done.has(position)) <= 1
  }
}
