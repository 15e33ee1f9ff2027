// Tests of README.md's first example, in simulated time. test/readme.sh puts them beside it.

import sim
import system { FakeLog, FakeStdout }
import /test/readme/stage { Label, Stage }

// How often a message's work fails before it succeeds. Five is every try that it should get.
type Failures = Int where 0 <= it <= 5

type Message { keys: List<Label>, failures: Failures = 0 }

// Times are counted from the start of the run.
shared type Script {
  messages: List<Message>,
  start: MonotonicTime,
  outage: (Duration, Duration) = (0s, 0s),
  work_takes: Duration = 0s,
  tries: Map<Int, List<Duration>> = Map(),
  done: List<Int> = [],
}

Script is Stage {
  fn size(self) -> Size { @messages.size }

  fn keys(self, position: Int) -> List<Text> { @messages[position].keys.map(key => "{key.name}") }

  fn try_work(edit self, position: Int) -> Bool {
    now = Clock.monotonic() - @start
    @tries.get_or_insert(position, []).push(now)
    Sim.delay(@work_takes.ms())
    if @outage.0 <= now < @outage.1 { return false }
    if @tries[position].size <= @messages[position].failures { return false }
    @done.push(position)
    true
  }
}

type Run { tries: Map<Int, List<Duration>>, done: List<Int>, printed: Text }

fn run(take script: Script) -> Run {
  var stdout = FakeStdout.new()
  with Stage = edit script, Console = edit stdout, Log = FakeLog.new() { example() }
  Run { tries: script.tries, done: script.done, printed: stdout.out.utf8_lossy() }
}

test "a message that always fails is tried five times, and holds up only its own key" {
  messages: List<Message> = [
    Message { keys: [:a, :b], failures: 5 },
    Message { keys: [:b] },
    Message { keys: [:c] },
  ]

  ran = run(Script { messages, start: Clock.monotonic() })
  expect ran.tries[0] == [0s, 1s, 2s, 3s, 4s] and not ran.tries.has(1) and ran.tries[2] == [0s]
  expect ran.printed == "set aside: [0], resume from: 0\n"
}

test "each message is tried as soon as its keys are free, and then once a second" (
  messages: List<Message>,
) {
  var tries = Map<Int, List<Duration>>(), done_at = Map<Int, Duration>()
  var aside = List<Int>()
  for position, message in messages {
    ahead = List.filled_by(position, earlier => earlier)
      .filter(earlier => messages[earlier].keys.any(key => message.keys.has(key)))

    if not ahead.all(earlier => done_at.has(earlier)) { continue }
    free_at = ahead.map(earlier => done_at[earlier]).max() else 0s
    tries[position] = List.filled_by(min(message.failures + 1, 5), n => free_at + n * 1s)
    if message.failures == 5 {
      aside.push(position)
    } else {
      done_at[position] = free_at + message.failures * 1s
    }
  }

  ran = run(Script { messages, start: Clock.monotonic() })
  expect ran.tries == tries
  expect ran.printed == "set aside: {aside}, resume from: {aside.first() else messages.size}\n"
}

type Millis = Int where 0 <= it < 4000

test "any outage that's shorter than four seconds is survived" (
  keys: List<List<Label>>,
  begins: Millis,
  lasts: Millis,
  work_takes: Millis,
) {
  ran = run(Script {
    messages: keys.map(labels => Message { keys: labels }),
    start: Clock.monotonic(),
    outage: (begins * 1ms, (begins + lasts) * 1ms),
    work_takes: work_takes * 1ms,
  })

  expect ran.done.sorted() == List.filled_by(keys.size, position => position)
  expect ran.printed == "set aside: [], resume from: {keys.size}\n"
}

test "the pause begins when the work fails, however long that took" {
  work_takes = each(300ms, 2s, 45s)
  messages: List<Message> = [Message { keys: [], failures: 1 }]
  ran = run(Script { messages, start: Clock.monotonic(), work_takes })
  expect ran.tries[0] == [0s, work_takes + 1s] and ran.done == [0]
}
