import system { FakeLog, FakeStdout }

test "the lost transfer comes back, and the frozen ones go in order once they're retried" {
  var stdout = FakeStdout.new()
  code = with Console = edit stdout, Log = FakeLog.new() { main() }
  expect code == 0
  expect stdout.out.utf8_lossy().lines() == [
    "0: ann to bo, attempt 1: no answer",
    "1: cy to di, attempt 1: failed",
    "5: gus to hal, attempt 1: done",
    "1: cy to di, attempt 2: failed",
    "0: ann to bo, attempt 2: done",
    "2: bo to ann, attempt 1: done",
    "set aside: [1], resume from: 1",
    "1: cy to di, attempt 1: done",
    "3: di to ed, attempt 1: done",
    "4: ed to flo, attempt 1: done",
    "set aside: [], resume from: 6",
  ]
}
