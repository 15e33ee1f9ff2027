fn expect_round_trip(checkpoint: Checkpoint) {
  text = checkpoint.to_text()
  expect text.bytes.all(byte => ' ' <= byte <= '~')

  back = Checkpoint.from_text(text)
  expect back.end == checkpoint.end and back.positions() == checkpoint.positions()
  for position in back.positions() {
    expect back.attempts(position) == checkpoint.attempts(position)
  }
}

test "any checkpoint is printable, and reads back the same" (end: Int, pairs: List<(Int, Size)>) {
  var unfinished = Tally.new()
  for (position, attempts) in pairs {
    if position < end { unfinished.put(position, attempts) }
  }

  expect_round_trip(make(end, unfinished))
}

test "the least and greatest numbers read back the same" {
  var unfinished = Tally.new()
  unfinished.put(Int.min_value(), Int.max_value())
  unfinished.put(Int.max_value() - 1, 0)
  expect_round_trip(make(Int.max_value(), unfinished))
  expect_round_trip(make(Int.min_value(), Tally.new()))
}

test "a good checksum isn't enough, if no queue could have written the rest" {
  body = each(
    "",
    "keylanes2 5",
    "keylanes1 ",
    "keylanes1 5 ",
    "keylanes1 9223372036854775808",
    "keylanes1 5 0",
    "keylanes1 5 0:",
    "keylanes1 5 0:1:2",
    "keylanes1 5 0:-1",
    "keylanes1 5 5:0",
    "keylanes1 5 0:1 0:2",
  )

  expect Checkpoint.from_text(seal(body)) fails :unknown_format
}

test "each refusal of a text says what was wrong" {
  expect "{BadCheckpoint.damaged}" == "the checkpoint's text has been cut short or changed"
  expect "{BadCheckpoint.unknown_format}"
    == "the text isn't a checkpoint that this version of keylanes can read"
}
