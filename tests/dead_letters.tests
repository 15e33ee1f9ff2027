// A consumer that shares its queue, and keeps each message that it gives up on.

import keylanes { Options, Queue }

shared port Work = Queue<Text, Text> {
  add,
  lend,
  give_back,
  set_aside,
  message,
  keys,
  discard,
  resume_position,
}

test "a message that's set aside can be saved before the resume position passes it"
    with Work = Queue<Text, Text>.new(0, Options { max_attempts: 1 }) {
  expect Work.add(0, ["ann", "bo"], "ann pays bo") == :queued
  loan = Work.lend(Clock.monotonic()) else panic("no message is ready")
  Work.give_back(loan.receipt)
  expect Work.set_aside() == [0]

  message = Work.message(0)
  keys = Work.keys(0)
  expect Work.resume_position() == 0

  _ = Work.discard(0)
  expect message == "ann pays bo" and keys is some(["ann", "bo"])
  expect Work.message(0) is none and Work.keys(0) is none and Work.resume_position() == 1
}
