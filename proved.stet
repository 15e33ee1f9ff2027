// The rules that hold of every queue, whatever calls led to it. This file is only here for its
// proofs, and the package's users can't import it.

import ./keylanes

pub type Queue = keylanes.Queue<Text, Text>

pub proof fn loans_never_share_a_key(queue: Queue, a: Int, b: Int, key: Text) {
  require a != b, queue.has_key(a, key), queue.has_key(b, key)
  claim not (queue.status(a) == :on_loan and queue.status(b) == :on_loan)
}

pub proof fn a_message_waits_exactly_when_it_is_behind_another(queue: Queue, position: Int) {
  require queue.has(position)
  claim (queue.status(position) == :waiting) == queue.is_behind_another(position)
}
