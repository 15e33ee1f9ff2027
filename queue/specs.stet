// The claims are written in these terms. A message that has finished has no keys and no status.

part of keylanes

pub spec fn Queue.is_awaited(self, position: Int) -> Bool { @awaiting.has(position) }

pub spec fn Queue.awaits_before(self, position: Int) -> Bool {
  any earlier: Int { earlier < position and @is_awaited(earlier) }
}

// A message is unfinished while it's in the queue, or is awaited.
pub spec fn Queue.is_unfinished(self, position: Int) -> Bool {
  @has(position) or @is_awaited(position)
}

// This is the earlier name of `is_unfinished`. It stays because users' own claims may have it.
pub spec fn Queue.is_outstanding(self, position: Int) -> Bool { @is_unfinished(position) }

// The source has been read past this position, and there's nothing left to do there.
pub spec fn Queue.has_finished(self, position: Int) -> Bool {
  (position < @next_position or position < @restored_end) and not @is_unfinished(position)
}

pub spec fn Queue.awaits_the_same_except(self, other: Queue<K, T>, position: Int) -> Bool {
  every p: Int {
    p == position or @awaiting.attempts(p) == other.awaiting.attempts(p)
  }
}

pub spec fn Queue.is_restored_from(self, checkpoint: Checkpoint) -> Bool {
  @next_position == checkpoint.resume_position()
    and @restored_end == checkpoint.end
    and @size() == 0
    and every p: Int {
      not @has(p) and @awaiting.attempts(p) == checkpoint.attempts(p)
    }
}

// A message's status once the loans that are overdue have been taken back.
pub spec fn Queue.status_at(self, position: Int, now: MonotonicTime) -> Status? {
  if @deadline(position) is some(deadline) and deadline <= now {
    @status_after_failure(position)
  } else {
    @status(position)
  }
}

pub spec fn Queue.status_after_failure(self, position: Int) -> Status {
  if @attempts(position) == @options.max_attempts { :set_aside } else { :ready }
}

pub spec fn Queue.has_key(self, position: Int, key: K) -> Bool { @order.has_key(position, key) }

pub spec fn Queue.share_a_key(self, a: Int, b: Int) -> Bool {
  any key: K { @has_key(a, key) and @has_key(b, key) }
}

pub spec fn Queue.is_behind_another(self, position: Int) -> Bool {
  any earlier: Int { earlier < position and @share_a_key(earlier, position) }
}

// Of two messages that are both ready, `a` is lent before `b`.
pub spec fn Queue.goes_before(self, a: Int, b: Int) -> Bool {
  (@is_urgent(a) and not @is_urgent(b)) or (@is_urgent(a) == @is_urgent(b) and a < b)
}

// Both queues have the same message at a position, with the same keys, or neither has one.
pub spec fn Queue.has_same_message(self, other: Queue<K, T>, position: Int) -> Bool {
  identical(@message(position), other.message(position))
    and identical(@keys(position), other.keys(position))
    and every key: K { @has_key(position, key) == other.has_key(position, key) }
}

pub spec fn Queue.has_same_messages(self, other: Queue<K, T>) -> Bool {
  every position: Int { @has_same_message(other, position) }
}

pub spec fn Queue.has_same_standing(self, other: Queue<K, T>, position: Int) -> Bool {
  @status(position) == other.status(position)
    and @attempts(position) == other.attempts(position)
    and @deadline(position) == other.deadline(position)
}

// A message is as it was before, except that it may have stopped waiting.
pub spec fn Queue.is_same_or_cleared(self, before: Queue<K, T>, position: Int) -> Bool {
  @has_same_message(before, position)
    and @attempts(position) == before.attempts(position)
    and (@has_same_standing(before, position)
      or (before.status(position) == :waiting and @status(position) == :ready))
}

// A message stands as it did before, except that its loan has been taken back if it was overdue.
pub spec fn Queue.has_aged(self, before: Queue<K, T>, position: Int, now: MonotonicTime) -> Bool {
  @status(position) == before.status_at(position, now)
    and @attempts(position) == before.attempts(position)
    and (@status(position) != :on_loan or @deadline(position) == before.deadline(position))
}

// This is true of every receipt that the queue has given out, and of none that it will give out.
pub spec fn Queue.has_issued(self, receipt: Receipt) -> Bool { @loans.may_have_issued(receipt) }
