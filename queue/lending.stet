// Lending messages, and answering their loans or taking them back.

part of keylanes

// Takes back the loans that are overdue, and then lends a message that's ready, if there is one.
// That's the oldest urgent one, or else the oldest. The loan has a copy of the message.
pub fn Queue.lend(edit self, now: MonotonicTime) -> Loan<T>? {
  claim every p: Int {
    if (old self).status_at(p, now) == :ready {
      result is some(loan) and (loan.position == p or @goes_before(loan.position, p))
    }
  }

  claim if result is some(loan) {
    (old self).status_at(loan.position, now) == :ready
      and @is_open(loan.receipt)
      and not (old self).has_issued(loan.receipt)
      and loan.receipt.position == loan.position
      and loan.receipt.queue_id == @id()
      and identical(some(loan.message), @message(loan.position))
      and loan.deadline == now + @options.timeout
      and @deadline(loan.position) == loan.deadline
      and @attempts(loan.position) == loan.attempt
      and (old self).attempts(loan.position) is some(before)
      and loan.attempt == before + 1
  }

  // Whatever the options, a loan isn't overdue as it's made, unless time has run out altogether.
  claim if result is some(loan) and now < MonotonicTime.distant_future() { now < loan.deadline }

  claim @has_same_messages(old self)
  claim every p: Int { result?.position == p or @has_aged(old self, p, now) }

  @reclaim(now)
  position = try @ready.pop()
  deadline = now + @options.timeout
  receipt = @loans.open(position, now, deadline)
  prove @entries.has(position)  // This rules out the panic.
  edit entry = @entry(position)
  entry.attempts += 1
  Loan { receipt, position, message: entry.message, attempt: entry.attempts, deadline }
}

// Answers a loan with success. The message is forgotten, and those behind it can go on.
pub fn Queue.finish(edit self, receipt: Receipt) fails LoanEnded {
  claim succeeds == (old self).is_open(receipt)
  claim if fails LoanEnded { position, .. } { position == receipt.position }
  claim if fails LoanEnded { is_foreign, .. } { is_foreign == (receipt.queue_id != @id()) }
  claim if fails { identical(self, old self) } else { not @has(receipt.position) }
  claim if succeeds { @size() == (old self).size() - 1 }

  // Messages that share a key finish in the order that they arrived.
  claim if succeeds { not (old self).is_behind_another(receipt.position) }
  claim every p: Int { p == receipt.position or @is_same_or_cleared(old self, p) }

  if not @is_open(receipt) { fail @receipt_refusal(receipt) }
  _ = @remove(receipt.position)
}

// Answers a loan with failure. The message is ready again, or is set aside if that was its last
// attempt. Either way it keeps its place on all its keys. There's no pause, so in an outage this
// uses up every attempt at once. To try again later, call `set_deadline` and don't answer.
pub fn Queue.give_back(edit self, receipt: Receipt) fails LoanEnded {
  claim succeeds == (old self).is_open(receipt)
  claim if fails LoanEnded { position, .. } { position == receipt.position }
  claim if fails LoanEnded { is_foreign, .. } { is_foreign == (receipt.queue_id != @id()) }
  claim if fails {
    identical(self, old self)
  } else {
    @status(receipt.position) == (old self).status_after_failure(receipt.position)
  }

  claim @attempts(receipt.position) == (old self).attempts(receipt.position)
  claim @has_same_messages(old self)
  claim every p: Int { p == receipt.position or @has_same_standing(old self, p) }

  if not @is_open(receipt) { fail @receipt_refusal(receipt) }
  @take_back(receipt.position)
}

// Moves a loan's deadline, either way. A worker that needs more time calls this before it's due.
pub fn Queue.set_deadline(edit self, receipt: Receipt, deadline: MonotonicTime) fails LoanEnded {
  claim succeeds == (old self).is_open(receipt)
  claim if fails LoanEnded { position, .. } { position == receipt.position }
  claim if fails LoanEnded { is_foreign, .. } { is_foreign == (receipt.queue_id != @id()) }
  claim if fails { identical(self, old self) } else { @deadline(receipt.position) == deadline }
  claim @is_open(receipt) == succeeds
  claim @has_same_messages(old self)
  claim @attempts(receipt.position) == (old self).attempts(receipt.position)
  claim every p: Int { p == receipt.position or @has_same_standing(old self, p) }

  if not @is_open(receipt) { fail @receipt_refusal(receipt) }
  @loans.set_deadline(receipt.position, deadline)
}

// Takes back each loan whose deadline has come, as if it had been given back. `lend` does this too.
pub fn Queue.reclaim(edit self, now: MonotonicTime) {
  claim terminates
  claim every p: Int { @has_aged(old self, p, now) }
  claim @has_same_messages(old self)

  while @loans.earliest() is some((deadline, position)) and deadline <= now {
    invariant every p: Int { @status_at(p, now) == (old self).status_at(p, now) }
    invariant every p: Int { not @loans.has(p) or @deadline(p) == (old self).deadline(p) }

    // Only the loans that are taken back lose their receipts.
    invariant every r: Receipt {
      @has_issued(r) == (old self).has_issued(r)
        and @is_open(r) == ((old self).is_open(r) and @loans.has(r.position))
    }

    // A message stays urgent through a timeout.
    invariant every p: Int { @is_urgent(p) == (old self).is_urgent(p) }

    // Messages only move from the loans to one of the other two sets.
    invariant identical(self, Queue { ..old self, ready: @ready, loans: @loans, aside: @aside })
    decreases @loans.count()

    @take_back(position)
  }
}

// Returns the earliest deadline of any loan, which is when an idle caller should next call `lend`.
pub fn Queue.next_deadline(self) -> MonotonicTime? {
  claim if result is not none {
    any p: Int { @deadline(p) == result }
  }

  claim every p: Int {
    if @deadline(p) is some(deadline) { result is some(next) and next <= deadline }
  }

  (deadline, _) = try @loans.earliest()
  deadline
}

// Returns when a message is due back, if it's on loan.
pub fn Queue.deadline(self, position: Int) -> MonotonicTime? { @loans.deadline(position) }

// Returns whether a loan can still be answered. An overdue one can, until it's taken back.
pub fn Queue.is_open(self, receipt: Receipt) -> Bool { @loans.is_open(receipt) }

// Returns the id that this queue's receipts have as their `queue_id`.
pub fn Queue.id(self) -> Int { @loans.queue_id }
