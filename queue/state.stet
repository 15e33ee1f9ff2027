// The queue's fields, and the claims that every call keeps, rule by rule. What one call does is
// claimed on that call, and proved.stet shows what follows over any run of calls.

part of keylanes

type Entry<T: Owned> { message: T, attempts: Int }

// K is the type of the keys, and T of the messages.
pub type Queue<K: Key + Copy + Owned, T: Copy + Owned> {
  pub readonly options: Options,
  pub readonly next_position: Int,  // The least position that `add` accepts.
  entries: Map<Int, Entry<T>>,
  order: Order<K>,
  positions: Positions,  // The positions of `entries`, in order.
  ready: Ready,
  loans: Loans,
  aside: Positions,
  restored_end: Int,  // The end of the checkpoint that it was restored from, or else its start.
  awaiting: Tally,    // That checkpoint's unfinished messages, until they're added again.
}
  // Bookkeeping: the fields have the same messages, and no message has two statuses.
  claim every p: Int { @order.has(p) == @has(p) and @positions.has(p) == @has(p) }
  claim every p: Int { not (@ready.has(p) and @loans.has(p)) }
  claim every p: Int { not (@aside.has(p) and (@ready.has(p) or @loans.has(p))) }

  // Order: a message waits exactly while an earlier one shares a key with it.
  claim every p: Int {
    @order.is_clear(p) == (@ready.has(p) or @loans.has(p) or @aside.has(p))
  }
  // Whichever call lets it go, it was on loan or set aside, and overtakes nothing on its keys.
  claim every pub method {
    every p: Int {
      if (old self).has(p) and not @has(p) {
        (old self).status(p) is some(:on_loan | :set_aside) and not (old self).is_behind_another(p)
      }
    }
  }

  // No loss: only `finish` and `discard` let a message go, or the resume position move past one.
  claim every pub method except [finish, discard] {
    every p: Int {
      if (old self).has(p) { @has_same_message(old self, p) and @resume_position() <= p }
    }
  }
  claim every pub method except [add, finish, discard] { @size() == (old self).size() }

  // Attempts: a message is set aside once it has used them up, and no sooner.
  claim every p, entry in @entries {
    0 <= entry.attempts <= @options.max_attempts
      and (@loans.has(p) or @aside.has(p) == (entry.attempts == @options.max_attempts))
  }

  // Receipts: no call changes the id or the options that loans are made with, or revives a receipt.
  claim every pub method { @id() == (old self).id() and @options == old @options }
  claim every pub method {
    every receipt: Receipt {
      if (old self).has_issued(receipt) {
        @has_issued(receipt) and ((old self).is_open(receipt) or not @is_open(receipt))
      }
    }
  }
  // A receipt is good for as long as its attempt lasts.
  claim every pub method {
    every receipt: Receipt {
      if (old self).is_open(receipt) and @status(receipt.position) == :on_loan {
        @is_open(receipt) or @attempts(receipt.position) != (old self).attempts(receipt.position)
      }
    }
  }

  // Positions: the resume position never moves back.
  claim every pub method { @resume_position() >= (old self).resume_position() }
  // Every message is before the next position, and only `add` moves that, so nothing is skipped.
  claim every p: Int {
    if @has(p) { p < @next_position }
  }
  claim every pub method except [add] { @next_position == old @next_position }

  // Restarts: an awaited message is yet to be added, and is before the checkpoint's end.
  claim every p: Int {
    if @is_awaited(p) { p >= @next_position }
  }
  claim @awaiting.fits_before(@restored_end)
  claim every pub method { @restored_end == old @restored_end }
  // Only these two calls end the wait for a message, and nothing changes its saved attempts.
  claim every pub method except [add, write_off] { identical(@awaiting, old @awaiting) }
  // A message that has finished, in this queue or before its checkpoint, never comes back.
  claim every pub method {
    every p: Int {
      if (old self).has_finished(p) { @has_finished(p) }
    }
  }
  // Only these three calls count an unfinished message as finished.
  claim every pub method except [finish, discard, write_off] {
    every p: Int {
      if (old self).is_unfinished(p) { @is_unfinished(p) }
    }
  }

  // Urgency: only a message that's in the queue is urgent.
  claim every p: Int {
    if @is_urgent(p) { @has(p) }
  }
  // It stays urgent for as long as it's there, and only `hurry` makes one urgent.
  claim every pub method except [hurry] {
    every p: Int { @is_urgent(p) == ((old self).is_urgent(p) and @has(p)) }
  }
