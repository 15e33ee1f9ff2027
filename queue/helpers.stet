// The private steps that the queue's calls are made of.

part of keylanes

// Ends a loan that has failed.
fn Queue.take_back(edit self, position: Int) {
  proved require @loans.has(position)

  @loans.close(position)
  prove @entries.has(position)  // This rules out the panic.
  is_used_up = @entry(position).attempts >= @options.max_attempts
  if is_used_up { @aside.add(position) } else { @ready.add(position) }
}

// Forgets a message, and makes ready the ones that were waiting only for it.
fn Queue.remove(edit self, position: Int) -> T {
  proved require @loans.has(position) or @aside.has(position)

  @loans.close(position)
  @aside.remove(position)
  @positions.remove(position)
  @ready.forget(position)
  @ready.add_all(@order.remove(position))
  prove @entries.has(position)  // This rules out the panic.
  entry = @entries.swap_remove(position) else panic("a message that was lent has an entry")
  entry.message
}

// A user's release checks generic code's guards without its claims, and would reject a plain index.
// So this panics explicitly, and each caller proves that it won't.
fn Queue.entry(self, position: Int) -> edit Entry<T> {
  @entries.get(position) else panic("a message in the queue has an entry")
}

// Says why a receipt that isn't open is refused.
fn Queue.receipt_refusal(self, receipt: Receipt) -> LoanEnded {
  LoanEnded { position: receipt.position, is_foreign: receipt.queue_id != @id() }
}

// Returns how far the source has been read, by this queue or by those before it.
fn Queue.end(self) -> Int { max(@restored_end, @next_position) }
