// The private steps that the queue's calls are made of.

part of keylanes

// Returns the position after this one, if a message may be added here.
fn Queue.check_position(self, position: Int) -> Int fails BadPosition {
  if position < @next_position { fail :out_of_order }
  next_position = position.checked_add(1) else fail :too_large
  if @awaiting.oldest() is some(oldest) and oldest < position { fail :beyond_awaited(oldest) }
  next_position
}

// Ends any wait for a message, and returns the attempts that it had used by the checkpoint. Returns
// none if it had finished by then.
fn Queue.settle_with_checkpoint(edit self, position: Int) -> Int? {
  if position < @restored_end { @awaiting.remove(position) } else { 0 }
}

// Puts a message after all the others. If it has to wait, it loses its saved attempts.
fn Queue.place(edit self, position: Int, take keys: List<K>, take message: T, saved_attempts: Int) {
  proved require position < @next_position and saved_attempts >= 0
  proved require every p: Int {
    if @has(p) { p < position }
  }

  is_clear = @order.add(position, keys)
  attempts = if is_clear { min(saved_attempts, @options.max_attempts) } else { 0 }
  @entries.put(position, Entry { message, attempts })
  @positions.add(position)
  if is_clear {
    make_ready_or_set_aside(edit @ready, edit @aside, position, attempts, @options)
  }
}

// Ends a loan that has failed.
fn Queue.take_back(edit self, position: Int) {
  proved require @loans.has(position)

  @loans.close(position)
  prove @entries.has(position)  // This rules out the panic.
  attempts = @entry(position).attempts
  make_ready_or_set_aside(edit @ready, edit @aside, position, attempts, @options)
}

// A message that waits for nothing is ready, unless it has used up its attempts. This isn't a
// method, since the queue's claims don't hold until the message is in one of the two sets.
fn make_ready_or_set_aside(
  edit ready: Ready,
  edit aside: Positions,
  position: Int,
  attempts: Int,
  options: Options,
) {
  if attempts >= options.max_attempts { aside.add(position) } else { ready.add(position) }
}

// Forgets a message, and makes ready the ones that were waiting only for it.
fn Queue.remove(edit self, position: Int) -> T {
  proved require @loans.has(position) or @aside.has(position)

  @loans.close(position)
  @aside.remove(position)
  @positions.remove(position)
  @ready.forget(position)
  @ready.add_all(@order.remove(position))
  prove @entries.has(position)  // This rules out the panic.
  entry = @entries.swap_remove(position) else panic("a message that was lent has an entry")
  entry.message
}

// A user's release checks generic code's guards without its claims, and would reject a plain index.
// So this panics explicitly, and each caller proves that it won't.
fn Queue.entry(self, position: Int) -> edit Entry<T> {
  @entries.get(position) else panic("a message in the queue has an entry")
}

// Says why a receipt that isn't open is refused.
fn Queue.receipt_refusal(self, receipt: Receipt) -> LoanEnded {
  LoanEnded { position: receipt.position, is_foreign: receipt.queue_id != @id() }
}

// Returns how far the source has been read, by this queue or by those before it.
fn Queue.end(self) -> Int { max(@restored_end, @next_position) }
