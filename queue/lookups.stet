// Looking up the messages that are in the queue.

part of keylanes

// Returns the number of messages in the queue. One that's awaited isn't in it yet.
pub fn Queue.size(self) -> Size {
  claim (result == 0) == every p: Int { not @has(p) }

  @entries.size
}

// Returns whether the queue has a message at a position. That's false of one that's awaited.
pub fn Queue.has(self, position: Int) -> Bool { @entries.has(position) }

// Returns where a message stands, if it's in the queue.
pub fn Queue.status(self, position: Int) -> Status? {
  if not @has(position) { return none }
  if @loans.has(position) { return :on_loan }
  if @aside.has(position) { return :set_aside }
  if @ready.has(position) { :ready } else { :waiting }
}

// Returns a copy of a message, since a borrow couldn't be returned through a shared port.
pub fn Queue.message(self, position: Int) -> T? { @entries.get(position)?.message }

// Returns a copy of a message's keys, as they were added.
pub fn Queue.keys(self, position: Int) -> List<K>? {
  claim (result is not none) == @has(position)
  claim every key: K {
    @has_key(position, key) == (result is some(keys) and keys.has(key))
  }

  @order.keys(position)
}

// Returns how many of its attempts a message has used, counting an open loan and any that it kept
// from a checkpoint. `retry` starts the count again.
pub fn Queue.attempts(self, position: Int) -> Int? { @entries.get(position)?.attempts }
