// Saving how far the queue has got, and carrying on from there.

part of keylanes

// Returns the position from which to read the source after a restart. Every message that was added
// before it has finished.
pub fn Queue.resume_position(self) -> Int {
  // It never passes a message that's unfinished, or one that has never been read.
  claim (result <= @next_position or result <= @restored_end) and every p: Int {
    if @is_unfinished(p) { result <= p }
  }

  // It's as far on as that allows.
  claim @is_unfinished(result) or (result >= @next_position and result >= @restored_end)

  @positions.oldest() else @awaiting.oldest() else @end()
}

// Returns what a new queue would need in order to carry on from here. An open loan counts as a used
// attempt, and a message that's still awaited keeps its attempts as they were saved.
pub fn Queue.checkpoint(self) -> Checkpoint {
  claim result.end == max(@restored_end, @next_position)
  claim result.resume_position() == @resume_position()
  claim every p: Int {
    result.attempts(p) == if @has(p) { @attempts(p) } else { @awaiting.attempts(p) }
  }

  var unfinished = copy @awaiting
  for position, entry in @entries {
    invariant every p: Int {
      unfinished.attempts(p)
        == if @has(p) and not _rest.has(p) { @attempts(p) } else { @awaiting.attempts(p) }
    }

    unfinished.put(position, entry.attempts)
  }

  checkpoints.make(@end(), unfinished)
}

// Returns a queue that carries on from a checkpoint, with a random id. Read the source again from
// its resume position. Each message that was unfinished is awaited until you add it. That includes
// any that finished after the checkpoint, so a key's older changes can be redone after its newer.
pub fn Queue.restore(checkpoint: Checkpoint, options: Options = Options {}) -> Queue<K, T>
    uses Random.bytes {
  claim result.is_restored_from(checkpoint) and result.options == options

  Queue.restore_with_id(random_id(Int.max_value()), checkpoint, options)
}

// Does the same without random numbers. As for `with_id`, the id has to be a new one.
pub fn Queue.restore_with_id(
  id: Int,
  checkpoint: Checkpoint,
  options: Options = Options {},
) -> Queue<K, T> {
  claim result.id() == id
  claim result.is_restored_from(checkpoint) and result.options == options

  var queue = Queue<K, T>.with_id(id, checkpoint.resume_position(), options)
  queue.restored_end = checkpoint.end
  queue.awaiting = checkpoints.unfinished_in(checkpoint)
  queue
}

// Returns the positions of the messages that are awaited, oldest first.
pub fn Queue.awaited(self) -> List<Int> {
  claim every p: Int { result.has(p) == @is_awaited(p) }
  claim every i in 1..result.size { result[i - 1] < result[i] }

  @awaiting.positions()
}

// Gives up on an awaited message that the source no longer has. It counts as finished.
pub fn Queue.write_off(edit self, position: Int) fails NotAwaited {
  claim succeeds == (old self).is_awaited(position)
  claim if fails NotAwaited { position: named } { named == position }
  claim if fails { identical(self, old self) } else { @has_finished(position) }
  claim @awaits_the_same_except(old self, position)
  claim identical(self, Queue { ..old self, awaiting: @awaiting })

  if not @awaiting.has(position) { fail NotAwaited { position } }
  _ = @awaiting.remove(position)
}
