// Making a queue, and adding messages to it.

part of keylanes

// Returns an empty queue, for a source that will be read from `start` on. It gets a random id, so
// that it refuses the receipts of other queues.
pub fn Queue.new(start: Int = 0, options: Options = Options {}) -> Queue<K, T> uses Random.bytes {
  claim result.next_position == start and result.options == options and result.size() == 0
  claim every p: Int { not result.is_unfinished(p) }
  claim result.end() == start

  Queue.with_id(random_id(Int.max_value()), start, options)
}

// Does the same without random numbers. Two queues that have the same id can mistake each other's
// receipts for their own, so give each a new one, even if it replaces another.
pub fn Queue.with_id(id: Int, start: Int = 0, options: Options = Options {}) -> Queue<K, T> {
  claim result.id() == id
  claim result.next_position == start and result.options == options and result.size() == 0
  claim every p: Int { not result.is_unfinished(p) }
  claim result.end() == start

  Queue {
    options,
    next_position: start,
    entries: Map(),
    order: Order.new(),
    positions: Positions.new(),
    ready: Ready.new(),
    loans: Loans.new(id),
    aside: Positions.new(),
    restored_end: start,
    awaiting: Tally.new(),
  }
}

// Adds the message that's at a position in the source. Positions have to rise, and may have gaps.
// After a restore, they can't skip one that's awaited, and any other message before the
// checkpoint's end is passed over.
pub fn Queue.add(edit self, position: Int, take keys: List<K>, take message: T) -> ignorable Added
    fails BadPosition {
  claim succeeds
    == (old @next_position <= position < Int.max_value() and not (old self).awaits_before(position))
  claim (fails :out_of_order) == (position < old @next_position)
  claim (fails :too_large) == (position == Int.max_value())
  claim if fails :beyond_awaited(oldest) { @is_awaited(oldest) and not @awaits_before(oldest) }
  claim if fails { identical(self, old self) }
  claim if succeeds {
    @next_position == position + 1
      and (result == :passed_over) == (old self).has_finished(position)
      and not @is_awaited(position)
  }

  claim if succeeds and result == :passed_over {
    not @has(position) and @size() == (old self).size()
  }

  claim if succeeds and result == :queued {
    identical(@message(position), some(old message))
      and (@keys(position) is some(kept) and identical(kept, old keys))
      and (every key: K { @has_key(position, key) == (old keys).has(key) })
      and @size() == (old self).size() + 1
  }

  spec saved = old @awaiting.attempts(position) else 0

  claim if succeeds and result == :queued {
    if @is_behind_another(position) {
      @status(position) == :waiting and @attempts(position) == 0
    } else if saved >= @options.max_attempts {
      @status(position) == :set_aside and @attempts(position) == @options.max_attempts
    } else {
      @status(position) == :ready and @attempts(position) == saved
    }
  }

  claim @awaits_the_same_except(old self, position)
  claim every p: Int {
    p == position or (@has_same_message(old self, p) and @has_same_standing(old self, p))
  }

  next_position = @check_position(position)
  settled = @settle_with_checkpoint(position)
  @next_position = next_position  // Even a message that's passed over counts as added.
  saved_attempts = settled else return :passed_over
  @place(position, keys, message, saved_attempts)
  :queued
}
