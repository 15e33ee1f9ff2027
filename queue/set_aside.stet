// Messages that have used up their attempts, and the keys that they freeze.

part of keylanes

// Returns the positions of the messages that are set aside, oldest first.
pub fn Queue.set_aside(self) -> List<Int> {
  claim every p: Int { result.has(p) == (@status(p) == :set_aside) }
  claim every i in 1..result.size { result[i - 1] < result[i] }

  @aside.list()
}

// Returns whether a message that's set aside has this key.
pub fn Queue.is_frozen(self, key: K) -> Bool {
  claim result == any p: Int { @status(p) == :set_aside and @has_key(p, key) }

  @order.oldest_with(key) is some(position) and @aside.has(position)
}

// Makes a message that was set aside ready again, with all its attempts.
pub fn Queue.retry(edit self, position: Int) fails NotSetAside {
  claim succeeds == ((old self).status(position) == :set_aside)
  claim if fails NotSetAside { position: named } { named == position }
  claim if fails {
    identical(self, old self)
  } else {
    @status(position) == :ready and @attempts(position) == 0
  }

  claim @has_same_messages(old self)
  claim every p: Int { p == position or @has_same_standing(old self, p) }

  if not @aside.has(position) { fail NotSetAside { position } }
  @aside.remove(position)
  prove @entries.has(position)  // This rules out the panic.
  @entry(position).attempts = 0
  @ready.add(position)
}

// Gives up on a message that was set aside, and returns it. It counts as finished, so the messages
// behind it go on and the resume position can pass it. To keep it, save it before you call this.
pub fn Queue.discard(edit self, position: Int) -> ignorable T fails NotSetAside {
  claim succeeds == ((old self).status(position) == :set_aside)
  claim if fails NotSetAside { position: named } { named == position }
  claim if fails { identical(self, old self) } else { not @has(position) }
  claim if succeeds { @size() == (old self).size() - 1 }
  claim if succeeds { identical(some(result), (old self).message(position)) }
  claim if succeeds { not (old self).is_behind_another(position) }
  claim every p: Int { p == position or @is_same_or_cleared(old self, p) }

  if not @aside.has(position) { fail NotSetAside { position } }
  @remove(position)
}
