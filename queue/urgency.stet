// Hurrying messages. `lend` claims that the urgent ones go first.

part of keylanes

// Makes a message urgent until it leaves the queue, so that whenever it's ready, it's lent ahead of
// those that aren't urgent. It still waits for any earlier message that shares a key with it, and
// doesn't make that one urgent.
pub fn Queue.hurry(edit self, position: Int) fails NotInQueue {
  claim succeeds == (old self).has(position)
  claim if fails NotInQueue { position: named } { named == position }
  claim if fails { identical(self, old self) }
  claim every p: Int {
    @is_urgent(p) == ((old self).is_urgent(p) or (succeeds and p == position))
  }

  // Nothing else changes, so each loan keeps its receipt, and a checkpoint is as it was.
  claim every p: Int { @has_same_standing(old self, p) }
  claim identical(self, Queue { ..old self, ready: @ready })

  if not @has(position) { fail NotInQueue { position } }
  @ready.hurry(position)
}

// Returns whether the queue has a message at a position, and it's been hurried.
pub fn Queue.is_urgent(self, position: Int) -> Bool { @ready.is_urgent(position) }
