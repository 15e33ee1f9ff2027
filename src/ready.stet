// The messages that are ready, in the order that they'll be lent: the urgent ones, oldest first,
// and then the others. A message stays urgent while it isn't ready, until it's forgotten.

import ./positions { Positions }

pub type Ready {
  urgent: Set<Int>,  // Every urgent message, whether or not it's ready.
  front: Positions,
  back: Positions,
}
  // Each message that's ready is in `front` if it's urgent, and otherwise in `back`.
  claim every p: Int {
    if @urgent.has(p) { not @back.has(p) } else { not @front.has(p) }
  }

pub fn Ready.new() -> Ready {
  claim every p: Int { not result.has(p) and not result.is_urgent(p) }

  Ready { urgent: Set(), front: Positions.new(), back: Positions.new() }
}

pub fn Ready.has(self, position: Int) -> Bool { @back.has(position) or @front.has(position) }

pub fn Ready.is_urgent(self, position: Int) -> Bool { @urgent.has(position) }

pub fn Ready.add(edit self, position: Int) {
  claim every p: Int { @has(p) == ((old self).has(p) or p == position) }
  claim identical(@urgent, old @urgent)

  if @is_urgent(position) { @front.add(position) } else { @back.add(position) }
}

pub fn Ready.add_all(edit self, positions: [Int]) {
  claim every p: Int { @has(p) == ((old self).has(p) or positions.has(p)) }
  claim identical(@urgent, old @urgent)

  for position in positions { @add(position) }
}

// Removes the message whose turn it is, and returns it.
pub fn Ready.pop(edit self) -> Int? {
  claim if result is some(next) { (old self).has(next) }
  claim every p: Int {
    if (old self).has(p) {
      result is some(next)
        and if @is_urgent(next) == @is_urgent(p) { next <= p } else { @is_urgent(next) }
    }
  }

  claim every p: Int { @has(p) == ((old self).has(p) and result != p) }
  claim identical(@urgent, old @urgent)

  @front.pop_oldest() else @back.pop_oldest()
}

// Makes a message urgent, whether or not it's ready.
pub fn Ready.hurry(edit self, position: Int) {
  claim every p: Int { @has(p) == (old self).has(p) }
  claim every p: Int { @is_urgent(p) == ((old self).is_urgent(p) or p == position) }

  @urgent.add(position)
  if @back.has(position) {
    @back.remove(position)
    @front.add(position)
  }
}

// Forgets a message that has left the queue.
pub fn Ready.forget(edit self, position: Int) {
  proved require not @has(position)
  claim every p: Int { @has(p) == (old self).has(p) }
  claim every p: Int { @is_urgent(p) == ((old self).is_urgent(p) and p != position) }

  @urgent.swap_remove(position)
}
