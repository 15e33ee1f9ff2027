// The messages that are ready, in the order that they'll be lent: the urgent ones, oldest first,
// and then the others. A message stays urgent while it isn't ready, until it's forgotten.

import ./positions { Positions }

pub type Ready { hurried: Set<Int>, urgent: Positions, others: Positions }
  // Each message that's ready is in `urgent` if it's been hurried, and otherwise in `others`.
  claim every p: Int {
    if @hurried.has(p) { not @others.has(p) } else { not @urgent.has(p) }
  }

pub fn Ready.new() -> Ready {
  claim every p: Int { not result.has(p) and not result.is_urgent(p) }

  Ready { hurried: Set(), urgent: Positions.new(), others: Positions.new() }
}

pub fn Ready.has(self, position: Int) -> Bool { @others.has(position) or @urgent.has(position) }

pub fn Ready.is_urgent(self, position: Int) -> Bool { @hurried.has(position) }

pub fn Ready.add(edit self, position: Int) {
  claim every p: Int { @has(p) == ((old self).has(p) or p == position) }
  claim identical(@hurried, old @hurried)

  if @is_urgent(position) { @urgent.add(position) } else { @others.add(position) }
}

pub fn Ready.add_all(edit self, positions: [Int]) {
  claim every p: Int { @has(p) == ((old self).has(p) or positions.has(p)) }
  claim identical(@hurried, old @hurried)

  for position in positions { @add(position) }
}

// Removes the message whose turn it is, and returns it.
pub fn Ready.pop(edit self) -> Int? {
  claim if result is some(next) { (old self).has(next) }
  claim every p: Int {
    if (old self).has(p) {
      result is some(next)
        and if @is_urgent(next) == @is_urgent(p) { next <= p } else { @is_urgent(next) }
    }
  }

  claim every p: Int { @has(p) == ((old self).has(p) and result != p) }
  claim identical(@hurried, old @hurried)

  @urgent.pop_oldest() else @others.pop_oldest()
}

// Makes a message urgent, whether or not it's ready.
pub fn Ready.hurry(edit self, position: Int) {
  claim every p: Int { @has(p) == (old self).has(p) }
  claim every p: Int { @is_urgent(p) == ((old self).is_urgent(p) or p == position) }

  @hurried.add(position)
  if @others.has(position) {
    @others.remove(position)
    @urgent.add(position)
  }
}

// Forgets a message that has left the queue.
pub fn Ready.forget(edit self, position: Int) {
  proved require not @has(position)
  claim every p: Int { @has(p) == (old self).has(p) }
  claim every p: Int { @is_urgent(p) == ((old self).is_urgent(p) and p != position) }

  @hurried.swap_remove(position)
}
