// The messages that are ready, in the order that they'll be lent: the urgent ones, oldest first,
// and then the others. A message stays urgent while it isn't ready, until it's forgotten.

import ./positions { Positions }

// Each message that's ready is in `urgent` if it's been hurried, and otherwise in `others`.
pub type Ready { hurried: Set<Int>, urgent: Positions, others: Positions }

pub fn Ready.new() -> Ready {
  Ready { hurried: Set(), urgent: Positions.new(), others: Positions.new() }
}

pub fn Ready.has(self, position: Int) -> Bool { @others.has(position) or @urgent.has(position) }

pub fn Ready.is_urgent(self, position: Int) -> Bool { @hurried.has(position) }

pub fn Ready.add(edit self, position: Int) {
  if @is_urgent(position) { @urgent.add(position) } else { @others.add(position) }
}

pub fn Ready.add_all(edit self, positions: [Int]) {
  for position in positions { @add(position) }
}

// Removes the message whose turn it is, and returns it.
pub fn Ready.pop(edit self) -> Int? { @urgent.pop_oldest() else @others.pop_oldest() }

// Makes a message urgent, whether or not it's ready.
pub fn Ready.hurry(edit self, position: Int) {
  @hurried.add(position)
  if @others.has(position) {
    @others.remove(position)
    @urgent.add(position)
  }
}

// Forgets a message that has left the queue.
pub fn Ready.forget(edit self, position: Int) { @hurried.swap_remove(position) }
