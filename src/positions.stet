// A set of positions that knows its oldest. A SortedSet would do, but it has no claims.

import sorted { SortedMap }

pub type Positions { members: SortedMap<Int, ()> }
  claim @members.is_valid()

pub fn Positions.new() -> Positions {
  claim every position: Int { not result.has(position) }

  Positions { members: SortedMap.new() }
}

pub fn Positions.has(self, position: Int) -> Bool { @members.has(position) }

pub fn Positions.oldest(self) -> Int? {
  claim if result is some(oldest) { @has(oldest) }
  claim every position: Int {
    if @has(position) { result is some(oldest) and oldest <= position }
  }

  @members.first()?.key
}

// Returns the positions, oldest first.
pub fn Positions.list(self) -> List<Int> {
  claim every position: Int { result.has(position) == @has(position) }
  claim every i in 1..result.size { result[i - 1] < result[i] }

  proof @members.is_ascending_when_valid()
  @members.keys()
}

pub fn Positions.add(edit self, position: Int) {
  claim every p: Int { @has(p) == ((old self).has(p) or p == position) }

  _ = @members.put(position, ())
}

pub fn Positions.remove(edit self, position: Int) {
  claim every p: Int { @has(p) == ((old self).has(p) and p != position) }

  _ = @members.remove(position)
}

// Removes the oldest position, and returns it.
pub fn Positions.pop_oldest(edit self) -> Int? {
  claim if result is some(oldest) { (old self).has(oldest) }
  claim every p: Int {
    if (old self).has(p) { result is some(oldest) and oldest <= p }
  }

  claim every p: Int { @has(p) == ((old self).has(p) and result != p) }

  @members.pop_first()?.key
}
