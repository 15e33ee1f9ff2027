// The attempts that each of some messages has used, in order of position.

import sorted { SortedMap }

pub type Tally { used: SortedMap<Int, Int> }
  claim @used.is_valid()

pub fn Tally.new() -> Tally {
  claim every position: Int { not result.has(position) }

  Tally { used: SortedMap.new() }
}

pub fn Tally.has(self, position: Int) -> Bool { @attempts(position) is not none }

pub fn Tally.attempts(self, position: Int) -> Int? { @used.get(position) }

pub fn Tally.oldest(self) -> Int? {
  claim if result is some(oldest) { @has(oldest) }
  claim every position: Int {
    if @has(position) { result is some(oldest) and oldest <= position }
  }

  @used.first()?.key
}

// Returns the positions, oldest first.
pub fn Tally.positions(self) -> List<Int> {
  claim every position: Int { result.has(position) == @has(position) }
  claim every i in 1..result.size { result[i - 1] < result[i] }

  proof @used.is_ascending_when_valid()
  @used.keys()
}

pub fn Tally.put(edit self, position: Int, attempts: Int) {
  claim every p: Int {
    @attempts(p) == if p == position { attempts } else { (old self).attempts(p) }
  }

  _ = @used.put(position, attempts)
}

// Removes a position, and returns its attempts if it was there.
pub fn Tally.remove(edit self, position: Int) -> Int? {
  claim result == (old self).attempts(position)
  claim every p: Int {
    @attempts(p) == if p == position { none } else { (old self).attempts(p) }
  }

  @used.remove(position)
}

// Every position is before the end, and no count is negative.
pub spec fn Tally.fits_before(self, end: Int) -> Bool {
  every position: Int {
    if @attempts(position) is some(attempts) { position < end and attempts >= 0 }
  }
}
