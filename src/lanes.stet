// A lane for each key, which lists the positions of the messages that have that key, oldest first.

pub type Lanes<K: Key + Copy + Owned> { by_key: Map<K, Deque<Int>> }
  // An empty lane is dropped, so that a key takes no memory once its messages have finished.
  claim every _, lane in @by_key { lane.size > 0 and is_rising(lane.items()) }

pub fn Lanes.new() -> Lanes<K> {
  claim every key: K {
    every position: Int { not result.holds(key, position) }
  }

  Lanes { by_key: Map() }
}

// Returns the oldest position in a key's lane.
pub fn Lanes.leader(self, key: K) -> Int? {
  claim never panics
  claim if result is some(first) { @holds(key, first) }
  claim every position: Int {
    if @holds(key, position) { result is some(first) and first <= position }
  }

  lane = try @by_key.get(key)
  lane.first()
}

// Adds a position to the back of a lane, unless it's already there.
pub fn Lanes.join(edit self, key: K, position: Int) {
  proved require every other: Int {
    if @holds(key, other) { other <= position }
  }

  claim every k: K {
    every p: Int {
      @holds(k, p) == ((old self).holds(k, p) or (k == key and p == position))
    }
  }

  edit lane = @by_key.get_or_insert(key, Deque())
  if lane.last() != position { lane.push_back(position) }
}

// Removes a position from the front of a lane, unless it has already left.
pub fn Lanes.leave(edit self, key: K, position: Int) {
  proved require every other: Int {
    if @holds(key, other) { other >= position }
  }

  claim never panics
  claim every k: K {
    every p: Int {
      @holds(k, p) == ((old self).holds(k, p) and not (k == key and p == position))
    }
  }

  edit lane = @by_key.get(key) else return
  prove (old self).holds(key, lane[0])
  if lane.first() == position { lane.pop_front() }
  if lane.is_empty() { @by_key.swap_remove(key) }
}

pub spec fn Lanes.holds(self, key: K, position: Int) -> Bool {
  @by_key.get(key) is some(lane) and lane.items().has(position)
}

spec fn is_rising(positions: [Int]) -> Bool {
  every j in 0..positions.size {
    every i in 0..j { positions[i] < positions[j] }
  }
}

pub spec fn Lanes.is_led_by(self, key: K, position: Int) -> Bool {
  @holds(key, position) and every other: Int {
    if @holds(key, other) { position <= other }
  }
}
