// Knows which messages in the queue are clear, which means that no earlier one shares a key with
// them. A message is named by its position.

import ./lanes { Lanes }

pub type Order<K: Key + Copy + Owned> { members: Map<Int, Member<K>>, lanes: Lanes<K> }
  claim every key: K {
    every position: Int { @lanes.holds(key, position) == @has_key(position, key) }
  }
  claim every position, member in @members {
    leads_first(@lanes, position, member.keys, member.led)
  }
  claim every position, member in @members {
    member.led == member.keys.size or not @lanes.is_led_by(member.keys[member.led], position)
  }

// The message leads the lanes of its first `led` keys, and waits in the lane of the next one. It
// keeps a lead until it leaves, so each search can go on from where the last one stopped.
type Member<K: Key + Copy + Owned> { keys: List<K>, led: Size }

pub fn Order.new() -> Order<K> {
  claim every position: Int { not result.has(position) }

  Order { members: Map(), lanes: Lanes.new() }
}

pub fn Order.keys(self, position: Int) -> [K]? {
  member = try @members.get(position)
  member.keys
}

pub fn Order.oldest_with(self, key: K) -> Int? {
  claim if result is some(oldest) { @has_key(oldest, key) }
  claim every p: Int {
    if @has_key(p, key) { result is some(oldest) and oldest <= p }
  }

  @lanes.leader(key)
}

// Adds a message after all the others, and returns whether it's clear.
pub fn Order.add(edit self, position: Int, take keys: List<K>) -> Bool {
  proved require every other: Int {
    if @has(other) { other < position }
  }

  claim every p: Int { @has(p) == ((old self).has(p) or p == position) }
  claim every p: Int {
    every key: K {
      @has_key(p, key)
        == if p == position { (old keys).has(key) } else { (old self).has_key(p, key) }
    }
  }

  claim @keys(position) is some(kept) and identical(kept, old keys)
  claim every p: Int { p == position or identical(@keys(p), (old self).keys(p)) }
  claim result == @is_clear(position)
  claim every p: Int { p == position or @is_clear(p) == (old self).is_clear(p) }

  proof @clear_means_leading_every_lane()
  for at, key in keys {
    invariant every k: K {
      every p: Int {
        @lanes.holds(k, p) == ((old @lanes).holds(k, p) or (p == position and keys[..at].has(k)))
      }
    }

    @lanes.join(key, position)
  }

  led = count_led(@lanes, position, keys, 0)
  is_clear = led == keys.size
  @members.put(position, Member { keys, led })
  proof @clear_means_leading_every_lane()
  is_clear
}

// Removes a clear message, and returns the ones that were waiting only for it.
pub fn Order.remove(edit self, position: Int) -> List<Int> {
  proved require @is_clear(position)
  claim never panics
  claim every p: Int { @has(p) == ((old self).has(p) and p != position) }
  claim every p: Int {
    every key: K {
      @has_key(p, key) == ((old self).has_key(p, key) and p != position)
    }
  }

  claim every p: Int { p == position or identical(@keys(p), (old self).keys(p)) }
  claim every p: Int {
    result.has(p) == (@is_clear(p) and not (old self).is_clear(p))
  }

  claim every p: Int {
    if p != position and (old self).is_clear(p) { @is_clear(p) }
  }

  proof @clear_means_leading_every_lane()
  Member { keys, .. } = @members.swap_remove(position) else panic("a clear message is a member")
  for at, key in keys {
    invariant every k: K {
      every p: Int {
        @lanes.holds(k, p)
          == ((old @lanes).holds(k, p) and not (p == position and keys[..at].has(k)))
      }
    }

    @lanes.leave(key, position)
  }

  var cleared = List<Int>()
  for at, key in keys {
    invariant every p: Int { @members.has(p) == ((old @members).has(p) and p != position) }
    invariant every p, member in @members {
      identical(member.keys, (old @members)[p].keys) and member.led >= (old @members)[p].led
    }

    invariant every p, member in @members { leads_first(@lanes, p, member.keys, member.led) }
    invariant every p, member in @members {
      member.led == member.keys.size
        or not @lanes.is_led_by(member.keys[member.led], p)
        or keys[at..].has(member.keys[member.led])
    }

    invariant every p: Int {
      cleared.has(p)
        == (@members.get(p) is some(member)
          and member.led == member.keys.size
          and not (old self).is_clear(p))
    }

    next = @lanes.leader(key) else continue
    edit member = @members.get(next) else panic("a lane only has members")
    if member.led == member.keys.size { continue }
    member.led = count_led(@lanes, next, member.keys, member.led)
    if member.led == member.keys.size { cleared.push(next) }
  }

  proof @clear_means_leading_every_lane()
  cleared
}

// Counts the keys whose lanes a message leads, up to the first that it doesn't. It's known to lead
// the first `known` of them.
fn count_led<K: Key + Copy + Owned>(
  lanes: Lanes<K>,
  position: Int,
  keys: [K],
  known: Size,
) -> Size {
  proved require leads_first(lanes, position, keys, known)
  claim result >= known and leads_first(lanes, position, keys, result)
  claim result == keys.size or not lanes.is_led_by(keys[result], position)

  for at in known..keys.size {
    if lanes.leader(keys[at]) != position { return at }
  }

  keys.size
}

pub spec fn Order.has(self, position: Int) -> Bool { @members.has(position) }

pub spec fn Order.has_key(self, position: Int, key: K) -> Bool {
  @members.get(position) is some(member) and member.keys.has(key)
}

pub spec fn Order.is_clear(self, position: Int) -> Bool {
  @has(position)
    and every earlier: Int { not (earlier < position and @share_a_key(earlier, position)) }
}

pub spec fn Order.share_a_key(self, a: Int, b: Int) -> Bool {
  any key: K { @has_key(a, key) and @has_key(b, key) }
}

spec fn leads_first<K: Key + Copy + Owned>(
  lanes: Lanes<K>,
  position: Int,
  keys: [K],
  count: Int,
) -> Bool {
  0 <= count <= keys.size and every i in 0..count { lanes.is_led_by(keys[i], position) }
}

proof fn Order.clear_means_leading_every_lane(self) {
  claim every position, member in @members {
    @is_clear(position) == (member.led == member.keys.size)
  }
}
