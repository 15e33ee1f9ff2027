// The loans that are open, and when each is due. A message has at most one.

import sorted { SortedMap }

// Names one loan of one message by one queue. A copy of a queue has the same id, so the time of the
// loan is here too, to tell apart most of the loans that the two make afterward.
pub type Receipt {
  pub readonly position: Int,
  pub readonly queue_id: Int,
  number: Int,
  lent_at: MonotonicTime,
}

Receipt is Equal

type Terms { receipt: Receipt, deadline: MonotonicTime }

pub type Loans {
  pub readonly queue_id: Int,
  terms: Map<Int, Terms>,
  by_deadline: SortedMap<(MonotonicTime, Int), ()>,
  opened: Int,
}
  claim every position, terms in @terms {
    terms.receipt.position == position
      and terms.receipt.queue_id == @queue_id
      and terms.receipt.number < @opened
  }
  claim @by_deadline.is_valid()
  claim every position, terms in @terms { @by_deadline.has((terms.deadline, position)) }
  claim every entry in @by_deadline.entries() { @terms.get(entry.key.1)?.deadline == entry.key.0 }
  claim every pub method { @queue_id == old @queue_id }

pub fn Loans.new(queue_id: Int) -> Loans {
  claim result.queue_id == queue_id
  claim every position: Int { not result.has(position) }

  Loans { queue_id, terms: Map(), by_deadline: SortedMap.new(), opened: 0 }
}

pub fn Loans.has(self, position: Int) -> Bool { @terms.has(position) }

pub fn Loans.is_open(self, receipt: Receipt) -> Bool {
  @terms.get(receipt.position)?.receipt == receipt
}

pub fn Loans.deadline(self, position: Int) -> MonotonicTime? { @terms.get(position)?.deadline }

// Returns the deadline and the position of the loan that's due first.
pub fn Loans.earliest(self) -> (MonotonicTime, Int)? {
  claim if result is some((deadline, position)) { @deadline(position) == deadline }
  claim every p: Int {
    if @deadline(p) is some(deadline) { result is some((earliest, _)) and earliest <= deadline }
  }

  @by_deadline.first()?.key
}

pub fn Loans.open(
  edit self,
  position: Int,
  now: MonotonicTime,
  deadline: MonotonicTime,
) -> Receipt {
  proved require not @has(position)
  claim result.position == position and not (old self).may_have_issued(result)
  claim every p: Int {
    @deadline(p) == if p == position { deadline } else { (old self).deadline(p) }
  }

  claim every r: Receipt { @is_open(r) == ((old self).is_open(r) or r == result) }
  claim @opened > old @opened

  receipt = Receipt { position, queue_id: @queue_id, number: @opened, lent_at: now }
  @opened += 1
  @terms[position] = Terms { receipt, deadline }
  _ = @by_deadline.put((deadline, position), ())
  receipt
}

pub fn Loans.set_deadline(edit self, position: Int, deadline: MonotonicTime) {
  proved require @has(position)
  claim every p: Int {
    @deadline(p) == if p == position { deadline } else { (old self).deadline(p) }
  }

  claim every r: Receipt { @is_open(r) == (old self).is_open(r) }
  claim @opened == old @opened

  earlier = replace(edit @terms[position].deadline, deadline)
  _ = @by_deadline.remove((earlier, position))
  _ = @by_deadline.put((deadline, position), ())
}

pub fn Loans.close(edit self, position: Int) {
  claim @count() == (old self).count() - Int((old self).has(position))
  claim every p: Int {
    @deadline(p) == if p == position { none } else { (old self).deadline(p) }
  }

  claim every r: Receipt {
    @is_open(r) == ((old self).is_open(r) and r.position != position)
  }

  claim @opened == old @opened

  terms = @terms.swap_remove(position) else return
  _ = @by_deadline.remove((terms.deadline, position))
}

pub spec fn Loans.count(self) -> Int { @terms.size }

pub spec fn Loans.may_have_issued(self, receipt: Receipt) -> Bool {
  receipt.queue_id == @queue_id and receipt.number < @opened
}
