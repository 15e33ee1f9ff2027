// The loans that are open. A message has at most one.

// Names one loan of one message. Use it only with the queue that it came from.
pub type Receipt { pub readonly position: Int, number: Int }

Receipt is Equal

pub type Loans { receipts: Map<Int, Receipt>, opened: Int }
  claim every position, receipt in @receipts {
    receipt.position == position and receipt.number < @opened
  }

pub fn Loans.new() -> Loans {
  claim every position: Int { not result.has(position) }

  Loans { receipts: Map(), opened: 0 }
}

pub fn Loans.has(self, position: Int) -> Bool { @receipts.has(position) }

pub fn Loans.is_open(self, receipt: Receipt) -> Bool { @receipts.get(receipt.position) == receipt }

pub fn Loans.open(edit self, position: Int) -> Receipt {
  proved require not @has(position)
  claim result.position == position and not (old self).may_have_issued(result)
  claim every p: Int { @has(p) == ((old self).has(p) or p == position) }
  claim every r: Receipt { @is_open(r) == ((old self).is_open(r) or r == result) }
  claim @opened > old @opened

  receipt = Receipt { position, number: @opened }
  @opened += 1
  @receipts[position] = receipt
  receipt
}

pub fn Loans.close(edit self, position: Int) {
  claim every p: Int { @has(p) == ((old self).has(p) and p != position) }
  claim every r: Receipt {
    @is_open(r) == ((old self).is_open(r) and r.position != position)
  }

  claim @opened == old @opened

  @receipts.swap_remove(position)
}

pub spec fn Loans.may_have_issued(self, receipt: Receipt) -> Bool { receipt.number < @opened }
