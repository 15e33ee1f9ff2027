// Tests of README.md's guard against old changes. test/readme.sh puts them beside it.

import keylanes { Queue }

// A message is the new balance of each account that's among its keys.
type Balances = Queue<Int, Int>

const now = MonotonicTime.distant_past()

test "messages that are lent again after a restart don't take a balance back" {
  source = [10, 20, 30]
  var queue = Balances.new(), account = Account {}, lent = List<Int>(), balances = List<Int>()
  for position, balance in source { queue.add(position, [0], balance) }
  checkpoint = queue.checkpoint()

  for is_restart in [false, true] {
    if is_restart {
      queue = Balances.restore(checkpoint)
      for position, balance in source { queue.add(position, [0], balance) }
    }

    while queue.lend(now) is some(loan) {
      account.set_balance(loan.position, loan.message)
      queue.finish(loan.receipt)
      lent.push(loan.position)
      balances.push(account.balance)
    }
  }

  expect lent == [0, 1, 2, 0, 1, 2]
  expect balances == [10, 20, 30, 30, 30, 30]
}
