// Tests of README.md's guard against old changes. test/readme.sh puts them beside it.

import keylanes { Queue }

// A message is the new balance of each account that's among its keys.
type Balances = Queue<Int, Int>

const now = MonotonicTime.distant_past()

test "messages that are lent again after a restart don't take a balance back" {
  source = [10, 20, 30]
  var queue = Balances.new(), account = Account {}, lent = List<Int>(), balances = List<Int>()
  for position, balance in source { queue.add(position, [0], balance) }
  checkpoint = queue.checkpoint()

  for is_restart in [false, true] {
    if is_restart {
      queue = Balances.restore(checkpoint)
      for position, balance in source { queue.add(position, [0], balance) }
    }

    while queue.lend(now) is some(loan) {
      account.set_balance(loan.position, loan.message)
      queue.finish(loan.receipt)
      lent.push(loan.position)
      balances.push(account.balance)
    }
  }

  expect lent == [0, 1, 2, 0, 1, 2]
  expect balances == [10, 20, 30, 30, 30, 30]
}

type AccountId = Int where 0 <= it < 3

// A u8 picks one of the open loans, so unrelated messages are done in any order.
type Step = work(u8) | save | crash

test "each account gets each of its changes once, in order, through any crashes" (
  source: List<List<AccountId>>,
  steps: List<Step>,
) {
  var queue = Balances.new(), accounts = List.filled(3, Account {})
  var saved = queue.checkpoint(), loans = List<keylanes.Loan<Int>>()
  var histories = List.filled(3, List<Int>())

  // The first crash stands for the start, and the last steps finish whatever is left.
  var all_steps: List<Step> = [:crash]
  all_steps.extend(steps + List.filled(source.size, Step.work(0)))
  for step in all_steps {
    match step {
      :save => saved = queue.checkpoint()
      :crash => {
        queue = Balances.restore(saved)
        loans.clear()
        for position in queue.resume_position()..source.size {
          queue.add(position, source[position].map(id => Int(id)), 1 + position)
        }

        // A message that was on loan at five crashes has used up its attempts.
        for position in queue.set_aside() { queue.retry(position) }
      }
      :work(pick) => {
        while queue.lend(now) is some(loan) { loans.push(loan) }
        if loans.is_empty() { continue }
        loan = loans.remove(Int(pick) % loans.size)
        for id in source[loan.position] {
          before = accounts[id].balance
          accounts[id].set_balance(loan.position, loan.message)
          if accounts[id].balance != before { histories[id].push(accounts[id].balance) }
        }

        queue.finish(loan.receipt)
      }
    }
  }

  for id, history in histories {
    positions = List.filled_by(source.size, position => position)
    expect history == positions.filter(p => source[p].any(key => key == id)).map(p => 1 + p)
  }
}
