// Three workers make transfers between accounts. A transfer's keys are its two accounts, so each
// account sees its transfers in order. One worker loses a transfer, and one transfer keeps failing.

import keylanes { Loan, Options, Queue }
import tasks

type Trouble = lost_once | refused_until_noon

data Transfer { from: Text, to: Text, trouble: Trouble? = none }

const source: List<Transfer> = [
  Transfer { from: "ann", to: "bo", trouble: :lost_once },
  Transfer { from: "cy", to: "di", trouble: :refused_until_noon },
  Transfer { from: "bo", to: "ann" },
  Transfer { from: "di", to: "ed" },
  Transfer { from: "ed", to: "flo" },
  Transfer { from: "gus", to: "hal" },
]

type Transfers = Queue<Text, Transfer>

shared port Work = Transfers {
  lend,
  finish,
  give_back,
  next_deadline,
  set_aside,
  retry,
  resume_position,
}

const answered = tasks.Notify.new()

// Works until every message that's left is set aside, or is waiting behind one that is.
fn run_worker(is_noon: Bool) {
  while not tasks.is_canceled() {
    now = Clock.monotonic()
    if Work.lend(now) is some(loan) {
      // An answer that's too late is refused, since the queue has taken the message back.
      handle(loan, is_noon) catch e { Log.line("{e}") }
      answered.wake_all()
      continue
    }

    // Nothing becomes ready until a loan is answered or is overdue.
    deadline = Work.next_deadline() else return
    _ = answered.wait(deadline - now)
  }
}

fn handle(loan: Loan<Transfer>, is_noon: Bool) {
  if tasks.sleep(20ms) is not :woke { return }  // This stands for the call to a bank.

  transfer = loan.message
  label = "{loan.position}: {transfer.from} to {transfer.to}, attempt {loan.attempt}"
  if transfer.trouble == :lost_once and loan.attempt == 1 {
    Console.print("{label}: no answer")
  } else if transfer.trouble == :refused_until_noon and not is_noon {
    Console.print("{label}: failed")
    Work.give_back(loan.receipt)
  } else {
    Console.print("{label}: done")
    Work.finish(loan.receipt)
  }
}

fn run_workers(is_noon: Bool) {
  _ = tasks.map_index(3, _ => run_worker(is_noon))
  Console.print("set aside: {Work.set_aside()}, resume from: {Work.resume_position()}")
}

fn main() {
  var queue = Transfers.new(options: Options { timeout: 200ms, max_attempts: 2 })
  for position, transfer in source { queue.add(position, [transfer.from, transfer.to], transfer) }

  with Work = queue {
    run_workers(is_noon: false)
    for position in Work.set_aside() { Work.retry(position) }
    run_workers(is_noon: true)
  }
}
