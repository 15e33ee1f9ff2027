#!/bin/sh
# Adds the package to a new program, and releases that as a user would. A user's release checks the
# generic code again for the user's types, and can reject what this project's own proofs accept.
set -eu

package=$PWD
work=$(mktemp -d)
trap 'rm -rf "$work"' EXIT

example() { sh "$package/test/readme/example.sh" "$1"; }

# Do just what README.md tells a newcomer to. That moves into the new program's folder.
cd "$work"
example setup | sed 's/DIR/"$package"/' > setup.sh
. ./setup.sh
example first > src/main.stet
stet run > printed
example first-output | diff - printed

as_function() { example "$1" | sed 's/^fn main()/pub fn example()/'; }

# Now the program is the README's examples, and each call that edits, on the user's own types.
as_function restart > src/restarting.stet
{ echo 'import ./restarting'; as_function first; } > src/main.stet
cat >> src/main.stet <<'END'

type Account = user(Int) | shop(Text)
data Payment { amount: F64 }

fn main() {
  example()
  if restarting.example() != 0 { panic("the restart example is stuck") }

  now = Clock.monotonic()
  var queue = Queue<Account, Payment>.with_id(1, options: Options { max_attempts: 1 })
  queue.add(0, [:user(1), :shop("tea")], Payment { amount: 1.5 })
  queue.add(1, [:shop("tea")], Payment { amount: 2.5 })
  if queue.lend(now) is some(loan) { queue.give_back(loan.receipt) }
  queue.hurry(1)
  queue.retry(0)
  if queue.lend(now) is some(loan) { queue.set_deadline(loan.receipt, now) }
  queue.reclaim(now)
  Console.print("frozen: {queue.is_frozen(:shop("tea"))}, size: {queue.size()}")
  Console.print("urgent: {queue.is_urgent(0)}, {queue.is_urgent(1)}")
  var restored = Queue<Account, Payment>.restore_with_id(2, queue.checkpoint(), queue.options)
  restored.add(0, [:user(1)], Payment { amount: 1.5 })
  Console.print("set aside again: {restored.set_aside()}, awaited: {restored.awaited()}")
  restored.write_off(1)
  Console.print("discarded: {queue.discard(0).amount}")
  if queue.lend(now) is some(loan) { queue.finish(loan.receipt) }
  Console.print("resume from: {queue.resume_position()}")
}
END

stet needs src/main.stet --fix
stet release
out/main > printed
diff - printed <<'END'
ann pays bo
bo closes his account
cy opens an account
set aside: [], resume from: 3
ann pays bo
bo closes his account
frozen: true, size: 2
urgent: false, true
set aside again: [0], awaited: [1]
discarded: 1.5
resume from: 2
END

# A second run finds the checkpoint that the first saved, and doesn't do those two messages again.
out/main > printed_again
sed 5,6d printed | diff - printed_again
