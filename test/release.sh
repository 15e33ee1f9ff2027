#!/bin/sh
# Adds the package to a new program, and releases that as a user would. A user's release checks the
# generic code again for the user's types, and can reject what this project's own proofs accept.
set -eu

package=$PWD
work=$(mktemp -d)
trap 'rm -rf "$work"' EXIT

cd "$work"
stet new app tool empty
cd app
rm -f src/main.tests
stet add "$package" local/keylanes
echo '  may use Random.bytes' >> package.stet

# The program is the README's example, and then each call that edits, on types of the user's own.
sed -n '/^```stet$/,/^```$/p' "$package/README.md" | grep -v '^```' \
  | sed 's/^fn main()/fn example()/' > src/main.stet
cat >> src/main.stet <<'END'

type Account = user(Int) | shop(Text)
data Payment { amount: F64 }

fn main() {
  example()

  now = Clock.monotonic()
  var queue = Queue<Account, Payment>.with_id(1, options: Options { max_attempts: 1 })
  queue.add(0, [:user(1), :shop("tea")], Payment { amount: 1.5 })
  queue.add(1, [:shop("tea")], Payment { amount: 2.5 })
  if queue.lend(now) is some(loan) { queue.give_back(loan.receipt) }
  queue.retry(0)
  if queue.lend(now) is some(loan) { queue.set_deadline(loan.receipt, now) }
  queue.reclaim(now)
  Console.print("frozen: {queue.is_frozen(:shop("tea"))}, size: {queue.size()}")
  Console.print("discarded: {queue.discard(0).amount}")
  if queue.lend(now) is some(loan) { queue.finish(loan.receipt) }
  Console.print("resume from: {queue.resume_position()}")
}
END

stet release
out/main > printed
diff - printed <<'END'
ann pays bo
bo closes his account
cy opens an account
set aside: [], resume from: 3
frozen: true, size: 2
discarded: 1.5
resume from: 2
END
