#!/bin/sh
# Runs README.md's examples, taken from its own text. A check may change an example's messages,
# their keys and the work, but nothing else.
set -eu

mkdir -p tmp
scratch=$(mktemp -d "$PWD/tmp/readme_XXXXXX")
trap 'rm -rf "$scratch"' EXIT

# Prints the example with this name. Inside the project, the package has no scope.
example() { test/readme/example.sh "$1" | sed 's|^import local/keylanes|import keylanes|'; }

# Copies its input with OLD replaced by NEW, and fails unless just one line has OLD.
swap() {
  OLD=$1 NEW=$2 awk '
    (at = index($0, ENVIRON["OLD"])) {
      $0 = substr($0, 1, at - 1) ENVIRON["NEW"] substr($0, at + length(ENVIRON["OLD"]))
      found++
    }
    { text = text $0 "\n" }
    END { if (found != 1) exit 1; printf "%s", text }
  ' || { echo "the example should have one line with: $1" >&2; exit 1; }
}

# first_example COUNT KEYS WORK prints the first example with other messages. Each message is its
# position as a text. KEYS can use `position`, and WORK can use `message`.
first_example() {
  example first | sed -e '/queue\.add([12],/d' -e 's/queue\.add(0,.*/ADD/' \
    | swap ADD "for position in 0..$1 { queue.add(position, $2, \"{position}\") }" \
    | swap '{ Console.print(message) }' "{$3}"
}

# Does the same for the restart example.
restart_example() {
  example restart | sed '/^const source/d' | swap 'source.size' "$1" \
    | swap '["bo"], source[position]' "$2, \"{position}\"" \
    | swap '{ Console.print(message) }' "{$3}"
}

# Builds the program that's on standard input, in a folder with this name.
build() {
  mkdir -p "$scratch/$1"
  cat > "$scratch/$1/main.stet"
  stet build "$scratch/$1/main.stet" --dev -o "$scratch/$1/main"
}

# expect_run NAME CODE STDOUT STDERR runs a program in its folder, and compares how it ends.
expect_run() {
  code=0
  (cd "$scratch/$1" && ./main > out 2> err) || code=$?
  actual="$code, out: $(cat "$scratch/$1/out"), err: $(cat "$scratch/$1/err")"
  expected="$2, out: $3, err: $4"
  [ "$actual" = "$expected" ] && return
  printf '%s\n' "$1 exited with $actual" "but should with $expected" >&2
  exit 1
}

# Makes an example into a function that tests can call, with a Stage of their own.
staged() {
  echo 'import /test/readme/stage { Stage }'
  swap 'fn main()' 'fn example()'
}

# Runs the tests in test/readme/NAME.tests.in on the code that's on standard input. They need that
# code, so their files have a name that `stet test` passes over.
run_tests() {
  cat > "$scratch/$1.stet"
  cp "test/readme/$1.tests.in" "$scratch/$1.tests"
  stet test "$scratch/$1.tests" --thorough
}

both_messages='ann pays bo
bo closes his account'

# Unchanged, each example does its messages, and the restart example doesn't do them again.
example first | build first
expect_run first 0 "$both_messages
cy opens an account
set aside: [], resume from: 3" ''

example restart | build restart
expect_run restart 0 "$both_messages" ''
expect_run restart 0 '' ''

# A large backlog gets through an outage. A file says when that ends, which is 2.5 seconds after the
# first try.
{
  echo 'import io'
  first_example 100_000 '["{position}"]' '
  now = Clock.monotonic_micros()
  if not io.exists("outage_end") { io.save("outage_end", "{now + 2_500_000}") }
  if io.read("outage_end").to_int() is some(end) and now < end { fail NoAnswer {} }
  Console.print(message)
'
} | build outage
(cd "$scratch/outage" && ./main > out 2> err) || { tail -n 1 "$scratch/outage/err" >&2; exit 1; }
grep -q '^attempt 1 at message 0 failed' "$scratch/outage/err"
tail -n 1 "$scratch/outage/out" | grep -Fx 'set aside: [], resume from: 100000'
seq 0 99999 > "$scratch/outage/all"
sed '$d' "$scratch/outage/out" | sort -n | cmp - "$scratch/outage/all"

first_example 'Stage.size()' 'Stage.keys(position)' '
  if not stage.is_done(message) { fail NoAnswer {} }
' | staged | run_tests first

# Three crashes set a message aside. Later runs say so, and get past the 2,000 that are behind it.
restart_example 2002 '[if position == 2001 { "cy" } else { "bo" }]' '
  Console.print(message)
  if message == "0" { panic("a crash") }
' | build crashing
for _ in 1 2 3; do
  if (cd "$scratch/crashing" && ./main > out 2> err); then exit 1; fi
  grep -q 'a crash' "$scratch/crashing/err"
  echo 0 | cmp - "$scratch/crashing/out"
done
expect_run crashing 1 2001 'set aside: 0'
expect_run crashing 1 '' 'set aside: 0'

# A message that the source has lost is reported, and is done once the source has it again.
printf '%s' 'keylanes1 3 0:1 1:0 2:0#1417001296' > "$scratch/restart/checkpoint"
expect_run restart 1 "$both_messages" 'awaited: 2'
example restart | swap 'his account"]' 'his account", "cy opens an account"]' | build restart
expect_run restart 0 'cy opens an account' ''

restart_example 'Stage.size()' 'Stage.keys(position)' '
  if not stage.is_done(message) { panic("a crash") }
' | staged | run_tests restart

example guard | run_tests guard
