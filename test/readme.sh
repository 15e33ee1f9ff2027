#!/bin/sh
# Runs README.md's examples, taken from its own text. A check may change an example's messages,
# their keys and the work, but nothing else.
#
# Each function whose name begins with check_ is a check, and gets an empty $folder of its own. To
# run only some, name them, as in `test/readme.sh check_lost_message`.
set -eu

mkdir -p tmp
scratch=$(mktemp -d "$PWD/tmp/readme_XXXXXX")
trap 'rm -rf "$scratch"' EXIT

# Prints the example with this name. Inside the project, the package has no scope.
example() { sh test/readme/example.sh "$1" | sed 's|^import local/keylanes|import keylanes|'; }

# Copies its input with OLD replaced by NEW, and fails unless just one line has OLD.
swap() {
  OLD=$1 NEW=$2 awk '
    (at = index($0, ENVIRON["OLD"])) {
      $0 = substr($0, 1, at - 1) ENVIRON["NEW"] substr($0, at + length(ENVIRON["OLD"]))
      found++
    }
    { text = text $0 "\n" }
    END { if (found != 1) exit 1; printf "%s", text }
  ' || { echo "the example should have one line with: $1" >&2; exit 1; }
}

# first_example COUNT KEYS WORK prints the first example with other messages. Each message is its
# position as a text. KEYS can use `position`, and WORK can use `message`.
first_example() {
  example first | sed -e '/queue\.add([12],/d' -e 's/queue\.add(0,.*/ADD/' \
    | swap ADD "for position in 0..$1 { queue.add(position, $2, \"{position}\") }" \
    | swap '{ Console.print(message) }' "{$3}"
}

# Does the same for the restart example.
restart_example() {
  example restart | sed '/^const source/d' | swap 'source.size' "$1" \
    | swap '["bo"], source[position]' "$2, \"{position}\"" \
    | swap '{ Console.print(message) }' "{$3}"
}

# Builds the program that's on standard input, under this name.
build() {
  cat > "$folder/$1.stet"
  stet build "$folder/$1.stet" --dev -o "$folder/$1"
}

# Runs a program in the check's folder. It sets $code, and writes the files `out` and `err` there.
run() {
  code=0
  (cd "$folder" && "./$1" > out 2> err) || code=$?
}

# expect_run PROGRAM CODE STDOUT STDERR runs a program, and compares how it ends.
expect_run() {
  run "$1"
  actual="$code, out: $(cat "$folder/out"), err: $(cat "$folder/err")"
  expected="$2, out: $3, err: $4"
  [ "$actual" = "$expected" ] && return
  printf '%s\n' "$1 exited with $actual" "but should with $expected" >&2
  exit 1
}

# Makes an example into a function that tests can call, with a Stage of their own.
staged() {
  echo 'import /test/readme/stage { Stage }'
  swap 'fn main()' 'fn example()'
}

# Runs the tests in test/readme/NAME.tests.in on the code that's on standard input. They need that
# code, so their files have a name that `stet test` passes over.
run_tests() {
  cat > "$folder/$1.stet"
  cp "test/readme/$1.tests.in" "$folder/$1.tests"
  stet test "$folder/$1.tests" --thorough
}

both_messages='ann pays bo
bo closes his account'

check_first_example_as_shown() {
  example first | build first
  expect_run first 0 "$both_messages
cy opens an account
set aside: [], resume from: 3" ''
  example first-output | cmp - "$folder/out"
}

# A large backlog gets through an outage. A file says when that ends, which is 2.5 seconds after the
# first try.
check_outage() {
  {
    echo 'import io'
    first_example 100_000 '["{position}"]' '
  now = Clock.monotonic_micros()
  if not io.exists("outage_end") { io.save("outage_end", "{now + 2_500_000}") }
  if io.read("outage_end").to_int() is some(end) and now < end { fail NoAnswer {} }
  Console.print(message)
'
  } | build outage
  run outage
  [ "$code" = 0 ] || { tail -n 1 "$folder/err" >&2; exit 1; }
  grep -q '^attempt 1 at message 0 failed' "$folder/err"
  tail -n 1 "$folder/out" | grep -Fx 'set aside: [], resume from: 100000'
  seq 0 99999 > "$folder/all"
  sed '$d' "$folder/out" | sort -n | cmp - "$folder/all"
}

check_first_example_in_simulation() {
  first_example 'Stage.size()' 'Stage.keys(position)' '
  if not stage.is_done(message) { fail NoAnswer {} }
' | staged | run_tests first
}

# It does its messages, and a second run doesn't do them again.
check_restart_example_as_shown() {
  example restart | build restart
  expect_run restart 0 "$both_messages" ''
  expect_run restart 0 '' ''
}

# Three crashes set a message aside. Later runs say so, and get past the 2,000 that are behind it.
check_crashes() {
  restart_example 2002 '[if position == 2001 { "cy" } else { "bo" }]' '
  Console.print(message)
  if message == "0" { panic("a crash") }
' | build crashing
  for _ in 1 2 3; do
    run crashing
    [ "$code" != 0 ]
    grep -q 'a crash' "$folder/err"
    echo 0 | cmp - "$folder/out"
  done
  expect_run crashing 1 2001 'set aside: 0'
  expect_run crashing 1 '' 'set aside: 0'
}

# A message that the source has lost is reported, and is done once the source has it again.
check_lost_message() {
  example restart | build short_source
  example restart | swap 'his account"]' 'his account", "cy opens an account"]' | build whole_source
  printf '%s' 'keylanes1 3 0:1 1:0 2:0#1417001296' > "$folder/checkpoint"
  expect_run short_source 1 "$both_messages" 'awaited: 2'
  expect_run whole_source 0 'cy opens an account' ''
}

# A checkpoint that's empty, or has lost its last digit, stops the run and is left as it was.
check_damaged_checkpoint() {
  example restart | build restart
  for text in '' 'keylanes1 3 0:1 1:0 2:0#141700129'; do
    printf '%s' "$text" > "$folder/checkpoint"
    run restart
    [ "$code" = 1 ]
    [ ! -s "$folder/out" ]

    # A development build lists the calls that failed below this line.
    head -n 1 "$folder/err" | grep -Fx "error: the checkpoint's text has been cut short or changed"
    printf '%s' "$text" | cmp - "$folder/checkpoint"
  done
}

check_restart_example_in_simulation() {
  restart_example 'Stage.size()' 'Stage.keys(position)' '
  if not stage.is_done(message) { panic("a crash") }
' | staged | run_tests restart
}

check_guard() {
  example guard | run_tests guard
}

for check in ${*:-$(sed -n 's/^\(check_[a-z0-9_]*\)().*/\1/p' "$0")}; do
  echo "$check"
  folder=$scratch/$check
  mkdir "$folder"
  "$check"
done
