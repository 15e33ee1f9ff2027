#!/bin/sh
# Runs README.md's examples, taken from its own text. A check may change an example's messages,
# their keys and the work, but nothing else.
set -eu

mkdir -p tmp
scratch=$(mktemp -d "$PWD/tmp/readme_XXXXXX")
trap 'rm -rf "$scratch"' EXIT

# Prints the example with this number. Inside the project, the package has no scope.
example() {
  awk -v wanted="$1" '/^```$/ { inside = 0 } inside; /^```stet$/ { inside = (++seen == wanted) }' \
    README.md | sed 's|^import local/keylanes|import keylanes|'
}

# Builds the program that's on standard input, in a folder with this name.
build() {
  mkdir -p "$scratch/$1"
  cat > "$scratch/$1/main.stet"
  stet build "$scratch/$1/main.stet" --dev -o "$scratch/$1/main"
}

# expect_run NAME CODE STDOUT STDERR runs a program in its folder, and compares how it ends.
expect_run() {
  code=0
  (cd "$scratch/$1" && ./main > out 2> err) || code=$?
  actual="$code, out: $(cat "$scratch/$1/out"), err: $(cat "$scratch/$1/err")"
  expected="$2, out: $3, err: $4"
  [ "$actual" = "$expected" ] && return
  printf '%s\n' "$1 exited with $actual" "but should with $expected" >&2
  exit 1
}

both_messages='ann pays bo
bo closes his account'

# Unchanged, each example does its messages, and the restart example doesn't do them again.
example 1 | build first
expect_run first 0 "$both_messages
cy opens an account
set aside: [], resume from: 3" ''

example 2 | build restart
expect_run restart 0 "$both_messages" ''
expect_run restart 0 '' ''
