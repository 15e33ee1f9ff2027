#!/bin/sh
# Checks that tasks can share a queue and still make every call, including any that's added later.
set -eu

# A long signature has its first parameter on the next line, so that line is joined to it.
methods=$(sed -nE -e '/^pub fn .*\($/N' \
  -e 's/^pub fn Queue\.([a-z0-9_]+)(<.*>)?\(\s*(edit |take )?self\b.*/\1/p' \
  keylanes.stet queue/*.stet | paste -sd, -)
[ -n "$methods" ] || { echo "no method of Queue was found" >&2; exit 1; }

mkdir -p tmp
trap 'rm -f tmp/sharing.stet' EXIT
cat > tmp/sharing.stet <<END
import keylanes { Queue }

pub shared port Work = Queue<Text, Text> { $methods }
END

stet check tmp/sharing.stet
