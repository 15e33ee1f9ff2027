# Prints the block of README.md that comes just after the line <!-- example: NAME -->.
# It's a helper and checks nothing, so it has no #! line. Run it as `sh example.sh NAME`.
set -eu

name=$1
awk -v marker="<!-- example: $name -->" '
  /^```/ { inside = (previous == marker); found += inside; previous = ""; next }
  { previous = $0 }
  inside
  END { exit found != 1 }
' "$(dirname "$0")/../../README.md" \
  || { echo "README.md should have one example named $name" >&2; exit 1; }
