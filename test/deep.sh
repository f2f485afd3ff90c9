#!/bin/sh
# However a deep chain of types is shared, the time that $PROGRAM takes has to keep in step with the
# depth. Each run takes under a second, and would take minutes if that grew with the square.
set -eu
. "$(dirname "$0")/helpers.sh"
ulimit -t 10

depth=50000

# Each type leads to the next, and also to the one that the awk expression $2 names, if there's one.
# Only the last leads to the leaf, $1. The response starts at T0, and at the type $3 of a detour
# that ends there.
shared_chain() {
  awk -v leaf="$1" -v detour="$3" -v n="$depth" 'BEGIN {
    for (i = 0; i < n; i++) {
      other = '"$2"'
      printf "type T%d = { a: T%d", i, i + 1
      if (0 <= other && other < n) printf ", b?: T%d", other
      printf " }\ntype D%d = { a: D%d }\n", i, i + 1
    }
    printf "type T%d = %s\ntype D%d = T0\n", n, leaf, n
    printf "operation deep { request: {}, response: { a: T0, b: %s } }\n", detour
  }'
}

for other in '-1' 'i + 1' 'i + 2' 'i' 'i - 1' '0' 'int(i / 2)' 'n - 1 - i'; do
  for detour in text D0; do
    echo "with b leading to $other, and the detour $detour"
    shared_chain text "$other" "$detour" > old
    shared_chain boolean "$other" "$detour" > new
    expect_exit 1 old new
    expect_lines 1 'This was text, and is now a boolean'
  done
done
