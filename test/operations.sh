#!/bin/sh
# Runs the built program, $PROGRAM, on one edit in services with 10,000 operations.
set -eu
. "$(dirname "$0")/helpers.sh"

# No run takes more than about ten seconds. Searching for 20 paths to every type takes a minute.
ulimit -t 30

# 2,000 types that all lead to each other. Only the first changes.
tangle 10 types=2000 links=5 operations=10000 edit_every=2000 > old
tangle 5 types=2000 links=5 operations=10000 edit_every=2000 > new
expect_exit 1 old new
expect_lines 200000 '^  request.*\.name$'
expect_lines 10000 'and more paths'
echo 'type T0.name (request): The maximum length was 10, and is now 5.' > one
expect_exit 0 old new --accept one
expect_lines 1 '^Accepted changes in 10,000 of 10,000 operations'
sed 's/^/only in op0: /' one > first
expect_exit 1 old new --accept first
expect_lines 199980 '^  request.*\.name$'

# However the types are linked, an operation may only cost a pass over them, and the paths that it
# lists. Link j of type i leads to the type that the awk expression $2 names, if there's one. The
# last type changes, and no two operations have the same request.
laid_out() {
  awk -v limit="$1" -v n=2000 'BEGIN {
    srand(1)
    for (i = 0; i < n; i++) {
      printf "type T%d = { name: text(..%d)", i, i == n - 1 ? limit : 10
      for (j = 1; j <= 5; j++) {
        to = '"$2"'
        if (0 <= to && to < n) printf ", link%d?: T%d", j, to
      }
      print " }"
    }
    for (i = 0; i < 10000; i++)
      printf "operation op%d { request: { a: T%d, b: T%d }, response: {} }\n", i, i % 100, n - 1
  }'
}

at_random='int(rand() * n)'
with_itself='j == 1 ? i : int(rand() * n)'
in_layers='int(i / 100 + 1) * 100 + int(rand() * 100)'
as_a_tree='j == 1 ? int((i - 1) / 4) : i * 4 + j - 1'
for layout in "$at_random" "$with_itself" "$in_layers" "$as_a_tree"; do
  echo "with links to $layout"
  laid_out 10 "$layout" > old
  laid_out 5 "$layout" > new
  expect_exit 1 old new
  expect_lines 200000 '^  request.*\.name$'
  expect_lines 10000 '^  request\.b\.name$'
done
