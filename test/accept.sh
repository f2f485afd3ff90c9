#!/bin/sh
# Lists and accepts the changes in large releases, with the built program, $PROGRAM.
set -eu
. "$(dirname "$0")/helpers.sh"

# No run takes more than a few seconds.
ulimit -t 60

# Expects $1 changes. Accepting them all has to pass, and all but the last has to leave just that.
expect_round_trip() {
  expect_exit 1 old new --changes --max-paths 1000000
  expect_lines "$1" '^type '
  mv out all
  expect_exit 0 old new --accept all
  expect_lines 1 '^No other breaking changes'
  sed '$d' all > most
  expect_exit 1 old new --changes --accept most
  tail -2 all | diff - out
}

# 900 types that all lead to each other, and 600 operations. Every 30th type is edited.
service() { tangle "$1" types=900 links=3 operations=600 edit_every=30; }

service 10 > old
service 5 > new
expect_round_trip 30
expect_lines 1 '^# Breaks op0, op1, .*, op599$'

# One line for each change in each operation, except in op599.
awk '/^type/ { for (i = 0; i < 599; i++) print "only in op" i ": " $0 }' all > each
expect_exit 1 old new --accept each
expect_lines 30 'The maximum length was 10, and is now 5'
expect_lines 1 '^Accepted changes in 599 of 600 operations'
expect_lines 1 '^Other breaking changes in 1 of 600 operations'

# Both files are made of short lines once every type is renamed.
service 5 | sed 's/T\([0-9]\)/Renamed\1/g' > new
expect_exit 0 old new --accept all
expect_exit 1 old new --accept each
expect_lines 30 'The maximum length was 10, and is now 5'
expect_lines 1 '^Accepted changes in 599 of 600 operations'
expect_round_trip 30
expect_lines 1 '^type T[0-9]*\.name, now type Renamed'

# Every type is edited, in both directions. Only the paths to a change that's left are worked out.
service 10 > old
sed 's/text(..10)/boolean/' old > new
expect_round_trip 1800
expect_exit 1 old new --accept most
expect_lines 12000 '^  response.*\.name$'

# 50,000 changes in one record.
wide text 50000 > old
wide boolean 50000 > new
expect_round_trip 50000
wide boolean 50000 | sed 's/T/Renamed/' > new
expect_exit 0 old new --accept all

# 50,000 changes with the same short line, which is also the full line of the first.
{ wide Id 50000; echo 'type Id = text'; } > old
{ wide boolean 50000 | sed 's/^f0: .*/f0: Id/'; echo 'type Id = boolean'; } > new
expect_round_trip 50000
echo 'type Id (request): This was text, and is now a boolean.' > one
expect_exit 1 old new --changes --accept one
expect_lines 49999 '^type Id, now '

# Two changes at the deepest place that can be written, below a chain of 50,000 types.
deep() {
  awk -v leaf="$1" 'BEGIN {
    print "operation deep { request: T0, response: T0 }"
    for (i = 0; i < 50000; i++) printf "type T%d = { a: T%d }\n", i, i + 1
    printf "type T50000 = "
    for (i = 0; i < 999; i++) printf "list of "
    print leaf
  }'
}

deep text > old
deep boolean > new
expect_round_trip 2
expect_lines 1 '^type T50000\(\[\]\)\{999\} (response): This was text'
