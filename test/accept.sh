#!/bin/sh
# Lists and accepts the changes in large releases, with the built program, $PROGRAM.
set -eu

# No run takes more than a few seconds.
ulimit -t 60

# Compares the files old and new with some options, and leaves what's printed in the file out.
expect_exit() {
  expected_code=$1
  shift
  code=0
  "$PROGRAM" old new "$@" > out 2> err || code=$?
  if [ "$code" != "$expected_code" ] || [ -s err ]; then
    echo "$*: expected exit code $expected_code and no warning, but got $code: $(head -3 err)"
    exit 1
  fi
}

expect_lines() {
  count=$(grep -c -- "$2" out || true)
  [ "$count" = "$1" ] || { echo "expected $1 lines with '$2', but got $count"; exit 1; }
}

# Expects $1 changes. Accepting them all has to pass, and all but the last has to leave just that.
expect_round_trip() {
  expect_exit 1 --changes --max-paths 1000000
  expect_lines "$1" '^type '
  mv out all
  expect_exit 0 --accept all
  expect_lines 1 '^No other breaking changes'
  sed '$d' all > most
  expect_exit 1 --changes --accept most
  tail -2 all | diff - out
}

# 900 types that all lead to each other, and 600 operations. Every 30th type is edited.
linked() {
  awk -v limit="$1" 'BEGIN {
    for (i = 0; i < 900; i++) {
      printf "type T%d = { name: text(..%d)", i, i % 30 == 0 ? limit : 10
      for (j = 1; j <= 3; j++) printf ", link%d?: T%d", j, (i * 3 + j) % 900
      print " }"
    }
    for (i = 0; i < 600; i++) printf "operation op%d { request: T%d, response: T%d }\n", i, i, i
  }'
}

linked 10 > old
linked 5 > new
expect_round_trip 30
expect_lines 1 '^# Breaks op0, op1, .*, op599$'

# One line for each change in each operation, except in op599.
awk '/^type/ { for (i = 0; i < 599; i++) print "only in op" i ": " $0 }' all > each
expect_exit 1 --accept each
expect_lines 30 'The maximum length was 10, and is now 5'
expect_lines 1 '^Accepted changes in 599 of 600 operations'
expect_lines 1 '^Other breaking changes in 1 of 600 operations'

# Both files are made of short lines once every type is renamed.
linked 5 | sed 's/T\([0-9]\)/Renamed\1/g' > new
expect_exit 0 --accept all
expect_exit 1 --accept each
expect_lines 30 'The maximum length was 10, and is now 5'
expect_lines 1 '^Accepted changes in 599 of 600 operations'
expect_round_trip 30
expect_lines 1 '^type T[0-9]*\.name, now type Renamed'

# Every type is edited, in both directions. Only the paths to a change that's left are worked out.
linked 10 > old
sed 's/text(..10)/boolean/' old > new
expect_round_trip 1800
expect_exit 1 --accept most
expect_lines 12000 '^  response.*\.name$'

# 50,000 changes in one record.
wide() {
  awk -v leaf="$1" 'BEGIN {
    print "operation wide { request: T, response: {} }\ntype T = {"
    for (i = 0; i < 50000; i++) printf "f%d: %s\n", i, leaf
    print "}"
  }'
}

wide text > old
wide boolean > new
expect_round_trip 50000
wide boolean | sed 's/T/Renamed/' > new
expect_exit 0 --accept all

# 50,000 changes with the same short line, which is also the full line of the first.
{ wide Id; echo 'type Id = text'; } > old
{ wide boolean | sed 's/^f0: .*/f0: Id/'; echo 'type Id = boolean'; } > new
expect_round_trip 50000
echo 'type Id (request): This was text, and is now a boolean.' > one
expect_exit 1 --changes --accept one
expect_lines 49999 '^type Id, now '

# Two changes at the deepest place that can be written, below a chain of 50,000 types.
deep() {
  awk -v leaf="$1" 'BEGIN {
    print "operation deep { request: T0, response: T0 }"
    for (i = 0; i < 50000; i++) printf "type T%d = { a: T%d }\n", i, i + 1
    printf "type T50000 = "
    for (i = 0; i < 999; i++) printf "list of "
    print leaf
  }'
}

deep text > old
deep boolean > new
expect_round_trip 2
expect_lines 1 '^type T50000\(\[\]\)\{999\} (response): This was text'
