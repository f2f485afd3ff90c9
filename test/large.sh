#!/bin/sh
# Runs the built program, $PROGRAM, on descriptions that are large, deep and tangled.
set -eu

# Each run takes a second or two. One whose time grew with the square of its input would be killed.
ulimit -t 20

# Compares the files old and new, expects breaking changes, and leaves the report in the file out.
expect_breaking() {
  code=0
  "$PROGRAM" old new > out || code=$?
  [ "$code" = 1 ] || { echo "expected exit code 1, but got $code"; exit 1; }
}

expect_lines() {
  count=$(grep -c -- "$2" out || true)
  [ "$count" = "$1" ] || { echo "expected $1 lines with '$2', but got $count"; exit 1; }
}

# 2,000 types that all lead to each other, and 200 operations. Only the first type changes.
tangle() {
  awk -v limit="$1" 'BEGIN {
    for (i = 0; i < 2000; i++) {
      printf "type T%d = { name: text(..%d)", i, i == 0 ? limit : 10
      for (j = 1; j <= 5; j++) printf ", link%d?: T%d", j, (i * 5 + j) % 2000
      print " }"
    }
    for (i = 0; i < 200; i++) printf "operation op%d { request: T%d, response: T%d }\n", i, i, i
  }'
}

tangle 10 > old
tangle 5 > new
expect_breaking
expect_lines 200 'The maximum length was 10, and is now 5'
expect_lines 4000 '^  request.*\.name$'
expect_lines 200 'and more paths'
expect_lines 0 '^  response'

# A change at the bottom of 100,000 named types, with as many aliases between them.
chain() {
  awk -v leaf="$1" 'BEGIN {
    for (i = 0; i < 100000; i++) printf "type T%d = { a: U%d }\ntype U%d = T%d\n", i, i, i, i + 1
    print "type T100000 = " leaf
    print "operation deep { request: {}, response: T0 }"
  }'
}

chain text > old
chain boolean > new
expect_breaking
expect_lines 1 'This was text, and is now a boolean'
[ "$(sed -n 2p out | tr -cd a | wc -c)" -eq 100000 ]

# A change at the bottom of 40,000 named types, which each use the next one twice.
ladder() {
  awk -v leaf="$1" 'BEGIN {
    for (i = 0; i < 40000; i++) printf "type T%d = { a: T%d, b: T%d }\n", i, i + 1, i + 1
    print "type T40000 = " leaf
    print "operation deep { request: {}, response: T0 }"
  }'
}

ladder text > old
ladder boolean > new
expect_breaking
expect_lines 20 '^  response'

# Paths round P use up the limit there, before its far use. Below it are $2 changed types that lead
# back to it, and a chain of $3 types with a change at the bottom.
crowded() {
  awk -v limit="$1" -v width="$2" -v depth="$3" 'BEGIN {
    printf "type P = { q: Q }\ntype Q = { chain: T0"
    for (i = 0; i < width; i++) printf ", b%d?: B%d", i, i
    print " }"
    for (i = 0; i < width; i++) printf "type B%d = { v: text(..%d), back?: P }\n", i, limit
    for (i = 0; i < depth; i++) printf "type T%d = { a: T%d }\n", i, i + 1
    printf "type T%d = text(..%d)\n", depth, limit
    print "type Request = { near: P, far: { a: { b: { c: { d: P } } } } }"
    print "operation save { request: Request, response: {} }"
  }'
}

crowded 10 2000 100000 > old
crowded 5 2000 100000 > new
expect_breaking
expect_lines 2001 '^  request\.near\.'
expect_lines 2001 '^  request\.far\.'

# 300,000 changes in one record.
wide() {
  awk -v leaf="$1" 'BEGIN {
    print "operation wide { request: T, response: {} }\ntype T = {"
    for (i = 0; i < 300000; i++) printf "f%d: %s\n", i, leaf
    print "}"
  }'
}

wide text > old
wide boolean > new
expect_breaking
expect_lines 300000 'This was text, and is now a boolean'

# The deepest nesting that can be written without names.
nest() {
  awk -v leaf="$1" 'BEGIN {
    printf "operation nested { response: {}, request: "
    for (i = 0; i < 999; i++) printf "{ a: "
    printf "%s", leaf
    for (i = 0; i < 1000; i++) printf " }"
  }'
}

nest number > old
nest integer > new
expect_breaking
expect_lines 1 'a number with a fraction'
