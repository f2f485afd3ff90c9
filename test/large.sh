#!/bin/sh
# Runs the built program, $PROGRAM, on descriptions that are large, deep and tangled.
set -eu
. "$(dirname "$0")/helpers.sh"

# Each run takes a second or two. One whose time grew with the square of its input would be killed.
ulimit -t 20

# 2,000 types that all lead to each other, and 200 operations. Only the first type changes.
tangle 10 types=2000 links=5 operations=200 edit_every=2000 > old
tangle 5 types=2000 links=5 operations=200 edit_every=2000 > new
expect_exit 1 old new
expect_lines 200 'The maximum length was 10, and is now 5'
expect_lines 4000 '^  request.*\.name$'
expect_lines 200 'and more paths'
expect_lines 0 '^  response'

# A change at the bottom of 100,000 named types, with as many aliases between them.
aliased_chain() {
  awk -v leaf="$1" 'BEGIN {
    for (i = 0; i < 100000; i++) printf "type T%d = { a: U%d }\ntype U%d = T%d\n", i, i, i, i + 1
    print "type T100000 = " leaf
    print "operation deep { request: {}, response: T0 }"
  }'
}

aliased_chain text > old
aliased_chain boolean > new
expect_exit 1 old new
expect_lines 1 'This was text, and is now a boolean'
[ "$(sed -n 2p out | tr -cd a | wc -c)" -eq 100000 ]

# A change at the bottom of 40,000 named types, which each use the next one twice.
ladder() {
  awk -v leaf="$1" 'BEGIN {
    for (i = 0; i < 40000; i++) printf "type T%d = { a: T%d, b: T%d }\n", i, i + 1, i + 1
    print "type T40000 = " leaf
    print "operation deep { request: {}, response: T0 }"
  }'
}

ladder text > old
ladder boolean > new
expect_exit 1 old new
expect_lines 20 '^  response'

# P has a near use and a far one. Below it are $2 changed types that lead back to it, and a chain of
# $3 types with a change at the bottom. Each way round P passes a field twice, and is shorter than
# the far use. So for each change, the search has to get past all of those to list the far path.
crowded() {
  awk -v limit="$1" -v width="$2" -v depth="$3" 'BEGIN {
    printf "type P = { q: Q }\ntype Q = { chain: T0"
    for (i = 0; i < width; i++) printf ", b%d?: B%d", i, i
    print " }"
    for (i = 0; i < width; i++) printf "type B%d = { v: text(..%d), back?: P }\n", i, limit
    for (i = 0; i < depth; i++) printf "type T%d = { a: T%d }\n", i, i + 1
    printf "type T%d = text(..%d)\n", depth, limit
    print "type Request = { near: P, far: { a: { b: { c: { d: P } } } } }"
    print "operation save { request: Request, response: {} }"
  }'
}

crowded 10 2000 100000 > old
crowded 5 2000 100000 > new
expect_exit 1 old new
expect_lines 2001 '^  request\.near\.'
expect_lines 2001 '^  request\.far\.'

# 300,000 changes in one record.
wide text 300000 > old
wide boolean 300000 > new
expect_exit 1 old new
expect_lines 300000 'This was text, and is now a boolean'

# The deepest nesting that can be written without names.
nest() {
  awk -v leaf="$1" 'BEGIN {
    printf "operation nested { response: {}, request: "
    for (i = 0; i < 999; i++) printf "{ a: "
    printf "%s", leaf
    for (i = 0; i < 1000; i++) printf " }"
  }'
}

nest number > old
nest integer > new
expect_exit 1 old new
expect_lines 1 'a number with a fraction'
