# What the scripts here share. Each runs in an empty folder, with the built program in $PROGRAM.

# Usage: expect_exit CODE ARGUMENT...
# Runs the program, and leaves what it prints in the files out and err. It may only write to err if
# it's expected to refuse the run.
expect_exit() {
  expected_code=$1
  shift
  code=0
  "$PROGRAM" "$@" > out 2> err || code=$?
  if [ "$code" != "$expected_code" ]; then
    echo "$*: expected exit code $expected_code, but got $code: $(head -3 err)"
    exit 1
  fi

  if [ "$code" != 2 ] && [ -s err ]; then
    echo "$*: expected no warning, but got: $(head -3 err)"
    exit 1
  fi
}

# Usage: expect_lines COUNT PATTERN
# Counts the lines of the file out that match.
expect_lines() {
  count=$(grep -c -- "$2" out || true)
  [ "$count" = "$1" ] || { echo "expected $1 lines with '$2', but got $count"; exit 1; }
}

# Usage: tangle LIMIT types=N links=N operations=N edit_every=N
# Prints types that all lead to each other, and operations that send and receive each in turn. The
# name in the first type, and in one of each edit_every after it, has LIMIT in place of 10.
tangle() {
  awk -v limit="$1" -v "$2" -v "$3" -v "$4" -v "$5" 'BEGIN {
    for (i = 0; i < types; i++) {
      printf "type T%d = { name: text(..%d)", i, i % edit_every == 0 ? limit : 10
      for (j = 1; j <= links; j++) printf ", link%d?: T%d", j, (i * links + j) % types
      print " }"
    }
    for (i = 0; i < operations; i++)
      printf "operation op%d { request: T%d, response: T%d }\n", i, i % types, i % types
  }'
}

# Usage: wide TYPE COUNT
# Prints a request that's one record, with COUNT fields of that type.
wide() {
  awk -v leaf="$1" -v count="$2" 'BEGIN {
    print "operation wide { request: T, response: {} }\ntype T = {"
    for (i = 0; i < count; i++) printf "f%d: %s\n", i, leaf
    print "}"
  }'
}
