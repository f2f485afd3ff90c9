#!/bin/sh
# Tests the output and exit codes of the built program, $PROGRAM. It runs in an empty folder.
set -eu

# Runs a command, saves what it prints in the files out and err, and checks its exit code.
expect_exit() {
  expected_code=$1
  shift
  code=0
  "$@" > out 2> err || code=$?
  if [ "$code" != "$expected_code" ]; then
    echo "$*: expected exit code $expected_code, but got $code: $(cat err)"
    exit 1
  fi
}

expect_text() {
  grep -qF -- "$2" "$1" || { echo "expected '$2' in $1, but got: $(cat "$1")"; exit 1; }
}

echo 'operation count { request: integer(1..9), response: integer(1..9) }' > wide
echo 'operation count { request: integer(1..5), response: integer(1..5) }' > narrow

expect_exit 0 "$PROGRAM" wide wide
expect_text out 'No breaking changes in 1 operation.'

cat > expected <<END
operation count
  request
    The maximum was 9, and is now 5.
    Old clients may send a number above 5, which the service will refuse.

Breaking changes in 1 of 1 operation.
END
expect_exit 1 "$PROGRAM" wide narrow
diff expected out

# The published description often comes from version control, through a pipe.
cat wide | expect_exit 1 "$PROGRAM" /dev/stdin narrow
diff expected out

expect_exit 2 "$PROGRAM" wide missing
expect_text err 'no such file or folder'

expect_exit 0 "$PROGRAM" --help
expect_text out usage
