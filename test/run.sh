#!/bin/sh
# Tests the output and exit codes of the built program, $PROGRAM.
set -eu
. "$(dirname "$0")/helpers.sh"

expect_text() {
  grep -qF -- "$2" "$1" || { echo "expected '$2' in $1, but got: $(cat "$1")"; exit 1; }
}

echo 'operation count { request: integer(1..9), response: integer(1..9) }' > loose
echo 'operation count { request: integer(1..5), response: integer(1..5) }' > tight

expect_exit 0 loose loose
expect_text out 'No breaking changes in 1 operation.'

cat > expected <<END
operation count
  request
    The maximum was 9, and is now 5.
    Old clients may send a number above 5, which the service will refuse.

Breaking changes in 1 of 1 operation.
END
expect_exit 1 loose tight
diff expected out

# The published description often comes from version control, through a pipe.
cat loose | expect_exit 1 /dev/stdin tight
diff expected out

expect_exit 2 loose missing
expect_text err 'no such file or folder'

expect_exit 0 --help
expect_text out usage
