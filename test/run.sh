#!/bin/sh
# Tests the output and exit codes of the built program, $PROGRAM. It runs in an empty folder.
set -eu

# Runs a command, saves what it prints in the files out and err, and checks its exit code.
expect_exit() {
  expected_code=$1
  shift
  code=0
  "$@" > out 2> err || code=$?
  if [ "$code" != "$expected_code" ]; then
    echo "$*: expected exit code $expected_code, but got $code: $(cat err)"
    exit 1
  fi
}

expect_text() {
  grep -qF -- "$2" "$1" || { echo "expected '$2' in $1, but got: $(cat "$1")"; exit 1; }
}

printf '2x = 4\nx = 2\n' > right
expect_exit 0 "$PROGRAM" right
expect_text out 'right:1: right: x = 2'

printf 'x^2 = 3x\nx = 3\n' > wrong
expect_exit 1 "$PROGRAM" < wrong
expect_text out 'stdin:2: wrong: this step loses a solution'

printf 'x = 1\nx = \377\n' > damaged
expect_exit 2 "$PROGRAM" damaged
expect_text out 'damaged:2: not checked'

expect_exit 2 "$PROGRAM" missing
expect_text err 'no such file or folder'

expect_exit 0 "$PROGRAM" --help
expect_text out usage

# This is the example in README.md.
cp "$(dirname "$0")/homework.txt" .
expect_exit 1 "$PROGRAM" homework.txt
diff "$(dirname "$0")/homework.out" out
