#!/bin/sh
# Tests the output and exit codes of the built program, $PROGRAM. It runs in an empty folder.
set -eu

# Runs a command, saves what it prints in the files out and err, and checks its exit code.
expect_exit() {
  expected_code=$1
  shift
  code=0
  "$@" > out 2> err || code=$?
  if [ "$code" != "$expected_code" ]; then
    echo "$*: expected exit code $expected_code, but got $code: $(cat err)"
    exit 1
  fi
}

expect_text() {
  grep -qF -- "$2" "$1" || { echo "expected '$2' in $1, but got: $(cat "$1")"; exit 1; }
}

printf 'offices hq\nhq: use gas 2026-01-01 5\n' > in
expect_exit 0 "$PROGRAM" run in
expect_text out 'hq#1 sets gas use to 5 on 2026-01-01'

here=$(dirname "$0")
expect_exit 0 "$PROGRAM" run "$here/../examples/first-quarter.txt"
diff "$here/first-quarter.out" out

# Prints README.md's indented block between two lines of its text, without any blank lines.
readme_block() {
  sed -n "/$1/,/$2/s/^    //p" "$here/../README.md"
}

grep . "$here/../examples/january.txt" > scenario
readme_block '^## Run a scenario' '^Build the program' | diff - scenario
expect_exit 0 "$PROGRAM" run "$here/../examples/january.txt"
readme_block '^It prints:' '^[A-Z]' | diff - out

expect_exit 2 "$PROGRAM" run missing
expect_text err 'no such file or folder'

expect_exit 0 "$PROGRAM" --help
expect_text out usage
