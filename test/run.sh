#!/bin/sh
# Tests the output and exit codes of the built program, $PROGRAM. It runs in an empty folder.
set -eu

# Runs a command, saves what it prints in the files out and err, and checks its exit code.
expect_exit() {
  expected_code=$1
  shift
  code=0
  "$@" > out 2> err || code=$?
  if [ "$code" != "$expected_code" ]; then
    echo "$*: expected exit code $expected_code, but got $code: $(cat err)"
    exit 1
  fi
}

expect_text() {
  grep -qF -- "$2" "$1" || { echo "expected '$2' in $1, but got: $(cat "$1")"; exit 1; }
}

example="$(dirname "$0")/../examples/shankhapushpa.vine"

# The same seed grows the same plant in another process.
expect_exit 0 "$PROGRAM" grow "$example" --plan pinch-twice
mv out first
expect_exit 0 "$PROGRAM" grow "$example" --plan pinch-twice
diff first out
expect_text out 'shoots beyond'

# It grows the same plant in a later version too. This is the table in README.md.
expect_exit 0 "$PROGRAM" compare "$example" --runs 100
tail -n 4 out > table
diff - table <<'END'
unpruned         1.0 (1-1)    4.8 (1-9)      1.0 (1-1)  12.3 (10-15)  0.0 (0-0)
pinch-once       3.0 (3-3)  11.2 (4-19)      2.3 (1-3)  31.6 (23-40)  1.0 (1-1)
pinch-twice     7.5 (4-10)   8.2 (3-17)      3.0 (1-5)  39.2 (18-53)  4.0 (3-4)
pinch-and-trim   4.1 (1-7)  11.5 (6-18)      0.0 (0-0)  39.1 (24-51)  6.1 (4-8)
END

expect_exit 2 "$PROGRAM" grow missing
expect_text err 'no such file or folder'

# A disk that's full, where the system has one to try.
if [ -w /dev/full ]; then
  expect_exit 3 sh -c '"$0" grow "$1" > /dev/full' "$PROGRAM" "$example"
  expect_text err 'the output is incomplete'
fi

expect_exit 0 "$PROGRAM" --help
expect_text out usage
