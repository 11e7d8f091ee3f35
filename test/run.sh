#!/bin/sh
# Tests the output and exit codes of the built program, $PROGRAM. It runs in an empty folder.
set -eu

# Runs a command, saves what it prints in the files out and err, and checks its exit code.
expect_exit() {
  expected_code=$1
  shift
  code=0
  "$@" > out 2> err || code=$?
  if [ "$code" != "$expected_code" ]; then
    echo "$*: expected exit code $expected_code, but got $code: $(cat err)"
    exit 1
  fi
}

expect_text() {
  grep -qF -- "$2" "$1" || { echo "expected '$2' in $1, but got: $(cat "$1")"; exit 1; }
}

example="$(dirname "$0")/../examples/shankhapushpa.vine"

# The same seed grows the same plant in another process.
expect_exit 0 "$PROGRAM" grow "$example" --plan pinch-twice
mv out first
expect_exit 0 "$PROGRAM" grow "$example" --plan pinch-twice
diff first out
expect_text out 'shoots beyond'

# It grows the same plant in a later version too. This is the table in README.md.
expect_exit 0 "$PROGRAM" compare "$example" --runs 100
tail -n 4 out > table
diff - table <<'END'
unpruned         1.0 (1-1)    5.3 (1-9)      1.0 (1-1)  12.8 (11-16)   0.0 (0-0)
pinch-once       3.0 (3-3)  11.1 (6-17)      2.3 (1-3)  32.1 (23-39)   1.0 (1-1)
pinch-twice     7.3 (3-11)   8.6 (3-15)      2.9 (1-5)  39.2 (25-50)   4.0 (4-4)
pinch-and-trim   4.1 (1-8)  10.9 (5-21)      0.0 (0-0)  39.3 (23-50)  6.1 (4-10)
END

expect_exit 2 "$PROGRAM" grow missing
expect_text err 'no such file or folder'

# A disk that's full, where the system has one to try.
if [ -w /dev/full ]; then
  expect_exit 3 sh -c '"$0" grow "$1" > /dev/full' "$PROGRAM" "$example"
  expect_text err 'the output is incomplete'
fi

expect_exit 0 "$PROGRAM" --help
expect_text out usage
