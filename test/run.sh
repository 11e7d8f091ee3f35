#!/bin/sh
# Tests the output and exit codes of the built program, $PROGRAM. It runs in an empty folder.
set -eu

# Runs a command, saves what it prints in the files out and err, and checks its exit code.
expect_exit() {
  expected_code=$1
  shift
  code=0
  "$@" > out 2> err || code=$?
  if [ "$code" != "$expected_code" ]; then
    echo "$*: expected exit code $expected_code, but got $code: $(cat err)"
    exit 1
  fi
}

expect_text() {
  grep -qF -- "$2" "$1" || { echo "expected '$2' in $1, but got: $(cat "$1")"; exit 1; }
}

example="$(dirname "$0")/../examples/shankhapushpa.vine"

# The same seed grows the same plant in another process.
expect_exit 0 "$PROGRAM" grow "$example" --plan pinch-twice
mv out first
expect_exit 0 "$PROGRAM" grow "$example" --plan pinch-twice
diff first out
expect_text out 'shoots beyond'

# It grows the same plant in a later version too. This is the table in README.md.
expect_exit 0 "$PROGRAM" compare "$example" --runs 100
tail -n 4 out > table
diff - table <<'END'
unpruned         1.0 (1-1)    5.3 (1-9)      1.0 (1-1)  12.8 (11-16)   0.0 (0-0)
pinch-once       3.0 (3-3)  11.1 (6-17)      2.3 (1-3)  32.1 (23-39)   1.0 (1-1)
pinch-twice     7.3 (3-11)   8.6 (3-15)      2.9 (1-5)  39.2 (25-50)   4.0 (4-4)
pinch-and-trim   4.1 (1-8)  10.9 (5-21)      0.0 (0-0)  39.3 (23-50)  6.1 (4-10)
END

# This is the search in README.md.
expect_exit 0 "$PROGRAM" search "${example%.vine}-search.vine" --runs 100 --top 3
diff - out <<'END'
Plans tried: 73, kept: 73, best by cover

Mean (least-most) of seeds 1 to 100
plan            tips      flowers  shoots beyond       cover %        cuts         bloom  won-tied-lost
two/6/7    3.1 (0-5)  13.1 (6-20)      0.0 (0-0)  44.5 (34-54)   3.5 (2-6)  48.1 (30-68)        0-100-0
two/5/12  6.4 (3-10)    3.3 (0-8)      0.0 (0-0)  44.1 (33-54)  8.2 (6-11)   22.5 (9-35)        42-7-51
two/4/12  6.0 (3-11)    3.5 (0-7)      0.0 (0-0)  42.8 (27-53)  8.0 (5-10)  34.1 (13-48)        33-9-58
END

expect_exit 2 "$PROGRAM" grow missing
expect_text err 'no such file or folder'

# A disk that's full, where the system has one to try.
if [ -w /dev/full ]; then
  expect_exit 3 sh -c '"$0" grow "$1" > /dev/full' "$PROGRAM" "$example"
  expect_text err 'the output is incomplete'
fi

expect_exit 0 "$PROGRAM" --help
expect_text out usage
