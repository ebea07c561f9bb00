#!/bin/sh
# Tests the output and exit codes of the built program, $PROGRAM. It runs in an empty folder.
set -eu
example="$(dirname "$0")/../example"

# Runs a command, saves what it prints in the files out and err, and checks its exit code.
expect_exit() {
  expected_code=$1
  shift
  code=0
  "$@" > out 2> err || code=$?
  if [ "$code" != "$expected_code" ]; then
    echo "$*: expected exit code $expected_code, but got $code: $(cat err)"
    exit 1
  fi
}

expect_text() {
  grep -qF -- "$2" "$1" || { echo "expected '$2' in $1, but got: $(cat "$1")"; exit 1; }
}

expect_exit 0 "$PROGRAM" "$example/streets.csv" "$example/applicants.csv"
diff "$example/plan.txt" out

expect_exit 0 "$PROGRAM" --budget 1,00,000 "$example/streets.csv" "$example/applicants.csv" --budget=205000
diff "$example/phases.txt" out

expect_exit 2 "$PROGRAM" "$example/streets.csv" "$example/applicants.csv" --budget ''
expect_text err budget

expect_exit 1 "$PROGRAM" "$example/applicants.csv" "$example/streets.csv"
expect_text err 'no column is named segment'

expect_exit 2 "$PROGRAM" missing "$example/applicants.csv"
expect_text err 'no such file or folder'

expect_exit 2 "$PROGRAM" "$example/streets.csv"
expect_text err APPLICANTS

expect_exit 3 sh -c '"$@" > /dev/full' sh "$PROGRAM" "$example/streets.csv" "$example/applicants.csv"
expect_text err 'the output is incomplete'

expect_exit 0 "$PROGRAM" --help
expect_text out usage
