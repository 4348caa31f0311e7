#!/bin/sh
# Tests the output and exit codes of the built program, $PROGRAM. It runs in an empty folder.
set -eu

# Runs a command, saves what it prints in the files out and err, and checks its exit code.
expect_exit() {
  expected_code=$1
  shift
  code=0
  "$@" > out 2> err || code=$?
  if [ "$code" != "$expected_code" ]; then
    echo "$*: expected exit code $expected_code, but got $code: $(cat err)"
    exit 1
  fi
}

expect_text() {
  grep -qF -- "$2" "$1" || { echo "expected '$2' in $1, but got: $(cat "$1")"; exit 1; }
}

examples=$(dirname "$0")/../examples

expect_exit 0 "$PROGRAM" grade "$examples/season.csv" "$examples/staged.cut"
expect_text out 'Bekwai lot B-3: undecided'
expect_text out 'Bekwai switches to strict: 2 of the last 5 lots did not pass (B-1, B-3).'

expect_exit 0 "$PROGRAM" compare "$examples/season.csv" "$examples/full.cut" "$examples/staged.cut"
expect_text out '2,450 to 2,550  1,050 to 1,150 fewer'

expect_exit 0 "$PROGRAM" status "$examples/season.csv" "$examples/staged.cut" 2026-10-21
expect_text out 'Bekwai  B-3  light    100   100      200  2026-11-03  borderline for I on mouldy'
expect_text out 'If no more samples come, Bekwai switches to strict on 2026-11-02, when B-2 closes.'

expect_exit 1 "$PROGRAM" grade "$examples/season.csv" "$examples/season.csv"
expect_text err 'season.csv:1:1: expected "defects"'

expect_exit 2 "$PROGRAM" grade missing "$examples/staged.cut"
expect_text err 'no such file or folder'

# A report that couldn't be written mustn't look like a success.
if [ -c /dev/full ]; then
  onto_full_disk() { "$@" > /dev/full; }
  expect_exit 3 onto_full_disk "$PROGRAM" grade "$examples/season.csv" "$examples/staged.cut"
  expect_text err 'the output is incomplete'
fi

expect_exit 0 "$PROGRAM" --help
expect_text out usage
