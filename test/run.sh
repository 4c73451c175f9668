#!/bin/sh
# Tests the output and exit codes of the built program, $PROGRAM. It runs in an empty folder.
set -eu

# Runs a command, saves what it prints in the files out and err, and checks its exit code.
expect_exit() {
  expected_code=$1
  shift
  code=0
  "$@" > out 2> err || code=$?
  if [ "$code" != "$expected_code" ]; then
    echo "$*: expected exit code $expected_code, but got $code: $(cat err)"
    exit 1
  fi
}

expect_text() {
  grep -qF -- "$2" "$1" || { echo "expected '$2' in $1, but got: $(cat "$1")"; exit 1; }
}

example=$(dirname "$0")/../examples/orders.csv

expect_exit 0 "$PROGRAM" compare "$example" --today 2027-01-06
expect_text out 'Işık Oyuncak  100%  gold         6/12  50.0%  no badge   down'
expect_text out 'Badges on 2027-01-06: 1 up, 2 down, 1 same.'

# This is "Işık" in Windows-1254, which mustn't be read as some other name.
printf 'I\376\375k\n' > turkish.csv
expect_exit 2 "$PROGRAM" compare turkish.csv
expect_text err 'UTF-8'

expect_exit 2 "$PROGRAM" compare missing
expect_text err 'no such file or folder'

# A report that couldn't be written mustn't pass for a whole one.
if [ -w /dev/full ]; then
  expect_exit 3 sh -c '"$PROGRAM" compare "$1" --today 2027-01-06 > /dev/full' sh "$example"
  expect_text err 'the output is incomplete'
fi

expect_exit 0 "$PROGRAM" --help
expect_text out usage
