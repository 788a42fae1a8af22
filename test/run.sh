#!/bin/sh
# Tests the output and exit codes of the built program, $PROGRAM. It runs in an empty folder.
set -eu

# Runs a command, saves what it prints in the files out and err, and checks its exit code.
expect_exit() {
  expected_code=$1
  shift
  code=0
  "$@" > out 2> err || code=$?
  if [ "$code" != "$expected_code" ]; then
    echo "$*: expected exit code $expected_code, but got $code: $(cat err)"
    exit 1
  fi
}

expect_text() {
  grep -qF -- "$2" "$1" || { echo "expected '$2' in $1, but got: $(cat "$1")"; exit 1; }
}

cp "$(dirname "$0")/../examples/cartoner.json" in
expect_exit 0 "$PROGRAM" in gearbox --reported 2025-07-01
expect_text out 'covered until 2027-03-10 or 7140 h more'

expect_exit 1 "$PROGRAM" - wheel --reported 2025-07-01 < in
expect_text err 'the machine has no part "wheel"'

expect_exit 2 "$PROGRAM" missing --reported 2025-07-01
expect_text err 'no such file or folder'

expect_exit 0 "$PROGRAM" --help
expect_text out usage

# Every write to /dev/full fails, as it would on a full disk.
to_full_disk() { "$@" > /dev/full; }

for format in '' --json; do
  expect_exit 3 to_full_disk "$PROGRAM" in --reported 2025-07-01 $format
  expect_text err 'the output is incomplete'
done
