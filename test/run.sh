#!/bin/sh
# Tests the output and exit codes of the built program, $PROGRAM. It runs in an empty folder.
set -eu

# Runs a command, saves what it prints in the files out and err, and checks its exit code.
expect_exit() {
  expected_code=$1
  shift
  code=0
  "$@" > out 2> err || code=$?
  if [ "$code" != "$expected_code" ]; then
    echo "$*: expected exit code $expected_code, but got $code: $(cat err)"
    exit 1
  fi
}

expect_text() {
  grep -qF -- "$2" "$1" || { echo "expected '$2' in $1, but got: $(cat "$1")"; exit 1; }
}

echo 'v2 | Ada Byron | Lakes | swimming=yes 2020-09-01' > old.slips
echo 'v2 | Ada Byron | Lakes | swimming=yes 9999-09-01' > misdated.slips

expect_exit 0 "$PROGRAM" check old.slips
expect_exit 1 "$PROGRAM" check misdated.slips
expect_text out 'misdated.slips:1: "swimming=yes 9999-09-01" is dated in the future'

echo 'v3 | Ada Byron | Lakes | swimming=withdrawn 2020-10-05' > office.slips
expect_exit 0 "$PROGRAM" merge --into office.slips old.slips
expect_text office.slips 'swimming=withdrawn 2020-10-05 | swimming=yes 2020-09-01'

echo 'Lakes | Mr Okafor | Ada Byron' > groups.txt
expect_exit 0 "$PROGRAM" sheets --groups groups.txt office.slips old.slips
expect_text out 'Ada Byron  NO      NO                   NO        NO      NO'
expect_text out 'Swimming: permission withdrawn (2020-10-05)'

expect_exit 2 "$PROGRAM" check missing
expect_text err 'no such file or folder'

# A report or a sheet that can't be written is a job that wasn't done.
for command in check 'sheets --groups groups.txt'; do
  expect_exit 2 sh -c '"$0" $1 old.slips > /dev/full' "$PROGRAM" "$command"
  expect_text err 'the disk is full'
done

# These two zones never share a date. The day is read twice, in case midnight comes in between.
for zone in LINT-14 AOE12; do
  before=$(TZ=$zone date +%F)
  expect_exit 0 env TZ=$zone "$PROGRAM" sheets --groups groups.txt old.slips
  grep -qx "Printed: *$before" out || expect_text out "Printed:     $(TZ=$zone date +%F)"
done
