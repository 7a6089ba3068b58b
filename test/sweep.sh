#!/bin/sh
# Sweeps 50 two-record transfers on real files, which takes a second or two and leaves nothing behind.
set -e

# Checks the four policies' numbers in the row that has the label.
expect_row() {
  found=$(sed -n "s/^$1  *//p" out | tr -s ' ')
  [ "$found" = "$2" ] || { echo "$1: expected $2, but got $found"; exit 1; }
}

expect_no_files() {
  [ -z "$(ls -A scratch)" ] || { echo "$1 left $(ls -A scratch)"; exit 1; }
}

mkdir scratch
export TMPDIR="$PWD/scratch"

# Each transfer is between page 0 and page 1.
awk 'BEGIN {
  print "begin"; for (i = 0; i < 8; i++) print "put account" i, 100; print "commit"
  for (i = 1; i <= 50; i++) print "begin\nput account0", 100 - i, "\nput account4", 100 + i, "\ncommit"
}' > transfers
timeout 20 "$PROGRAM" sweep transfers > out || { echo "transfers: exit code $?"; exit 1; }
expect_no_files 'a sweep'

# Each of the 51 transactions makes 3 writes without steal, and 5 with it.
expect_row 'tried' '307 511 307 511'
expect_row 'unsafe with full recovery' '0 0 0 0'

# Under force, each commit has three bad points: in either page's write, and between the two.
expect_row 'unsafe without undo' '0 153 0 0'

# This one would take hours, but it's stopped, and then it has to end by that signal.
awk 'BEGIN { for (i = 0; i < 20000; i++) print "begin\nput counter", i, "\ncommit" }' > endless
for stop in INT:130 TERM:143 HUP:129; do
  code=0
  timeout --preserve-status -s "${stop%:*}" -k 20 1 "$PROGRAM" sweep endless > out 2> errors || code=$?
  [ $code = "${stop#*:}" ] && [ ! -s out ] || { echo "$stop: exit code $code"; exit 1; }
  echo 'survive: the sweep was interrupted' | diff - errors
  expect_no_files "$stop"
done
