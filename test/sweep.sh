#!/bin/sh
# Sweeps 50 two-record transfers on real files, which takes a second or two and leaves nothing behind.
set -e
. "$(dirname "$0")/rows.sh"

mkdir scratch
export TMPDIR="$PWD/scratch"

# Each transfer is between page 0 and page 1.
awk 'BEGIN {
  print "begin"; for (i = 0; i < 8; i++) print "put account" i, 100; print "commit"
  for (i = 1; i <= 50; i++) print "begin\nput account0", 100 - i, "\nput account4", 100 + i, "\ncommit"
}' > transfers
timeout 20 "$PROGRAM" sweep transfers > out || { echo "transfers: exit code $?"; exit 1; }
[ -z "$(ls -A scratch)" ] || { echo "the sweep left $(ls -A scratch)"; exit 1; }

# Each of the 51 transactions makes 3 writes without steal, and 5 with it.
expect_row 'tried' '307 511 307 511'
expect_row 'unsafe with full recovery' '0 0 0 0'

# Under force, each commit has three bad points: in either page's write, and between the two.
expect_row 'unsafe without undo' '0 153 0 0'
