#!/bin/sh
# Compares the policies on transactions of 20,000 records and on a value of 5 MB.
set -e

# Checks the four policies' numbers in the row that has the label.
expect_row() {
  found=$(sed -n "s/^$1  *//p" out | tr -s ' ')
  [ "$found" = "$2" ] || { echo "$1: expected $2, but got $found"; exit 1; }
}

awk 'BEGIN { print "begin"; for (i = 0; i < 20000; i++) print "put key" i, i; print "commit\nkill" }' > many
"$PROGRAM" compare many --memory 1000 --summary > out
expect_row 'memory needed (pages)' '5,000 1 5,000 1'
expect_row 'records afterwards' '0 20,000 0 20,000'
"$PROGRAM" compare many --memory 5000 > out
expect_row 'records afterwards' '20,000 20,000 20,000 20,000'

head -c 5000000 /dev/zero | tr '\0' x > value
{ printf 'begin\nput long '; cat value; printf '\ncommit\nkill\n'; } > long
"$PROGRAM" create store --steal yes --force no
"$PROGRAM" run store long --memory 100 > out
"$PROGRAM" show store > out
{ printf 'long = '; cat value; echo; } | cmp - out

# A kill at a write makes the redo log try sizes of memory, but mustn't make it try thousands. It
# needs 200 pages to have 200 committed ones to write, and it never has 300.
for case in '200 200' '300 5,000'; do
  set -- $case
  awk -v write="$1" 'BEGIN {
    for (i = 0; i < 1000; i += 40) {
      print "begin"; for (j = i; j < i + 40; j++) print "put old" j, j; print "commit"
    }
    print "kill after write " write "\nbegin"; for (i = 0; i < 20000; i++) print "put key" i, i
  }' > doomed
  timeout 60 "$PROGRAM" compare doomed --summary > out
  expect_row 'memory needed (pages)' "5,000 1 $2 1"
done

# Here each commit might have brought the kill forward, so no size is ruled out in advance.
awk 'BEGIN {
  print "kill after write 2500"
  for (i = 0; i < 1000; i++) print "begin\nput counter", i, "\ncommit"
  print "begin"; for (i = 1; i < 12000; i++) print "put key" i, i
}' > busy
timeout 60 "$PROGRAM" compare busy --summary > out || { echo "busy: exit code $?"; exit 1; }
expect_row 'memory needed (pages)' '3,000 1 3,000 1'
