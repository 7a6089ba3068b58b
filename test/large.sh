#!/bin/sh
# Compares the policies on transactions of 20,000 records and on a value of 5 MB.
set -e
. "$(dirname "$0")/rows.sh"

awk 'BEGIN { print "begin"; for (i = 0; i < 20000; i++) print "put key" i, i; print "commit\nkill" }' > many
"$PROGRAM" compare many --memory 1000 --summary > out
expect_row 'memory needed (pages)' '5,000 1 5,000 1'
expect_row 'records afterwards' '0 20,000 0 20,000'
"$PROGRAM" compare many --memory 5000 > out
expect_row 'records afterwards' '20,000 20,000 20,000 20,000'
"$PROGRAM" compare many --memory 5000 --without both > out
expect_row 'outcome' 'safe safe lost lost'

head -c 5000000 /dev/zero | tr '\0' x > value
{ printf 'begin\nput long '; cat value; printf '\ncommit\nkill\n'; } > long
"$PROGRAM" create store --steal yes --force no
"$PROGRAM" run store long --memory 100 > out
"$PROGRAM" show store > out
{ printf 'long = '; cat value; echo; } | cmp - out

# The memory needed counts all of a large transaction, though a kill at a write comes long before it.
awk 'BEGIN {
  print "kill after write 300"
  for (i = 0; i < 1000; i++) print "begin\nput counter", i, "\ncommit"
  print "begin"; for (i = 1; i < 20000; i++) print "put key" i, i
}' > doomed
timeout 60 "$PROGRAM" compare doomed --summary > out || { echo "doomed: exit code $?"; exit 1; }
expect_row 'memory needed (pages)' '5,000 1 5,000 1'

# Each of 5,000 pages is flushed before its commit, where only steal allows it, and again after.
awk 'BEGIN {
  print "begin"; for (i = 0; i < 20000; i++) print "put key" i, i
  for (i = 0; i < 5000; i++) print "flush page", i
  print "commit"
  for (i = 0; i < 5000; i++) print "flush page", i
  print "kill"
}' > flushed
"$PROGRAM" compare flushed --memory 5000 --without both --summary > out
expect_row 'data pages written' '5,000 5,000 5,000 5,000'
expect_row 'outcome' 'safe safe safe safe'

# All of 20,000 keys have the same label, so each is listed in full under each policy.
sed 's|^put key|put customer/2027/january/account/|' many > alike
timeout 60 "$PROGRAM" compare alike --memory 5000 > out || { echo "alike: exit code $?"; exit 1; }
[ "$(sed '1,/^IN FULL$/d' out | wc -l)" -eq 80000 ] || { echo "alike: not all were listed"; exit 1; }
