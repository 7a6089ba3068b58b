#!/bin/sh
# Runs the built program, $PROGRAM, on real files under each policy.
set -e

for steal in yes no; do
  for force in yes no; do
    store=$steal-$force
    "$PROGRAM" create $store --steal $steal --force $force
    printf 'begin\nput a 1\ncommit\nbegin\nput a 2\nkill during write 1\ncommit\n' |
      "$PROGRAM" run $store - > out
    printf 'T1 committed\nkilled at line 7\n' | diff - out
    "$PROGRAM" show $store > out
    echo 'a = 1' | diff - out
  done
done
