#!/bin/sh
# Makes a store in the shell's own folder, under several names, and uses it at once from inside.
set -e
top=$PWD
ln -s bank link

for name in "$top/bank" . ../bank ../link "$top/link/" ../link/.; do
  mkdir bank
  cd bank
  "$PROGRAM" create "$name" --steal yes --force no
  printf 'begin\nput a 1\ncommit\n' | "$PROGRAM" run . - > ../out
  "$PROGRAM" show "$name" >> ../out
  printf 'T1 committed\na = 1\n' | diff - ../out
  cd ..
  [ -L link ]
  rm -r bank
done
