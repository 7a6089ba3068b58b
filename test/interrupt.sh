#!/bin/sh
# Interrupts long comparisons, each of which has to end by that signal and leave nothing behind.
set -e

mkdir scratch
export TMPDIR="$PWD/scratch"

# Takes a signal, the exit code that stands for it, and the arguments of compare.
interrupt() {
  signal=$1 expected=$2
  shift 2
  code=0
  timeout --preserve-status -s $signal -k 20 1.5 "$PROGRAM" compare "$@" > out 2> errors || code=$?
  [ $code = $expected ] && [ ! -s out ] || { echo "$signal, $*: exit code $code"; exit 1; }
  echo 'survive: the comparison was interrupted' | diff - errors
  [ -z "$(ls -A scratch)" ] || { echo "$signal, $*: left $(du -sh scratch)"; exit 1; }
}

awk 'BEGIN {
  print "begin"; for (i = 0; i < 100000; i++) print "put key" i, i, "\nflush page", int(i / 4)
  print "commit"
}' > flushed
interrupt INT 130 flushed
interrupt TERM 143 flushed
interrupt HUP 129 flushed
