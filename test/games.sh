#!/bin/sh
# Plays the owner's examples in test/games, and shows each line that's printed differently.
# NAME.in has the lines to type. NAME.out has all that the owner says should be printed, and its
# first line gives the seed.
set -eu

status=0
for typed in "$(dirname "$0")"/games/*.in; do
  expected=${typed%.in}.out
  seed=$(sed -n '1s/^THE CHANGING VOICES (seed \(.*\))$/\1/p' "$expected")
  "$PROGRAM" --seed "$seed" < "$typed" > printed || { echo "$typed: exit code $?"; status=1; }
  diff -u "$expected" printed || status=1
done

exit $status
