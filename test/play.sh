#!/bin/sh
# Plays all ten years through the built program, $PROGRAM. It runs in an empty folder.
set -eu

for term in $(seq 30); do
  newest=$((term + 8))
  printf 'program %s 1\nrehearse %s\nrehearse %s\nrehearse 1\nconcert\n' $newest $newest $newest
done > moves

"$PROGRAM" --seed 7 < moves > first
test "$(grep -c '^THE GAZETTE' first)" = 30
for passage in Opening Verse Bridge Finale; do
  test "$(grep -c "^  $passage (" first)" = 60
done
grep -q '^Final score: ' first

# The same seed and lines give the same game, which is how a player resumes one.
"$PROGRAM" --seed 7 < moves > second
cmp first second

# A huge line, or one that isn't text, is refused, and the game goes on.
{ head -c 1000000 /dev/zero | tr '\0' x; printf '\n\377\376\nquit\n'; } | "$PROGRAM" --seed 7 > odd
test "$(grep -c "^I don't know" odd)" = 2
grep -q 'You put down the baton' odd
