#!/bin/sh
# Moves that never enter the cup still give the game that they gave before there was one.
set -eu

for term in $(seq 30); do
  newest=$((term + 8))
  printf 'program %s 9 %s\n' $((term % 8 + 1)) $((newest > 9 ? newest : 1))
  printf 'rehearse %s\nrehearse 9\nrehearse 9 alto\nsongs\nroster\npreview\nconcert\n' $newest
done > moves

# The status gains a line on the cup, and a preview may gain the adjudicator's marks.
expect_sum() {
  "$PROGRAM" --seed "$1" < moves > game
  grep -q '^Final score: ' game
  sum=$(grep -v -e '^Cup: ' -e '^Adjudicator: ' game | cksum)
  test "$sum" = "$2" || { echo "the game of seed $1 has changed"; exit 1; }
}

# These are the checksums of all that the last program without a cup printed, with one more
# "is losing heart" in seeds 1 and 7, each for a child whose confidence is exactly 25.
expect_sum 1 '1184255607 312269'
expect_sum 2 '1912489472 308889'
expect_sum 7 '2831937858 308830'
