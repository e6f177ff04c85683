#!/bin/sh
# A kept game is only its moves, so they have to go on giving the same game. This plays three whole
# games that never enter the cup. They print too much to keep, so test/replay.sums has the checksum
# of each term, as `cksum town-*` writes it below. Term 00 is the welcome.
set -eu

for term in $(seq 30); do
  newest=$((term + 8))
  printf 'program %s 9 %s\n' $((term % 8 + 1)) $((newest > 9 ? newest : 1))
  printf 'rehearse %s\nrehearse 9\nrehearse 9 alto\nsongs\nroster\npreview\nconcert\n' $newest
done > moves

for seed in 1 2 7; do
  "$PROGRAM" --seed $seed < moves > game
  grep -q '^Final score: ' game
  awk -v seed=$seed '/^== Year/ { term++ } { print > sprintf("town-%s-term-%02d", seed, term) }' game
done

cksum town-* | diff -u "$(dirname "$0")/replay.sums" - || {
  echo 'These terms have changed. To see the lines that did, run `stet review REV --scripts`,'
  echo 'where REV is the last commit that passed.'
  exit 1
}
