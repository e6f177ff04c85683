#!/bin/sh
# The owner's examples of what the game says about singers, byte for byte. Each checksum is that of
# the output that the owner gave.
set -eu

# The arguments are the seed, the checksum, and the lines to type, which semicolons separate.
expect_sum() {
  echo "$3" | tr ';' '\n' | "$PROGRAM" --seed "$1" > game
  test "$(cksum < game)" = "$2" || { echo "seed $1 prints something else for: $3"; exit 1; }
}

# Followers who can't reach a single note, which src/review.tests spells out.
expect_sum 8 '2191287527 5567' \
  'assign Theo bass;stand Theo A6;stand Uri A5;program 3 1;rehearse 3 bass;concert'
expect_sum 42 '1689265010 6800' \
  'stand Zeb Otto Nadia C5;assign Zeb bass;program 7 1;rehearse 7 bass;rehearse 7 bass;singer Zeb;singer Nadia;song 7;concert'

# Milo's warning, and what the rules say of a cracking voice.
expect_sum 59 '2250874278 11160' \
  'program 5 9;concert;program 5 9;concert;singer Milo;program 5 9;concert'
expect_sum 1 '1933059003 3213' 'rules'

# Names with a star.
expect_sum 1 '4022411721 2029' \
  'singer Ines*;coach INES*;assign Ines*, Juno* alto in 2;stand Ines* Kit B2;swap Wilf Ines*;singer Ines**;singer Zed*;singer *;stand Ines Ines* C1'

# Repeated names.
expect_sum 1 '1859383973 931' \
  'assign luca luca alto;assign Kit Luca Kit, Seth Luca tenor in 2;assign Ines Ines* alto;singer Luca;stand Luca Luca A1'
