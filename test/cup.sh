#!/bin/sh
# The owner's six examples of the County Cup, byte for byte. Each checksum is that of the output
# that the owner gave. src/county.tests spells out their lines on the cup.
set -eu

# The arguments are the seed, the checksum, and the lines to type, which semicolons separate.
expect_sum() {
  echo "$3" | tr ';' '\n' | "$PROGRAM" --seed "$1" > game
  test "$(cksum < game)" = "$2" || { echo "seed $1 prints something else for: $3"; exit 1; }
}

expect_sum 1 '698970732 1398' \
  'cup;withdraw;enter;enter;status;withdraw;status'
expect_sum 1 '991668465 5135' \
  'rehearse 9;rehearse 9;rehearse 9;rehearse 6;rehearse 6;preview 9;preview 1 9 6'
expect_sum 2 '551625359 9702' \
  'program 1 2;concert;program 2 3;concert;enter;program 9 1;concert;cup'
expect_sum 3 '3706990831 7178' \
  'program 1 2;concert;enter;program 2 3;concert;program 1 4;concert;withdraw;enter;status'
expect_sum 1 '471569760 10869' \
  'enter;rehearse 9;rehearse 9;rehearse 9;program 1 2;concert;program 2 3;concert;rehearse 9;rehearse 7;program 7 9;concert;cup'
expect_sum 1 '2644013803 10275' \
  'enter;rehearse 9;rehearse 9;rehearse 9;program 1 2;concert;rehearse 9;program 2 3;concert;rehearse 9;rehearse 1;program 1 9;concert;cup'
