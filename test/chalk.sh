#!/bin/sh
# The owner's six examples of chalk and restore, byte for byte. Each checksum is that of the output
# that the owner gave. src/chalk.tests spells out what they show.
set -eu

# The arguments are the checksum, and the lines to type in town 1, which semicolons separate.
expect_sum() {
  echo "$2" | tr ';' '\n' | "$PROGRAM" --seed 1 > game
  test "$(cksum < game)" = "$1" || { echo "something else is printed for: $2"; exit 1; }
}

expect_sum '4237199986 3014' \
  'restore;chalk Kit;chalk;stand Kit B3;swap Ines Wilf;stand Seth Rory Hugo A2;restore 1;restore;status'
expect_sum '557271309 4281' \
  'chalk;stand Kit B3;chalk;swap Kit Juno;swap Juno Ivo;RESTORE;stand Kit C7;restore;restore'
expect_sum '2390387875 3083' \
  'chalk;stand Kit B3;assign Kit soprano;program 1 6;rehearse 1;rehearse 1;rehearse 1;rehearse 6;rehearse 6;coach Kit;restore;chalk;singer Kit;status'
expect_sum '2935929586 6231' \
  'stand Kit B3;chalk;stand Kit A5;program 1 6;concert;restore;preview 1'
expect_sum '3165832449 12078' \
  'chalk;swap Juno Esme;program 1 2;concert;program 2 3;concert;program 3 4;concert;rows;restore'
expect_sum '4075647246 12184' \
  'chalk;stand Juno C7;program 1 2;concert;program 1 2;concert;program 1 2;concert;rows;restore'
