#!/bin/sh
# Keeps a game over several sittings, by the very command that README.md gives the player.
set -eu

command=$(grep 'tee -a moves' "$(dirname "$0")/../README.md")
mkdir tmp
ln -s "$PROGRAM" tmp/main

# The argument is what the player types, as a format for printf.
sit() { printf "$1" | sh -c "$command"; }

# A sitting that ends with these keys costs neither its own concert nor the next sitting's.
expect_kept() {
  rm -f moves
  sit "program 1 2\nconcert\n$1" > /dev/null
  sit 'program 1 2\nconcert\n' > /dev/null
  sit '' | grep -q 'concert 3 of 30' || { printf 'moves were lost after: %s\n' "$1"; exit 1; }
}

expect_kept ''
expect_kept 'quit\n'
expect_kept 'quit \n'
expect_kept 'status'  # Ctrl-D in the middle of a line
expect_kept '\000\n'  # Ctrl-Space

# Whatever byte the player slips in, before or after a word, and whether or not the line is ended.
for code in $(seq 0 255); do
  key=$(printf '\\%03o' "$code")
  for ending in "$key" "${key}quit\n" "QUIT$key\n"; do expect_kept "$ending"; done
done

# Every kind of order is kept: a game that's left after each line is the game played in one go.
set -- 'program 1 6 9' 'assign Luca alto' 'assign Kit, Seth s in 6' 'stand Kit B3' 'chalk' \
  'swap Ivo Wilf' 'rehearse 9' 'rehearse 1 alto' 'coach Esme' 'enter' 'concert' 'withdraw' 'restore' \
  'roster'
rm moves
for line in "$@"; do sit "$line" > /dev/null; done
sit '' > resumed
printf '%s\n' "$@" | "$PROGRAM" --seed 1 | cmp - resumed
