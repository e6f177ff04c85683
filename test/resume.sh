#!/bin/sh
# Keeps a game over several sittings, by the very command that README.md gives the player.
set -eu

command=$(grep 'tee -a moves' "$(dirname "$0")/../README.md")
mkdir tmp
ln -s "$PROGRAM" tmp/main

# The argument is what the player types, as a format for printf.
sit() { printf "$1" | sh -c "$command"; }

# A sitting that ends with these keys costs neither its own concert nor the next sitting's.
expect_kept() {
  rm -f moves
  sit "program 1 2\nconcert\n$1" > /dev/null
  sit 'program 1 2\nconcert\n' > /dev/null
  sit '' | grep -q 'concert 3 of 30' || { printf 'moves were lost after: %s\n' "$1"; exit 1; }
}

expect_kept ''
expect_kept 'quit\n'
expect_kept 'quit \n'
expect_kept 'status'  # Ctrl-D in the middle of a line
expect_kept '\000\n'  # Ctrl-Space
