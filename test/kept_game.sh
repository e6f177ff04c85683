#!/bin/sh
# Keeps a game over several sittings, by the very command that README.md gives the player.
set -eu

command=$(grep 'tee -a moves' "$(dirname "$0")/../README.md")
mkdir tmp
ln -s "$PROGRAM" tmp/main

complain() { printf '%s\n' "$1"; exit 1; }

# The argument is what the player types before Ctrl-D, as a format for printf.
sit() { printf "$1" | sh -c "$command"; }

# The same with no Ctrl-D: the keyboard stays open, so the sitting has to end by itself.
sit_and_wait() {
  rm -f keyboard
  mkfifo keyboard
  { printf "$1" >&3; timeout 20 sh -c "$command" < keyboard 3>&-; } 3<> keyboard
}

# A sitting that ends with these keys costs neither its own concert nor the next sitting's.
expect_kept() {
  rm -f moves
  sit "program 1 2\nconcert\n$1" > /dev/null
  sit 'program 1 2\nconcert\n' > /dev/null
  sit '' | grep -q 'concert 3 of 30' || complain "moves were lost after: $1"
}

# The game itself says which lines are a quit. Whichever this one is, the sitting has to be that same
# game, and the next has to begin just where it stopped.
expect_resumed() {
  keys="program 1 2\n$1\nconcert\n"
  printf "$keys" | "$PROGRAM" --seed 1 > plain
  rm -f moves
  if grep -q 'You put down the baton' plain; then
    sit_and_wait "$keys" > sitting || complain "the terminal hung after: $1"
    expected='program 1 2\nstatus\n'
  else
    sit "$keys" > sitting
    expected='program 1 2\nconcert\nstatus\n'
  fi

  cmp -s plain sitting || complain "the sitting was another game, with: $1"
  test "$(sit 'status\n' | tail -7)" = "$(printf "$expected" | "$PROGRAM" --seed 1 | tail -7)" ||
    complain "the game resumed somewhere else, after: $1"
}

# Every kind of order is kept: a game that's left after each line is the game played in one go.
set -- 'program 1 6 9' 'assign Luca alto' 'assign Kit, Seth s in 6' 'stand Kit B3' 'chalk' \
  'swap Ivo Wilf' 'rehearse 9' 'rehearse 1 alto' 'coach Esme' 'enter' 'concert' 'withdraw' 'restore' \
  'roster'
for line in "$@"; do sit "$line" > /dev/null; done
sit '' > resumed
printf '%s\n' "$@" | "$PROGRAM" --seed 1 | cmp - resumed

# Nothing after quit is played, and quit gives the terminal back.
rm moves
sit 'program 1 2\nquit\nconcert\n' > /dev/null
sit '' > resumed
grep -q '^Program: Letter' resumed || complain 'the line before quit was lost'
! grep -q 'THE GAZETTE' resumed || complain 'the line after quit was played'

sit_and_wait 'quit\n' > /dev/null || complain 'quit did not give the terminal back'

# Moves that are already kept may have any number of quits among them, and all still resume.
printf '\nprogram 1 2\nquit\n\nconcert\n QUIT \nprogram 3 4\nconcert' > moves
sit '' | grep -q 'concert 3 of 30' || complain 'moves that were kept earlier were lost'

expect_kept ''
expect_kept 'quit\n'
expect_kept 'quit \n'
expect_kept 'status'  # Ctrl-D in the middle of a line
expect_kept '\000\n'  # Ctrl-Space

# Whatever byte the player slips in, before or after a word, and whether or not the line is ended.
for code in $(seq 0 255); do
  key=$(printf '\\%03o' "$code")
  for ending in "$key" "${key}quit\n" "QUIT$key\n"; do expect_kept "$ending"; done
  expect_resumed "${key}quit"
  expect_resumed "QUIT$key"
done

# In a UTF-8 locale, a tool may take an em space for a space, or a dotless i for an i.
for LC_ALL in C C.UTF-8; do
  export LC_ALL
  for line in '  qUiT \t ' ', Quit ,\r' 'quit now' 'quit quit' 'singer quit' 'qu it' \
    'quit\342\200\203' 'qu\304\261t' '\357\273\277quit'; do
    expect_resumed "$line"
  done
done
