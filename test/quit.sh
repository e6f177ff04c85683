#!/bin/sh
# Leaves a kept game by `quit`, under the very command that README.md gives the player.
set -eu

command=$(grep 'tee -a moves' "$(dirname "$0")/../README.md")
mkdir tmp
ln -s "$PROGRAM" tmp/main

# The argument is what the player types before Ctrl-D, as a format for printf.
sit() { printf "$1" | sh -c "$command"; }

# The same with no Ctrl-D: the keyboard stays open, so the sitting has to end by itself.
sit_and_wait() {
  rm -f keyboard
  mkfifo keyboard
  { printf "$1" >&3; timeout 20 sh -c "$command" < keyboard 3>&-; } 3<> keyboard
}

complain() { printf '%s\n' "$1"; exit 1; }

sit 'program 1 2\nquit\nconcert\n' > /dev/null
sit '' > resumed
grep -q '^Program: Letter' resumed || complain 'the line before quit was lost'
! grep -q 'THE GAZETTE' resumed || complain 'the line after quit was played'

sit_and_wait 'quit\n' > /dev/null || complain 'quit did not give the terminal back'
