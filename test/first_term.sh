#!/bin/sh
# Types the first term that README.md shows, and looks for what it says is printed.
set -eu

readme=$(dirname "$0")/../README.md

# Prints the lines of the page's code blocks of this kind.
blocks() { sed -n "/^\`\`\`$1\$/,/^\`\`\`\$/{/^\`\`\`/!p}" "$readme"; }

blocks typed | "$PROGRAM" --seed 1 > game
blocks printed > shown
test -s shown
if grep -vxFf game shown; then
  echo "README.md shows those lines, but the game doesn't print them"
  exit 1
fi

grep -q ' Score: 54\.$' game
