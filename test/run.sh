#!/bin/sh
# Plays the built program, $PROGRAM. It runs in an empty folder.
set -eu

expect_text() {
  grep -qF -- "$1" out || { echo "expected '$1', but the output ends: $(tail -n 30 out)"; exit 1; }
}

# The game in README.md.
printf '%s\n' 'folio 0' 'atlas 7' 'missal -6' 'atlas 7' 'teacup 14' quit | "$PROGRAM" -p 4 > out
expect_text "The Folio would tip to the right over the table's edge (at 0)."
expect_text 'Solved! The tea stands 14 inches past'

# Neither a huge line nor bytes that aren't text end the game.
{ head -c 5000000 /dev/zero; printf '\n\377\376 3\nj -2\nt 4\n'; } | "$PROGRAM" > out
expect_text 'Solved!'
