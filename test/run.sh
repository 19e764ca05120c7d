#!/bin/sh
# Plays the built program, $PROGRAM. It runs in an empty folder.
set -eu

expect_text() {
  grep -qF -- "$1" out || { echo "expected '$1', but the output ends: $(tail -n 30 out)"; exit 1; }
}

# A game with a tip and a win.
printf '%s\n' 'folio 0' 'atlas 7' 'missal -6' 'atlas 7' 'teacup 14' quit | "$PROGRAM" -p 4 > out
expect_text "The Folio would tip to the right over the table's edge (at 0)."
expect_text 'Solved! The tea stands 14 inches past'

# Neither a huge line nor bytes that aren't text end the game.
{ head -c 5000000 /dev/zero; printf '\n\377\376 3\nj -2\nt 4\n'; } | "$PROGRAM" > out
expect_text 'Solved!'

# No hint takes over two seconds. These are the slowest stacks that a random search found.
hint_in_time() {
  puzzle=$1
  shift
  printf '%s\n' "$@" hint | timeout 2 "$PROGRAM" -p "$puzzle" > out || { echo "too slow: $*"; exit 1; }
  expect_text 'You recall a different way.'
}

hint_in_time 12 'e -2' 'f 1' 's 6' 'm -7'
hint_in_time 12 'f -5' 'a -3' 'e 0' 'j 1'
hint_in_time 12 'e -5' 'f -2' 'm -8' 'a 6' 'h 2'
hint_in_time 11 'g -4' 'e 0' 'f 1'
