# Notes

## Rules that must always hold
1. However I place, shift, go back or undo, my stack could be built from an empty table in its
   building order, standing at every stage: the center of weight of each book and its load is over
   its support, with no rounding.
2. Each book rests on just one book or the table, and nothing passes through a book, a lamp, a
   shelf or a wall.
3. I can use only the puzzle's books, and each of them once.
4. A piece goes where I send it, on the support that I name, or is refused. A legal placement is
   never refused.
5. A refusal leaves my stack as it was, and so does looking, asking `where` or asking for a hint.
6. The margins and tipping points that I'm shown are the true ones.
7. Every target can be reached by a legal building order, and I win only by reaching it.
8. `where` lists exactly the positions that would be accepted.
9. `undo` restores exactly the stack that I had before, with its building order.
10. Taking back a piece by name never takes or moves any piece but that one and its load.

## Other rules
- Books are uniform and equally thick, and a piece's middle goes on a whole inch.
- The room has walls at -14 and 24, so that the picture fits in 80 columns. The table runs from the
  left wall to 0, and several books may lie on it.
- A center of weight exactly above the end of its support stands, with a margin of 0.
- A margin runs to the nearer end of the book below, or to the right end in a tie, even if the piece
  doesn't reach that end. For a book on the table it always runs to the edge.
- Pieces may touch each other's ends, and lamps, shelves and walls, but none of those holds a piece
  up or down.
- A piece that's lowered or shifted passes any lamp or shelf on the way. One that's slid in
  `on BOOK` or `on table` is refused if it would touch the underside of another piece, or if it
  would miss that book, even where another could hold it.
- The teacup goes on a book, balances as a book does, and carries nothing. It may be set down short
  of the target, and the answer then ends "Try where, shift or back."
- When a placement would tip several books, the table shows a negative margin for each.
- A refused shift or `back` by name says which piece is the first that couldn't be placed again, and
  gives the answer that placing it then would get.
- `shift`, `where`, `back` and `alone` have no short forms.
- `where` lists the middles for a piece in hand on each support that has any: the table first, then
  the books in building order. For a placed piece it lists the shifts with its load and alone, both
  counting where it is now.
- `back` is `back 1`. A count below 1 or above the pieces placed gets a line of advice, but with
  nothing placed any count from 1 up gets "There's nothing to take back."
- `back` with a piece in hand says that it isn't in the stack, and with a book from another puzzle
  that it's out on loan, even with nothing placed. With anything but one piece or one whole number,
  it gets a line of advice that shows both forms.
- A piece that's taken back and placed again goes last in the building order.
- `undo` can reverse any number of changes. Commands that change nothing don't count.
- A hint never takes pieces from a stack that can win with up to three books in hand. With more in
  hand it knows only one stored solution, and may take back pieces that another could have used.
- Before a hint says to type `back`, it looks for one shift that wins, or that gives a stack from
  which it would take nothing back. It says `alone` only if no shift with a load will do. No hint
  takes over two seconds.
- Any puzzle can be opened at any time, and nothing is saved.
- A blank line draws the stack again, and the end of the input ends the game.
