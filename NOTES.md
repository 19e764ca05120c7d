# Notes

## Open questions about the spec
- What should `back missal` do when the other pieces need the Missal as a counterweight? The ticket
  has no refusal for that, and says that they stay where they are and in their order, which would
  break rule 8. So it's refused, as after `f 0`, `m -6`, `a 7` in puzzle 4. That goes too for pieces
  that would stand as they are, but would tip at an earlier stage of their building order.

## Rules that must always hold
1. My stack stands after every placement: the center of weight of each book and its load is over
   its support, with no rounding.
2. Each book rests on just one book or the table, and nothing passes through a book, a lamp, a
   shelf or a wall.
3. A legal placement is never refused, and a refused one leaves my stack as it was.
4. I can use only the puzzle's books, and each of them once.
5. The margins and tipping points that I'm shown are the true ones.
6. Every target can be reached by a legal building order, and I win only by reaching it.
7. A piece goes where I send it, on the support that I name, or is refused. Looking, or asking for a
   hint, never changes my stack.
8. However I shift, go back or undo, my stack could be built from an empty table in its building
   order, standing at every stage.
9. `where` lists exactly the positions that would be accepted, and changes nothing.
10. `undo` restores exactly the stack that I had before, with its building order.
11. Taking back a piece by name never takes or moves any piece but that one and its load.

## Other rules
- Books are uniform and equally thick, and a piece's middle goes on a whole inch.
- The room has walls at -14 and 24, so that the picture fits in 80 columns. The table runs from the
  left wall to 0, and several books may lie on it.
- A center of weight exactly above the end of its support stands, with a margin of 0.
- A margin runs to the nearer end of the book below, or to the right end in a tie, even if the piece
  doesn't reach that end. For a book on the table it always runs to the edge.
- Pieces may touch each other's ends, and lamps, shelves and walls, but none of those holds a piece
  up or down.
- A piece lands on the highest one below it, passing any lamp or shelf on the way. `on BOOK` or
  `on table` slides it in lower down, unless it would touch the underside of another piece. A piece
  that's sent `on BOOK` and would miss that book is refused, even if another could hold it there.
- The teacup weighs 4 oz, goes on a book, balances as a book does, and carries nothing. Its distance
  runs from the table's edge to its middle. It may be set down short of the target, and the answer
  then ends "Try where, shift or back."
- A placement that would tip costs nothing: it's shown, and refused. If it would tip several books,
  the message names the highest, and the table shows a negative margin for each.
- `shift`, `where`, `back` and `alone` are typed as whole words, so `s` and `b` are still books.
- `shift folio 1` puts a placed piece's middle at 1, and moves all that it carries by the same
  distance. With `alone`, only that piece moves. Every piece keeps its support and its place in the
  building order.
- A shift is made exactly when the new stack could be built in that order, each piece `on` its
  support, so it may hop a lamp. A refusal names the first piece that couldn't be placed, and gives
  the answer that placing it then would get.
- A shift can win, and the puzzle stays solved if it's shifted back or pieces are taken back.
- `where` lists the middles for a piece in hand on each support that has any: the table first, then
  the books in building order. For a placed piece it lists the shifts with its load and alone, both
  counting where it is now.
- `back 2` returns the last two pieces of the building order to the hand, and leaves the rest where
  they now are. `back` is `back 1`. A count below 1 or above the pieces placed gets a line of
  advice, but with nothing placed any count from 1 up gets "There's nothing to take back."
- `back missal` returns the Missal to the hand with all that it carries, however high. The rest keep
  their places, supports and order, and a piece that's placed again goes last. It's refused exactly
  when the rest couldn't be built in that order, and then answers as a refused shift does.
- `back` with a piece in hand says that it isn't in the stack, and with a book from another puzzle
  that it's out on loan, even with nothing placed. With anything but one piece or one whole number,
  it gets a line of advice that shows both forms.
- `undo` reverses the latest placement, shift or `back` that isn't reversed yet, however many there
  have been. Commands that change nothing don't count.
- A hint never takes pieces from a stack that can win with up to three books in hand. With more in
  hand it knows only one stored solution, and may take back pieces that another could have used.
- Before a hint says to type `back`, it looks for one shift that wins, or that gives a stack from
  which it would take nothing back. It says `alone` only if no shift with a load will do. Following
  the hints wins, and none takes over two seconds.
- Restarting or opening a puzzle clears the table, and leaves nothing to undo. Any puzzle can be
  opened at any time, and nothing is saved.
- A blank line draws the stack again, and the end of the input ends the game.
