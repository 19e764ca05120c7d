# Notes

## Open questions about the spec
- Does a center of weight exactly above the end of its support lie "over" it? Here it does: the
  book stands, with a margin of 0. Every stored solution relies on that, for its teacup at least.
- Where would a piece tip if it doesn't reach the end of its support? Here it's at that end all the
  same, so the margin says how far its center could move. In puzzle 4, `f 0` and `m -3` show the
  Missal tipping "left at -8", though it ends at -6. The alternative is to measure to the ends of
  the part that touches, which would change margins, but not what stands.
- Does the teacup weigh anything, and where is its distance measured? Here it weighs 4 oz, has to
  balance as a book does, and is measured from the table's edge to its middle.
- What does a placement that would tip cost the player? Here nothing: it's shown, and refused.

## Rules that must always hold
1. My stack stands after every placement: the center of weight of each book and its load is over
   its support, with no rounding.
2. Each book rests on just one book or the table, and nothing passes through a book, a lamp, a
   shelf or a wall.
3. A legal placement is never refused, and a refused one leaves my stack as it was.
4. I can use only the puzzle's books, and each of them once.
5. The margins and tipping points that I'm shown are the true ones.
6. Every target can be reached by a legal building order, and I win only by reaching it.
7. A piece goes where I send it, on the support that I name, or is refused. Looking, or asking for a
   hint, never changes my stack.

## Other rules
- Books are uniform and equally thick, and a piece's middle goes on a whole inch.
- The room has walls at -14 and 24, so that the picture fits in 80 columns. The table runs from the
  left wall to 0, and several books may lie on it.
- A margin runs to the nearer end of the book below, or to the right end in a tie. For a book on the
  table it always runs to the edge.
- Pieces may touch each other's ends, and lamps, shelves and walls, but none of those holds a piece
  up or down.
- A piece lands on the highest one below it, passing any lamp or shelf on the way. `on BOOK` or
  `on table` slides it in lower down, unless it would touch the underside of another piece. A piece
  that's sent `on BOOK` and would miss that book is refused, even if another could hold it there.
- The teacup goes on a book, and carries nothing. It may be set down short of the target.
- If a placement would tip several books, the message names the highest, and the table shows a
  negative margin for each.
- A hint never takes pieces from a stack that can win with up to three books in hand. With more in
  hand it knows only one stored solution, and may take back pieces that another could have used.
- Opening a puzzle clears the table. Any puzzle can be opened at any time, and nothing is saved.
- A blank line draws the stack again, and the end of the input ends the game.
