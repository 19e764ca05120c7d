# Notes

## Open questions about the spec
- Does a center of weight exactly above the end of its support lie "over" it? Here it does: the
  book stands, with a margin of 0.
- Does the teacup weigh anything, and where is its distance measured? Here it weighs 4 oz, has to
  balance as a book does, and is measured from the table's edge to its middle.
- What does a placement that would tip cost the player? Here nothing: it's shown, and refused.

## Rules that must always hold
1. My stack stands after every placement: the center of weight of each book and its load is over
   its support, with no rounding.
2. Each book rests on just one book or the table, and nothing passes through a book, a lamp, a
   shelf or a wall.
3. A legal placement is never refused, and a refused one leaves my stack as it was.
4. I can use only the puzzle's books, and each of them once.
5. The margins and tipping points that I'm shown are the true ones.
6. Every target can be reached by a legal building order, and I win only by reaching it.
