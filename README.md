# Past the Table's Edge

A stacking puzzle for the terminal. You're a bored librarian who wants to set a teacup far beyond
the edge of the table. Place mismatched books one at a time, use the heavy ones as counterweights,
and steer around the lamps and shelves. The stack has to stand after every placement. There are
twelve puzzles, with from one to seven books.

## Playing

    stet build
    tmp/main               # begins with the first puzzle
    tmp/main --puzzle 4

Name a piece, or give its first letter, and say where its middle goes, in inches past the edge. In
puzzle 4, type `folio 0` and then `atlas 7`, and you'll see the Folio tip over the table's edge. It
needs its counterweight first. Go on with `missal -6`, `atlas 7` and `teacup 14`:

```text
|                                                     goal                  |
|                                                     \_T_/                 |
|         [#####M#####]     [=============A=============]                   |
|           [===============F===============]           :                   |
|"""""""""""""""""""""""""""|                           :                   |
|  | |                 | |                              :                   |
+-'-+-'-+-'-+-'-+-'-+-'-+-'-+-'-+-'-+-'-+-'-+-'-+-'-+-'-+-'-+-'-+-'-+-'-+-'-+
   -12 -10 -8  -6  -4  -2   0   2   4   6   8  10  12  14  16  18  20  22  24

        in  oz  at  on     total  center  margin  would tip
Teacup   2   4  14  A          4      14       0  right at 14
Missal   6  40  -6  F         40      -6       2  left at -8
Atlas   14  24   7  F         28       8       0  right at 8
Folio   16  20   0  table     88   -2/11    2/11  right at 0

Closest to tipping: the Atlas, to the right over the end of the Folio (at 8),
with nothing to spare.

Solved! The tea stands 14 inches past the table's edge. Type next for another.
```

`total` is the weight of a piece and all that it carries, `center` is their center of weight, and
`margin` is how far that is from the point where it would tip. `help` lists the other commands, such
as `undo` and `hint`.

## What's proved
- The stack stands after every placement and every undo, by exact arithmetic. Taken as a whole, it
  never has its center of weight past the table's edge.
- A placement is accepted exactly when it's legal: the piece is one of the puzzle's and still in
  hand, it hits nothing, every piece has one support, and everything stands. A refused placement
  leaves the stack as it was.
- The center of weight, the margin and the tipping point that are worked out for a piece are the
  true ones.
- A puzzle is marked as solved only when its stack holds the teacup at the target or beyond.

## What's only tested
- Each target is reached by replaying its stored building order through the rules. With up to four
  books, a search of every stack on a single base also finds that the target can't be beaten.
- The space that each lamp and shelf takes up.
- Reading commands, and choosing the row where a piece lands.
- The picture, the table, the printed fractions, and which book a message names.
- Following the hints wins.

Overflow and indexes that the compiler doesn't prove safe are checked at run time.

## The code
src/legality.stet states the rules, src/stack.stet enforces them, and src/balance.stet has the
physics. To add a puzzle, put it in src/puzzles.stet, with a building order that reaches its target.
