# Past the Table's Edge

A stacking puzzle for the terminal. You're a bored librarian who wants to set a teacup far beyond
the edge of the table. Place mismatched books one at a time, use the heavy ones as counterweights,
and steer around the lamps and shelves. The stack has to stand after every placement. There are
twelve puzzles, with from one to seven books.

## Playing

    stet build
    tmp/main               # begins with the first puzzle
    tmp/main --puzzle 4

Name a piece, or give its first letter, and say where its middle goes, in inches past the edge. In
puzzle 4, type `folio 0` and then `atlas 7`, and you'll see the Folio tip over the table's edge. It
needs its counterweight first. Go on with `missal -6`, `atlas 7` and `teacup 14`:

```text
|                                                     goal                  |
|                                                     \_T_/                 |
|         [#####M#####]     [=============A=============]                   |
|           [===============F===============]           :                   |
|"""""""""""""""""""""""""""|                           :                   |
|  | |                 | |                              :                   |
+-'-+-'-+-'-+-'-+-'-+-'-+-'-+-'-+-'-+-'-+-'-+-'-+-'-+-'-+-'-+-'-+-'-+-'-+-'-+
   -12 -10 -8  -6  -4  -2   0   2   4   6   8  10  12  14  16  18  20  22  24

        in  oz  at  on     total  center  margin  would tip
Teacup   2   4  14  A          4      14       0  right at 14
Missal   6  40  -6  F         40      -6       2  left at -8
Atlas   14  24   7  F         28       8       0  right at 8
Folio   16  20   0  table     88   -2/11    2/11  right at 0

Closest to tipping: the Atlas, to the right over the end of the Folio (at 8),
with nothing to spare.

Solved! The tea stands 14 inches past the table's edge. Type next for another.
```

`total` is the weight of a piece and all that it carries, `center` is their center of weight, and
`margin` is how far that is from the point where it would tip.

You can adjust a stack without rebuilding it:

    shift folio 1         move the Folio's middle to 1, with all that it carries
    shift folio 1 alone   move only the Folio
    where teacup          list where the teacup can go, or shift to if it's placed
    back 2                take back the last two pieces of the building order
    back missal           take back the Missal, with all that it carries
    undo                  reverse the latest placement, shift or back

A shift is made only if the stack could have been built that way, in the same order and with each
piece on the same support. Likewise, a piece is taken back by name only if the rest could have been
built without it, so a counterweight stays until you've moved or taken back what needs it. `help`
lists the other commands, such as `hint`.

## What's proved
The proofs cover what the game does with a command, and the numbers that it works out. Reading what
you type and printing the answer (the picture, the table, the lists and the words) are only tested,
except where a rule below says otherwise.
- **The stack stands,** by exact arithmetic. However you place, shift, go back or undo, it could be
  built from an empty table in its building order, standing at every stage. Taken as a whole, it
  never has its center of weight past the table's edge. No piece floats, rests on two others, or
  passes through another piece, a wall or an obstacle. The shapes of the obstacles are only tested.
- **A piece goes where you send it,** or is refused. Sent `on BOOK`, it rests on that book, and with
  no support named, it lands on the highest piece below it.
- **A piece is placed exactly when that's legal:** it's one of the puzzle's and still in hand, it
  hits nothing, every piece has one support, and everything stands. Touching isn't hitting.
- **A shift is made exactly when the new stack could be built.** The piece goes where you send it,
  and its load moves as far unless you say `alone`. Every piece keeps its support and its place in
  the building order.
- **`back missal` takes just that piece and its load,** and leaves the rest where they are and in
  their order. It's done exactly when the rest could be built that way. `back 2` takes just the last
  two pieces of the order.
- **`undo` restores exactly the stack** from before the latest placement, shift or `back` that isn't
  reversed yet, with its building order. Restarting or opening a puzzle clears the table and leaves
  nothing to undo.
- **A refused placement, shift or `back` changes nothing,** and neither do `where`, `hint`, `look`,
  `help` and `puzzles`.
- **`where` finds exactly the positions that would be accepted,** on each support or for each kind
  of shift.
- **The margins are exact,** as are each piece's total weight and center of weight, in your stack
  and in a placement that would tip. A margin runs to the table's edge for a book on the table, and
  otherwise to the nearer end of the book below, even if the piece doesn't reach that end. The piece
  that's closest to tipping has the least margin, and if several would tip, the highest is picked.
- **A placement is refused for a true reason.** The reason is only tested when the book after `on`
  is missed or isn't there. So is all that's said of a refused shift or `back`.
- **You win exactly when the teacup is at the target** or beyond. The puzzle then counts as solved
  until you quit, and the answer says "Solved!" with the teacup's distance. That nothing else says
  "Solved!" is only tested.
- **A placement, a shift or a `back` by name uses the piece that you typed,** and any position,
  support or `alone` that you gave. Recognizing the kind of command is only tested.

## What's only tested
- Each target is reached by replaying its stored building order through the rules. With up to four
  books, a search of every stack on a single base also finds that the target can't be beaten.
- What's shown of a stack is compared with a separate model: every character of the picture, every
  cell of the table, and the words about the closest call, a tip or a win. That's done for every
  move of a piece in hand at each stage of each solution, for tall towers, and for random play.
  The model also checks every shift of each finished solution, `where` and `back` for each piece at
  each stage, and shifts, `where`, both forms of `back` and `undo` in random play.
- Following the hints wins. In every way to place a solution's last three books, a hint keeps a
  stack that can still win. In random play, a hint says `back` only if no shift would do.
- A hint takes under two seconds on the slowest stacks that a random search found, which take about
  a quarter of a second.
- The program passes each line to the game and prints its answer, in under 80 columns.

Overflow and indexes that the compiler doesn't prove safe are checked at run time.

## The code
src/legality.stet states the rules, src/stack.stet enforces them, and src/balance.stet has the
physics. src/moves.stet finds the placement that a move asks for, src/shifts.stet rebuilds a stack
for a shift, src/removals.stet rebuilds it without a piece, and src/choices.stet tries every
position for `where`. `Game.respond` in src/game.stet states what each command does. src/play.tests
plays the game against the model. To add a puzzle, put it in src/puzzles.stet, with a building order
that reaches its target.
