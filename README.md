# Past the Table's Edge

This is a stacking puzzle for the terminal. You're a bored librarian who wants to set a teacup far
beyond the edge of the table. You place mismatched books one at a time, use the heavy ones as
counterweights, and steer around the lamps and shelves. The stack has to stand after every
placement. There are twelve puzzles, with from one to seven books.

## How to play
Build the game with `stet build`, and run `tmp/main` to begin with the first puzzle.

To place a piece, type its name or its first letter, and then where its middle goes, in inches past
the table's edge. A negative number is back over the table. You win when the teacup's middle reaches
the goal. A placement that would tip the stack is shown and then refused, so it costs you nothing to
try one.

Here is a whole game, which you can start with `tmp/main --puzzle 3`. The Atlas can't hold the
teacup until the Hymnal weighs down its other end. The lines that you type are marked with `>`,
which you leave out.

```text
PAST THE TABLE'S EDGE

You're a bored librarian, and you'd like your tea a long way from the table.
Stack books out past the edge, one at a time, and set the teacup on one.
Name a piece and say where its middle goes. The edge is at 0, so "journal -3"
is 3 inches back from it, and "teacup 2" is 2 past it. Type help for more.

Puzzle 3 of 12: Ballast
The Hymnal is too short to reach anywhere, but it has other gifts.
Get the teacup's middle 7 inches past the edge.

|                                       goal                                |
|                                         :                                 |
|                                         :                                 |
|"""""""""""""""""""""""""""|             :                                 |
|  | |                 | |                :                                 |
+-'-+-'-+-'-+-'-+-'-+-'-+-'-+-'-+-'-+-'-+-'-+-'-+-'-+-'-+-'-+-'-+-'-+-'-+-'-+
   -12 -10 -8  -6  -4  -2   0   2   4   6   8  10  12  14  16  18  20  22  24

        in  oz  at  on    total  center  margin  would tip
Atlas   14  24      hand
Hymnal   4  22      hand
Teacup   2   4      hand

> atlas 0
|                                       goal                                |
|                                         :                                 |
|             [=============A=============]                                 |
|"""""""""""""""""""""""""""|             :                                 |
|  | |                 | |                :                                 |
+-'-+-'-+-'-+-'-+-'-+-'-+-'-+-'-+-'-+-'-+-'-+-'-+-'-+-'-+-'-+-'-+-'-+-'-+-'-+
   -12 -10 -8  -6  -4  -2   0   2   4   6   8  10  12  14  16  18  20  22  24

        in  oz  at  on     total  center  margin  would tip
Atlas   14  24   0  table     24       0       0  right at 0
Hymnal   4  22      hand
Teacup   2   4      hand

Closest to tipping: the Atlas, to the right over the table's edge (at 0), with
nothing to spare.

> teacup 7
|                                       goal                                |
|                                       \_T_/                               |
|             [=============A=============]                                 |
|"""""""""""""""""""""""""""^             :                                 |
|  | |                 | |                :                                 |
+-'-+-'-+-'-+-'-+-'-+-'-+-'-+-'-+-'-+-'-+-'-+-'-+-'-+-'-+-'-+-'-+-'-+-'-+-'-+
   -12 -10 -8  -6  -4  -2   0   2   4   6   8  10  12  14  16  18  20  22  24

        in  oz  at  on     total  center  margin  would tip
Teacup   2   4   7  A          4       7       0  right at 7
Atlas   14  24   0  table     28       1      -1  right at 0
Hymnal   4  22      hand

The Atlas would tip to the right over the table's edge (at 0). With its load,
its center of weight would be at 1, which is 1 in too far. The ^ marks the
tipping point.

You snatch the Teacup back, and the stack is as it was.

> hymnal -2
|                                       goal                                |
|                   [===H===]             :                                 |
|             [=============A=============]                                 |
|"""""""""""""""""""""""""""|             :                                 |
|  | |                 | |                :                                 |
+-'-+-'-+-'-+-'-+-'-+-'-+-'-+-'-+-'-+-'-+-'-+-'-+-'-+-'-+-'-+-'-+-'-+-'-+-'-+
   -12 -10 -8  -6  -4  -2   0   2   4   6   8  10  12  14  16  18  20  22  24

        in  oz  at  on     total  center  margin  would tip
Hymnal   4  22  -2  A         22      -2       5  left at -7
Atlas   14  24   0  table     46  -22/23   22/23  right at 0
Teacup   2   4      hand

Closest to tipping: the Atlas, to the right over the table's edge (at 0), with
22/23 in to spare.

> teacup 7
|                                       goal                                |
|                   [===H===]           \_T_/                               |
|             [=============A=============]                                 |
|"""""""""""""""""""""""""""|             :                                 |
|  | |                 | |                :                                 |
+-'-+-'-+-'-+-'-+-'-+-'-+-'-+-'-+-'-+-'-+-'-+-'-+-'-+-'-+-'-+-'-+-'-+-'-+-'-+
   -12 -10 -8  -6  -4  -2   0   2   4   6   8  10  12  14  16  18  20  22  24

        in  oz  at  on     total  center  margin  would tip
Hymnal   4  22  -2  A         22      -2       5  left at -7
Teacup   2   4   7  A          4       7       0  right at 7
Atlas   14  24   0  table     50   -8/25    8/25  right at 0

Closest to tipping: the Teacup, to the right over the end of the Atlas (at 7),
with nothing to spare.

Solved! The tea stands 7 inches past the table's edge. Type next for another.
```

Under each picture, `in` and `oz` are a piece's length and weight, `at` is its middle, and `on` is
what it rests on. Its load is all that it carries. `total` is the weight of the piece and its load,
`center` is their center of weight, and `margin` is how far that is from the point where the piece
would tip.

The order in which the pieces went on is the stack's building order. These commands let you choose a
support, or adjust a stack without starting again:

    atlas 7 on folio      slide the Atlas in on the Folio, under whatever is higher up
    shift folio 1         move the Folio's middle to 1, with its load
    shift folio 1 alone   move only the Folio
    where teacup          list where the teacup can go, or shift to if it's placed
    back 2                take back the last two pieces of the building order
    back missal           take back the Missal, with its load
    undo                  reverse the latest placement, shift or back

A shift is made only if the stack could have been built that way, in the same order and with each
piece on the same support. Likewise, a piece is taken back by name only if the rest could have been
built in their order without it, so a counterweight stays until you've moved or taken back what
needs it. Type `hint` if you're stuck, and `help` for the other commands. NOTES.md has the finer
rules.

## What's proved
Stet's prover has checked these for every stack and every command. They're about what the game does
and the numbers that it works out. Apart from the last two, they say nothing about the text that you
type or see.

- **The stack stands,** by exact arithmetic. However you place, shift, go back or undo, it could be
  built from an empty table in its building order, standing at every stage. Taken as a whole, it
  never has its center of weight past the table's edge.
- **The pieces are solid.** None floats, rests on two others, or passes through another piece, a
  wall or the space that the puzzle gives to a lamp or a shelf.
- **A piece goes where you send it,** or is refused. Sent `on BOOK`, it rests on that book, and with
  no support named, it lands on the highest piece below it.
- **A piece is placed exactly when that's legal:** it's one of the puzzle's and still in hand, it
  hits nothing, every piece has one support, and everything stands. Touching isn't hitting.
- **A placement is refused for a true reason,** provided that any book you name after `on` is there
  and the piece would meet it.
- **A shift is made exactly when the new stack could be built.** The piece goes where you send it,
  and its load moves as far unless you say `alone`. Every piece keeps its support and its place in
  the building order.
- **`back missal` takes just that piece and its load,** and leaves the rest where they are and in
  their order. It's done exactly when the rest could be built that way. `back 2` takes just the last
  two pieces of the order.
- **`undo` restores exactly the stack** from before the latest placement, shift or `back` that isn't
  reversed yet, with its building order. Restarting or opening a puzzle clears the table and leaves
  nothing to undo.
- **A refused placement, shift or `back` changes nothing,** and neither do `where`, `hint`, `look`,
  `help` and `puzzles`.
- **`where` finds exactly the positions that would be accepted,** on each support or for each kind
  of shift.
- **The margins are exact,** as are each piece's total weight and center of weight, in your stack
  and in a placement that would tip. Each margin runs to the end of the support that NOTES.md names.
  The piece that's picked as closest to tipping has the least margin, and if several would tip, the
  highest is picked.
- **You win exactly when the teacup is at the goal** or beyond. The puzzle then counts as solved
  until you quit, and the answer says "Solved!" with the teacup's distance.
- **A line that's read as a placement, a shift or a `back` by name uses the piece that you typed,**
  and any position, support or `alone` that you gave.

## What's only tested
These have been tried on many examples, and aren't proved.

- **Reading and printing.** The program recognizes each kind of command, passes it to the game, and
  prints the answer in under 80 columns. A mistyped line gets advice.
- **What you're shown.** The picture, the table of margins, the lists from `where` and the words
  about the closest call, a tip or a win are compared with a separate model. That's done for every
  move and each `where` and `back` by name at each stage of each solution, for every shift of each
  finished solution, for tall towers and for random play. Those tests also check that only a win
  says "Solved!".
- **The other refusals.** The game gives the right reason when the book after `on` is missed or
  isn't there, and when a shift or a `back` is refused.
- **The puzzles.** Lamps and shelves have the right shapes. Each goal is reached by replaying its
  stored building order through the rules. With up to four books, a search of every stack on a
  single base also finds that the goal can't be beaten.
- **The hints.** Following them wins. In every way to place a solution's last three books, a hint
  keeps a stack that can still win. In random play, a hint says `back` only if no shift would do. A
  hint takes under two seconds on the slowest stacks that a random search found.

Overflow and indexes that the compiler doesn't prove safe are checked as the game runs.

## A tour of the code
The code is in src/. Run `stet prove` for the proofs, and `stet test --scripts` for the tests.

- **A command's path.** main.stet reads each line, and commands.stet parses it or gives advice on
  it. `Game.respond` in game.stet states what each command does, and does it.
- **The things in the room.** pieces.stet has the books, room.stet has the table, lamps and shelves,
  and placement.stet says where a piece lies and what it rests on. To add a puzzle, put it in
  puzzles.stet, with a building order that reaches its goal.
- **The rules.** legality.stet states them, stack.stet enforces them, and balance.stet has the
  physics. solidity.stet and overall_balance.stet guard against a mistake in the rules themselves,
  by proving in other terms that pieces are solid and that the whole stack stays on the table.
- **The commands.** moves.stet finds the placement that a move asks for, shifts.stet rebuilds a
  stack for a shift, and removals.stet rebuilds it without a piece. choices.stet tries every
  position for `where`, and hints.stet chooses a hint.
- **The answers.** report.stet words them and lays them out, with the drawing from picture.stet, the
  numbers from margins.stet and the introduction from manual.stet, which also has the help.
- **The tests.** A module's own tests are in the .tests file of the same name, and sittings.tests
  has whole games. play.tests plays against the model, through the player in player.tests and the
  random commands in random_play.tests. The model's rules are in model.tests, its pictures in
  scene.tests and its words in wording.tests. It repeats the game's logic on purpose, so keep the
  two apart. test/run.sh tries the built program.
