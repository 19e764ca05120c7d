# Reviews

## 2027-01-08, of ebb0c36 (`back` by name)

**No bug found.**

What I tried, on the built program:
- About 3 million random commands in 12,000 games, over all twelve puzzles, against a model of my
  own with exact fractions. It checked what's accepted, every cell of the table, `where`, the piece
  that a refused shift or `back` names, the count taken back, `undo` down to the empty table, and
  that following the hints wins. Nothing differed, and no line was over 78 columns. I only looked
  over a few of the pictures.
- A search for the slowest hint in puzzles 11 and 12. The worst took 0.2 s, of the 2 s allowed: in
  puzzle 12, `f -1`, `e -8`, `j 7`, `s 6`, `hint`.
- Odd lines: capitals, tabs, CRLF, NUL, a Unicode minus, `back +1`, `back -0`, counts at and past
  2^63, extra words, a book sent on itself, and no last newline. Also bad options, a folder as the
  input, and the game piped into itself. Each was understood or got a line of advice or an error.
- 100,000 shifts of the largest stack, and then undoing everything, which took 2.6 s.
- The ticket's seven cases and the eight older ones, four of them as the ticket rewords them. All
  match byte for byte.

For the owner to decide. These follow NOTES.md, so they aren't bugs:
1. **`back` by name can be refused though the rest would stand.** In puzzle 12, type `f 0`, `h -8`,
   `j 6`, `m -3`, `back h`. The Folio, Journal and Missal balance without the Hymnal, but the Journal
   went on before the Missal, so the answer is "Built that way, the stack fails when the Journal
   goes on." `back j`, `j 6`, `back h` gets round it. The ticket names no refusal, but allowing this
   would break either the order that it keeps or the rule that every stage stands. This is the open
   question in NOTES.md, and I'd keep the refusal.
2. **An early hint can take apart a stack that could win.** In puzzle 8, after `p -1`, `hint` says
   to type `back 1`, though `b 0`, `m -5 on b`, `n 2 on b`, `a 5`, `t 12` wins from there. An earlier
   ticket accepted this limit with four or more books in hand.
3. **A tipping point can lie beyond the piece.** In puzzle 4, after `f 0`, `m -3`, the Missal would
   tip "left at -8", though it ends at -6. An earlier ticket accepted this too.

## 2027-01-08, of 514f9ae (a second look: pictures, refusals and hints)

**No bug found.**

What I tried on the built program, where the review above didn't look:
- About 416,000 pictures from all twelve puzzles, against a model of my own. It checked every
  character of each piece, the seams, the `^`, the goal line, that no lamp is missing and that empty
  air is empty. For an accepted move it also checked the closest call, the shortfall and "Solved!".
- The words of about 291,000 refusals: 184,000 shifts, 10,000 of `back` by name and 97,000
  placements. Each gave a true reason, and each tip had the right piece, point and fractions.
- About 18,800 hints with up to three books in hand, on and off the stored solutions, against a
  search with no cut-off. None took apart a stack that could win, missed a shift that would do, said
  `alone` without need, or went back past a stage that could win with three books or fewer.
- All twelve puzzles in one sitting by `next`, then `next` past the last, `puzzles`, reopening one,
  `undo` and `quit`. Also `hint` after a win, and after taking the win back.
- Live play on a terminal and through pipes: a line that arrives in two parts, and Ctrl-D at the
  start and in the middle of a line. Each answer came without waiting for more input.
- A line of 100 MB, three million words, bad UTF-8, a byte order mark, a no-break space, an arrow
  key, and numbers such as `-2.5` and `0x0`. Each got one line of advice, and the game went on.

Nothing new for the owner to decide. The three points above still stand.
