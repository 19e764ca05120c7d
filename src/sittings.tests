// Whole sittings, word for word, through the real main. Except in README.md's, the pictures and the
// tables of margins are left out, since src/play.tests compares those with the model.
import server/scenarios { run_command }
import ./main

const introduction = """
  PAST THE TABLE'S EDGE
  You're a bored librarian, and you'd like your tea a long way from the table.
  Stack books out past the edge, one at a time, and set the teacup on one.
  Name a piece and say where its middle goes. The edge is at 0, so "journal -3"
  is 3 inches back from it, and "teacup 2" is 2 past it. Type help for more.
  """

const readme: [u8] = embed "../README.md"

// In a dialogue, the player types the lines that begin with ">", and the game prints the others.
fn typed(dialogue: Str) -> Text {
  dialogue.lines()
    .filter_map(line => line.strip_prefix(">"))
    .map(line => "{line.trim()}\n")
    .join("")
}

fn printed(dialogue: Str) -> List<Str> {
  dialogue.lines().filter(line => not line.starts_with(">"))
}

fn check_sitting(options: Str, dialogue: Str) {
  scenarios.run(main.main, autostart: false, () => {
    result = run_command(options, input: typed(dialogue))
    expect result.exit_code == 0
    expect spoken_lines(result.stdout) == introduction.lines() + printed(dialogue)
  })
}

fn spoken_lines(output: Str) -> List<Str> {
  output.split_text("\n\n")
    .filter(part => not part.starts_with("|") and not part.contains("margin  would tip"))
    .flat_map(part => part.lines())
}

test "the game in README.md runs as shown" with scenarios {
  page = readme.utf8_lossy()
  example = page.cut_text("```text\n").1 else panic("README.md has an example")
  (dialogue, _) = example.cut_text("```")
  scenarios.run(main.main, autostart: false, () => {
    result = run_command("--puzzle 3", input: typed(dialogue))
    expect result.stdout.trim_end().lines() == printed(dialogue)
  })
}

test "a counterweight has to come first, and can't be taken back while it's needed" with scenarios {
  check_sitting(
    "--puzzle 4",
    """
      Puzzle 4 of 12: The Seesaw
      One book can carry two, if they climb on in the right order.
      Get the teacup's middle 14 inches past the edge.
      > f 0
      Closest to tipping: the Folio, to the right over the table's edge (at 0), with
      nothing to spare.
      > a 7
      The Folio would tip to the right over the table's edge (at 0). With its load,
      its center of weight would be at 3 9/11, which is 3 9/11 in too far. The ^
      marks the tipping point.
      You snatch the Atlas back, and the stack is as it was.
      > m -6
      Closest to tipping: the Missal, to the left over the end of the Folio (at -8),
      with 2 in to spare.
      > a 7
      Closest to tipping: the Folio, to the right over the table's edge (at 0), with
      6/7 in to spare.
      > back missal
      Built that way, the stack fails when the Atlas goes on.
      The Folio would tip to the right over the table's edge (at 0). With its load,
      its center of weight would be at 3 9/11, which is 3 9/11 in too far. The ^
      marks the tipping point.
      The stack is as it was.
      > back atlas
      You take back the Atlas.
      Closest to tipping: the Missal, to the left over the end of the Folio (at -8),
      with 2 in to spare.
      > back missal
      You take back the Missal.
      Closest to tipping: the Folio, to the right over the table's edge (at 0), with
      nothing to spare.
      > undo
      You put things back as they were.
      Closest to tipping: the Missal, to the left over the end of the Folio (at -8),
      with 2 in to spare.
      """,
  )
}

test "a counterweight can't be taken back if an earlier stage needed it" with scenarios {
  check_sitting(
    "--puzzle 4",
    """
      Puzzle 4 of 12: The Seesaw
      One book can carry two, if they climb on in the right order.
      Get the teacup's middle 14 inches past the edge.
      > a -2
      Closest to tipping: the Atlas, to the right over the table's edge (at 0), with
      2 in to spare.
      > t -9
      Closest to tipping: the Teacup, to the left over the end of the Atlas (at -9),
      with nothing to spare.
      The tea is safe, but 23 inches short of the goal. Try where, shift or back.
      > f 3 on a
      Closest to tipping: the Teacup, to the left over the end of the Atlas (at -9),
      with nothing to spare.
      The tea is safe, but 23 inches short of the goal. Try where, shift or back.
      > m -3
      Closest to tipping: the Teacup, to the left over the end of the Atlas (at -9),
      with nothing to spare.
      The tea is safe, but 23 inches short of the goal. Try where, shift or back.
      > back teacup
      Built that way, the stack fails when the Folio goes on.
      The Atlas would tip to the right over the table's edge (at 0). With its load,
      its center of weight would be at 3/11, which is 3/11 in too far. The ^ marks
      the tipping point.
      The stack is as it was.
      > undo
      You take back the Missal.
      Closest to tipping: the Teacup, to the left over the end of the Atlas (at -9),
      with nothing to spare.
      The tea is safe, but 23 inches short of the goal. Try where, shift or back.
      """,
  )
}

test "each placement that can't be made is told why" with scenarios {
  check_sitting(
    "--puzzle 6",
    """
      Puzzle 6 of 12: The Returns Shelf
      A book can slide under a shelf or pass over it, but can't lean on it.
      Get the teacup's middle 13 inches past the edge.
      > a 0
      The Atlas is out on loan for this puzzle.
      > f -7
      The Folio would hit a wall. The room runs from -14 to 24.
      > f 8
      The Folio would have no book or table under it.
      > f 0 on g
      The Gazetteer isn't in the stack.
      > t -1
      Anyone can put a teacup on a table. This one goes on a book.
      > f -5
      Closest to tipping: the Folio, to the right over the table's edge (at 0), with
      5 in to spare.
      > f 0
      The Folio is already in the stack. Try where, shift or back to move it.
      > d -5
      The Dictionary would hit a shelf.
      > g 12 on f
      The Gazetteer would miss the Folio.
      > f 12 on f
      The Folio is already in the stack. Try where, shift or back to move it.
      > g 3
      Closest to tipping: the Gazetteer, to the right over the end of the Folio (at
      3), with nothing to spare.
      > d 2 on f
      The Dictionary would hit the Gazetteer.
      > d -3
      Closest to tipping: the Dictionary, to the left over the end of the Gazetteer
      (at -3), with nothing to spare.
      > j 7
      Closest to tipping: the Dictionary, to the left over the end of the Gazetteer
      (at -3), with nothing to spare.
      > t 1
      The Teacup would rest on both the Dictionary and the Journal.
      > undo
      You take back the Journal.
      Closest to tipping: the Dictionary, to the left over the end of the Gazetteer
      (at -3), with nothing to spare.
      > t 7
      Closest to tipping: the Dictionary, to the left over the end of the Gazetteer
      (at -3), with nothing to spare.
      The tea is safe, but 6 inches short of the goal. Try where, shift or back.
      > j 7
      Nothing goes on top of the tea.
      """,
  )
}

test "each mistyped line gets its advice" with scenarios {
  check_sitting(
    "--puzzle 1",
    """
      Puzzle 1 of 12: A Slow Afternoon
      Nobody has come in since lunch. Even a teacup weighs something.
      Get the teacup's middle 4 inches past the edge.
      > dance
      That isn't a book or a command. Type help to see what you can do.
      > j
      Say where its middle goes, as a whole number from -14 to 24.
      > j 25
      Say where its middle goes, as a whole number from -14 to 24.
      > j -2.5
      Say where its middle goes, as a whole number from -14 to 24.
      > j -2 on floor
      Name a book or the teacup by its title or its first letter.
      > j -2 now
      Only a support can follow the number, as in "on atlas" or "on table".
      > shift j
      Type it as in "shift folio 1" or "shift folio 1 alone".
      > where
      Ask about one piece, as in "where teacup".
      > where table
      Name a book or the teacup by its title or its first letter.
      > back table
      Give one piece or one count, as in "back missal" or "back 2".
      > back j 2
      Give one piece or one count, as in "back missal" or "back 2".
      > back 0
      Say how many pieces to take back, from 1 up, as in "back 2".
      > puzzle 13
      The puzzles are numbered from 1 to 12.
      > j -2
      Closest to tipping: the Journal, to the right over the table's edge (at 0),
      with 2 in to spare.
      > back 2
      You can take back no more than 1 piece.
      > quit
      Back to work, with 0 of 12 puzzles solved.
      """,
  )
}

test "hints lead from a shift to the win" with scenarios {
  check_sitting(
    "--puzzle 2",
    """
      Puzzle 2 of 12: Two Steps Out
      Each book can lean a little farther than the one below it.
      Get the teacup's middle 7 inches past the edge.
      > g -3
      Closest to tipping: the Gazetteer, to the right over the table's edge (at 0),
      with 3 in to spare.
      > s 2
      Closest to tipping: the Songbook, to the right over the end of the Gazetteer
      (at 3), with 1 in to spare.
      > hint
      Try "shift gazetteer -2 alone".
      > shift gazetteer -2 alone
      You shift the Gazetteer to -2.
      Closest to tipping: the Gazetteer, to the right over the table's edge (at 0),
      with 1 1/3 in to spare.
      > hint
      Try "teacup 7 on songbook".
      > teacup 7 on songbook
      Closest to tipping: the Songbook, to the right over the end of the Gazetteer
      (at 4), with nothing to spare.
      Solved! The tea stands 7 inches past the table's edge. Type next for another.
      > hint
      The tea is already there.
      """,
  )
}

test "an early hint goes back to the stored solution" with scenarios {
  check_sitting(
    "--puzzle 8",
    """
      Puzzle 8 of 12: The Floor Lamp
      There's no way under it, so the tea will have to go over.
      Get the teacup's middle 12 inches past the edge.
      > p -1
      Closest to tipping: the Pamphlet, to the right over the table's edge (at 0),
      with 1 in to spare.
      > hint
      You recall a different way. Type "back 1", and then try
      "bestiary 0 on table".
      > back 1
      You take back the Pamphlet.
      > hint
      Try "bestiary 0 on table".
      > m -3
      Closest to tipping: the Missal, to the right over the table's edge (at 0),
      with 3 in to spare.
      > a -3
      Closest to tipping: the Missal, to the right over the table's edge (at 0),
      with 3 in to spare.
      > n -10 on table
      The Novel would be a second support for the Atlas.
      > n -9
      Closest to tipping: the Atlas, to the left over the end of the Missal (at -6),
      with 1 in to spare.
      > quit
      Back to work, with 0 of 12 puzzles solved.
      """,
  )
}

test "help, the list of puzzles and moving between them" with scenarios {
  check_sitting(
    "",
    """
      Puzzle 1 of 12: A Slow Afternoon
      Nobody has come in since lunch. Even a teacup weighs something.
      Get the teacup's middle 4 inches past the edge.
      > help
      atlas -2          lower the Atlas onto the stack, with its middle at -2
      a -2              the same, by its first letter
      a -2 on f         slide it in on the Folio, under whatever is higher up
      a -2 on table     slide it in on the table
      t 9               set the teacup down with its middle at 9
      shift f 1         move the Folio's middle to 1, with all that it carries
      shift f 1 alone   move only the Folio
      where t           list where the teacup can go, or shift to if it's placed
      back, back 2      take back the last piece that went on, or the last two
      back missal       take back the Missal, with all that it carries
      undo, u           reverse the latest placement, shift or back
      restart           clear the table
      hint              suggest a placement
      look              draw the stack again
      puzzles           list the puzzles
      puzzle 4, next    go to another puzzle
      quit, q           go back to work
      Each piece rests on one book or the table, and a book may carry several. It
      stands if the center of weight of it and its load is over its support, and
      exactly on the end will do. The stack has to stand after every placement.
      A shift is made if the stack could have been built that way, in that order.
      You can take back a piece if the rest could have been built without it.
      You may touch lamps, shelves and walls, but they hold nothing up or down.
      Books are drawn by weight: [--light--] [==middling==] [##heavy##]. Under the
      picture, "total" is the ounces of a piece and its load, "center" is their
      center of weight, and "margin" is the inches from there to the tipping point.
      > Journal -2
      Closest to tipping: the Journal, to the right over the table's edge (at 0),
      with 2 in to spare.
      > CUP 4
      Closest to tipping: the Journal, to the right over the table's edge (at 0),
      with nothing to spare.
      Solved! The tea stands 4 inches past the table's edge. Type next for another.
      > next
      Puzzle 2 of 12: Two Steps Out
      Each book can lean a little farther than the one below it.
      Get the teacup's middle 7 inches past the edge.
      >
      Puzzle 2 of 12: Two Steps Out
      Each book can lean a little farther than the one below it.
      Get the teacup's middle 7 inches past the edge.
      > puzzles
       1  A Slow Afternoon     1 book    4 in  solved
       2  Two Steps Out        2 books   7 in
       3  Ballast              2 books   7 in
       4  The Seesaw           3 books  14 in
       5  The Reading Lamp     3 books   9 in
       6  The Returns Shelf    4 books  13 in
       7  Mind Your Head       4 books  12 in
       8  The Floor Lamp       5 books  12 in
       9  Checks and Balances  5 books  16 in
      10  Reshelving           5 books  15 in
      11  Between Two Lamps    6 books  19 in
      12  Closing Time         7 books  20 in
      > puzzle 12
      Puzzle 12 of 12: Closing Time
      The doors are locked, and there's one cup left in the pot.
      Get the teacup's middle 20 inches past the edge.
      > next
      This is the last one. Type puzzles to see them all.
      > q
      Back to work, with 1 of 12 puzzles solved.
      > look
      """,
  )
}

test "the last puzzle is won, and restarted" with scenarios {
  check_sitting(
    "--puzzle 12",
    """
      Puzzle 12 of 12: Closing Time
      The doors are locked, and there's one cup left in the pot.
      Get the teacup's middle 20 inches past the edge.
      > a -2
      Closest to tipping: the Atlas, to the right over the table's edge (at 0), with
      2 in to spare.
      > e -9
      Closest to tipping: the Encyclopedia, to the left over the end of the Atlas
      (at -9), with nothing to spare.
      > j 5
      Closest to tipping: the Encyclopedia, to the left over the end of the Atlas
      (at -9), with nothing to spare.
      > m -1
      Closest to tipping: the Encyclopedia, to the left over the end of the Atlas
      (at -9), with nothing to spare.
      > s 7
      Closest to tipping: the Encyclopedia, to the left over the end of the Atlas
      (at -9), with nothing to spare.
      > f 12
      Closest to tipping: the Encyclopedia, to the left over the end of the Atlas
      (at -9), with nothing to spare.
      > h 5
      Closest to tipping: the Encyclopedia, to the left over the end of the Atlas
      (at -9), with nothing to spare.
      > t 20
      Closest to tipping: the Encyclopedia, to the left over the end of the Atlas
      (at -9), with nothing to spare.
      Solved! The tea stands 20 inches past the table's edge. Type puzzles to see
      what's left.
      > restart
      Puzzle 12 of 12: Closing Time
      The doors are locked, and there's one cup left in the pot.
      Get the teacup's middle 20 inches past the edge.
      > undo
      There's nothing to take back.
      > quit
      Back to work, with 1 of 12 puzzles solved.
      """,
  )
}
