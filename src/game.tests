// What each command answers, in cases that were worked out by hand. Hints are in src/hints.tests.
import ./wording

// Plays commands that are separated by commas, and returns the answer to the last.
fn Game.play(edit self, lines: Str) -> Text {
  var answer = ""
  for line in lines.split(',') { answer = @respond(commands.parse(line)) }
  answer
}

pub fn answer_to(number: puzzles.Number, lines: Str) -> Text {
  var game = Game.new(number)
  game.play(lines)
}

// The answer to a shift or a back that fails when the last of `lines` is played.
fn setback(number: puzzles.Number, lines: Str, title: Str) -> Text {
  wording.setback(title, answer_to(number, lines))
}

// Placing

test "a book lands on top, unless it's slid in underneath" {
  var game = Game.new(8)
  _ = game.play("m -3, p -3, a -5, n -10 on table")
  expect game.stack.find(:novel)?.row == 0
  _ = game.play("undo, n -6")
  expect game.stack.find(:novel)?.row == 3
}

test "a piece that's sent on a book rests on that book, or is refused" {
  var game = Game.new(4)
  before = game.play("f 0, m -6, a 7, look")
  expect game.play("t 14 on m") == "The Teacup would miss the Missal."
  expect game.play("t -2 on m") == "The Teacup would miss the Missal."  // Only their ends meet.
  expect game.play("m 14 on m").starts_with("The Missal is already in the stack.")
  expect game.play("j 14 on m") == "The Journal is out on loan for this puzzle."
  expect game.play("look") == before and game.solved.is_empty()
  expect game.play("t 14 on a").contains("Solved!")
}

test "a placement that tips is shown, and then taken back" {
  var game = Game.new(1)
  before = game.play("j 0, look")
  answer = game.play("t 4")
  expect answer.contains(`""^`) and answer.contains(`\_T_/`)
  expect answer.contains("-1 1/3  right at 0")  // 4 oz at 4 in, over 12 oz in all.
  expect answer.contains("The Journal would tip to the right over the table's edge (at 0).")
  expect game.play("look") == before
}

test "each refusal says why" {
  var game = Game.new(6)
  expect game.play("undo") == "There's nothing to take back."
  expect game.play("a 0") == "The Atlas is out on loan for this puzzle."
  expect game.play("f -7") == "The Folio would hit a wall. The room runs from -14 to 24."
  expect game.play("f 8") == "The Folio would have no book or table under it."
  expect game.play("f 0 on g") == "The Gazetteer isn't in the stack."
  expect game.play("t -1") == "Anyone can put a teacup on a table. This one goes on a book."
  expect game.play("f -5, f 0").starts_with("The Folio is already in the stack.")
  expect game.play("d -5") == "The Dictionary would hit a shelf."
  expect game.play("g 3, d 2 on f") == "The Dictionary would hit the Gazetteer."
  expect game.play("d -3, j 7, t 1")
    == "The Teacup would rest on both the Dictionary and the Journal."
  expect game.play("undo, t 7, j 7") == "Nothing goes on top of the tea."
  expect game.play("puzzle 8, m -3, a -3, n -10 on table")
    == "The Novel would be a second support for the Atlas."
}

test "a piece that's placed already is pointed to where, shift and back" {
  expect answer_to(12, "e -4, e 0")
    == "The Encyclopedia is already in the stack. Try where, shift or back to move it."
}

// Shifting

test "a shift takes the load along, however high, unless it's alone" {
  var game = Game.new(4)
  _ = game.play("f -4, a -4, m -4, shift atlas 3 alone")
  expect game.stack.placed.map(each => each.middle) == [-4, 3, -4]
  _ = game.play("shift atlas 1, shift folio -6 alone")
  expect game.stack.placed.map(each => each.middle) == [-6, 1, -6]
  _ = game.play("shift folio -5")
  expect game.stack.placed.map(each => each.middle) == [-5, 2, -5]
}

test "a piece can hop a lamp, but not stop in it" {
  var game = Game.new(7)
  expect game.play("j -1, a -1, t -1, shift t 2")
    .contains("\nThe Teacup would hit a lamp's shade.\n")
  expect game.play("shift t 6").starts_with("You shift the Teacup to 6.\n\n")
}

test "a refused shift names the first piece that fails, and answers as placing it would" {
  var game = Game.new(4)
  expect game.play("f 0, m -6, shift f 2") == setback(4, "f 2", "Folio")
  before = game.play("a 7, look")
  expect game.play("shift m -4") == setback(4, "f 0, m -4, a 7", "Atlas")
  expect game.play("shift m -2") == setback(4, "f 0, m -2, a 7 on f", "Atlas")
  expect game.play("shift f -2 alone") == setback(4, "f -2, m -6, a 7", "Atlas")
  expect game.play("shift m 12") == setback(4, "f 0, m 12 on f", "Missal")
  expect game.play("shift f 24") == setback(4, "f 24", "Folio")
  expect game.play("look") == before
  expect game.play("undo").starts_with("You take back the Atlas.")
}

test "a shift is refused if only the finished stack would stand" {
  var game = Game.new(4)
  expect game.play("f 0, m -6, shift f 1").contains("fails when the Folio goes on.")
}

test "a shift that changes nothing says why, and leaves nothing to undo" {
  var game = Game.new(9)
  expect game.play("f -1, g -1, shift atlas 0") == "The Atlas is out on loan for this puzzle."
  expect game.play("shift hymnal -6") == "The Hymnal isn't in the stack."
  expect game.play("shift g -1") == "The Gazetteer is there already."
  expect game.play("shift f -7") == """
    Built that way, the stack fails when the Folio goes on.

    The Folio would hit a wall. The room runs from -14 to 24.

    The stack is as it was.
    """
  expect game.play("undo").starts_with("You take back the Gazetteer.")
}

// Asking where

test "where lists the room on each support for a piece in hand" {
  expect answer_to(4, "f -4, a -4, m -4, where teacup") == """
    The Teacup can go:
    on folio: -12, 4
    on atlas: -11 to -8, 0 to 3
    on missal: -7 to -1
    """
  expect answer_to(7, "j -1, a -1, where hymnal")
    == "The Hymnal can go:\non table: -12 to -10\non atlas: -8 to -2"
  expect answer_to(7, "j -1, a -1, where t") == "The Teacup can go:\non atlas: -8 to -1, 5 to 6"
  expect answer_to(9, "f -1, g -1, where b") == "The Bestiary can't go anywhere."
  expect answer_to(9, "f -1, g -1, where atlas") == "The Atlas is out on loan for this puzzle."
}

test "where lists both kinds of shift for a placed piece" {
  expect answer_to(4, "f -1, m -7, a 6, t 13, where folio")
    == "The Folio can shift:\nwith its load: -5 to 0\nalone: -1 to 0"
  expect answer_to(4, "f -4, a -4, m -4, shift a 3 alone, shift a 1, shift f -6 alone, where m")
    == "The Missal can shift:\nwith its load: -6 to 2\nalone: -6 to 2"
  expect answer_to(7, "j -1, a -1, t -1, where t")
    == "The Teacup can shift:\nwith its load: -8 to -1, 5 to 6\nalone: -8 to -1, 5 to 6"
}

// Going back by a count, and undoing

test "back takes the last pieces, and undo puts them back" {
  var game = Game.new(4)
  expect game.play(each("back", "back 2")) == "There's nothing to take back."
  one = game.play("f 0")
  three = game.play("m -6, a 7")
  expect game.play("back 4") == "You can take back no more than 3 pieces."
  expect game.play("back 2") == "You take back 2 pieces.\n\n{one}"
  expect game.play(each("back", "back 1")).starts_with("You take back the Folio.\n\n")
  expect game.play("undo") == "You put things back as they were.\n\n{one}"
  expect game.play("undo") == "You put things back as they were.\n\n{three}"
  expect game.play("undo").starts_with("You take back the Atlas.\n\n")
}

test "back leaves the other pieces where they were shifted to" {
  var game = Game.new(4)
  built = game.play("f -1, m -7, a 6")
  _ = game.play("shift f 0, back 2")
  expect game.stack.placed == [Placement { piece: :folio, middle: 0, row: 0 }]
  expect game.play("back, undo, undo, undo") == "You put things back as they were.\n\n{built}"
  expect game.play("shift a 5, restart, undo") == "There's nothing to take back."
}

test "restarting or opening a puzzle leaves nothing to undo" {
  var game = Game.new(4)
  _ = game.play("f 0, m -6, back")
  expect game.play("{each("restart", "puzzle 4", "next")}, undo") == "There's nothing to take back."
}

// Going back by name

test "back by name leaves the later pieces, and a piece that's placed again goes last" {
  var game = Game.new(4)
  taken = "You take back the Missal.\n\n{answer_to(4, "f -4, a 1")}"
  expect game.play("f -4, m -9, a 1, back missal") == taken
  expect game.play("where missal") == "The Missal can go:\non folio: -11 to -9\non atlas: -6 to 1"
  expect game.play("m -9, back") == taken
}

test "back by name leaves another pile on the table alone" {
  var game = Game.new(9)
  expect game.play("h -12, g -4, b -4, back h")
    == "You take back the Hymnal.\n\n{answer_to(9, "g -4, b -4")}"
  expect game.play("where h") == "The Hymnal can go:\non table: -12\non bestiary: -9 to -5"
  expect game.play("h -12, back b").starts_with("You take back the Bestiary.\n\n")
  expect game.play("back 1") == "You take back the Hymnal.\n\n{answer_to(9, "g -4")}"
}

test "back by name leaves the other pieces where they were shifted to" {
  var game = Game.new(4)
  built = game.play("f -4, m -9, a 1")
  expect game.play("shift folio -3, back m")
    == "You take back the Missal.\n\n{answer_to(4, "f -3, a 2")}"
  expect game.play("where f") == "The Folio can shift:\nwith its load: -6 to -3\nalone: -6 to -3"
  expect game.play("undo, undo") == "You put things back as they were.\n\n{built}"
  expect game.play("undo").starts_with("You take back the Atlas.\n\n")
}

test "back by name takes the load too, and undo restores the building order" {
  var game = Game.new(4)
  built = game.play("f -4, a -4, t 4, m -4")
  expect game.play("back atlas") == "You take back 2 pieces.\n\n{answer_to(4, "f -4, t 4")}"
  expect game.play("undo") == "You put things back as they were.\n\n{built}"
  expect game.play("back").starts_with("You take back the Missal.\n\n")
  expect game.play("back").starts_with("You take back the Teacup.\n\n")
}

test "the teacup can be taken back by name, and each back takes one undo" {
  var game = Game.new(4)
  built = game.play("f -4, t 3, m -9")
  for line in ["back cup", "back T"] {
    expect game.play(line) == "You take back the Teacup.\n\n{answer_to(4, "f -4, m -9")}"
    expect game.play("undo") == "You put things back as they were.\n\n{built}"
  }

  expect game.play("undo").starts_with("You take back the Missal.\n\n")
}

test "back with a piece that isn't placed says why, and leaves nothing to undo" {
  var game = Game.new(4)
  expect game.play("back missal") == "The Missal isn't in the stack."
  expect game.play("back hymnal") == "The Hymnal is out on loan for this puzzle."
  expect game.play("f -4, back teacup") == "The Teacup isn't in the stack."
  expect game.play("back s") == "The Songbook is out on loan for this puzzle."
  expect game.play("undo").starts_with("You take back the Folio.\n\n")
  expect game.play("undo") == "There's nothing to take back."
}

test "a counterweight can't be taken back while the rest need it" {
  var game = Game.new(4)
  before = game.play("f 0, m -6, a 7, t 14, look")
  expect game.play("back missal") == setback(4, "f 0, a 7", "Atlas")
  expect game.play("look") == before
  expect game.play("undo").starts_with("You take back the Teacup.\n\n")
  expect game.play("back atlas, back missal").starts_with("You take back the Missal.\n\n")
}

test "back by name is refused if the rest would stand only in another order" {
  var game = Game.new(12)
  expect game.play("f 0, h -8, j 6, m -3, back h") == setback(12, "f 0, j 6", "Journal")
  expect game.play("back j, j 6, back h")
    == "You take back the Hymnal.\n\n{answer_to(12, "f 0, m -3, j 6")}"
}

// Winning

test "only a teacup at the target wins" {
  var game = Game.new(1)
  expect game.play("j -2, t 3").ends_with("1 inch short of the goal. Try where, shift or back.")
  expect not game.play("puzzles").contains("solved")
  expect game.play("undo, t 4").contains("Solved! The tea stands 4 inches past")
  expect game.play("restart, puzzles").lines()[0].ends_with("solved")
  expect game.stack.placed.is_empty()
}

test "a shift can win, and the puzzle stays solved" {
  var game = Game.new(4)
  short = game.play("f -1, m -7, a 6, t 13")
  won = answer_to(4, "f 0, m -6, a 7, t 14")
  expect game.play("shift folio 0") == "You shift the Folio to 0.\n\n{won}"
  expect game.play("shift folio -1") == "You shift the Folio to -1.\n\n{short}"
  expect game.play("undo") == "You put things back as they were.\n\n{won}"
  expect game.play("undo") == "You put things back as they were.\n\n{short}"
  expect game.play("undo").starts_with("You take back the Teacup.\n\n")
  expect game.play("quit") == "Back to work, with 1 of 12 puzzles solved."
}

test "a puzzle stays solved when its pieces are taken back by name" {
  var game = Game.new(4)
  won = game.play("f 0, m -6, a 7, t 14")
  expect game.play("back folio").starts_with("You take back 4 pieces.\n\n")
  expect game.stack.placed.is_empty()
  expect game.play("undo") == "You put things back as they were.\n\n{won}"
  expect game.play("back teacup") == "You take back the Teacup.\n\n{answer_to(4, "f 0, m -6, a 7")}"
  expect game.play("quit") == "Back to work, with 1 of 12 puzzles solved."
}

test "the whole game can be won" {
  var game = Game.new(1), answer = ""
  for puzzle in puzzles.all {
    for next in puzzle.solution { answer = game.play("{next.piece.name} {next.middle}") }
    expect answer.contains("Solved!")
    _ = game.play("next")
  }

  expect answer.contains("gone cold") and answer.lines().all(line => line.size < 80)
  expect game.play("next").starts_with("This is the last one.")
}

test "winning the last puzzle isn't winning them all" {
  var game = Game.new(puzzles.count), answer = ""
  for next in copy game.puzzle().solution { answer = game.play("{next.piece.name} {next.middle}") }
  expect answer.ends_with("past the table's edge. Type puzzles to see\nwhat's left.")
  expect game.play("puzzles").lines().map(line => line.ends_with("solved"))
    == List.filled_by(puzzles.count, at => at + 1 == puzzles.count)
  expect game.play("quit") == "Back to work, with 1 of 12 puzzles solved."
}

// Help, and the width of answers

test "help lists shift, where and both forms of back" {
  start = each("shift", "where", "back, back 2 ", "back missal ")
  expect answer_to(1, "help").lines().any(line => line.starts_with(start))
}

test "any play gets answers that fit in 80 columns" (
  number: puzzles.Number,
  played: List<Command>,
) {
  var game = Game.new(number)
  expect game.welcome().lines().all(line => line.size < 80)
  for command in played {
    expect game.respond(command).lines().all(line => line.size < 80)
  }
}

test "a long title and long fractions fit in 80 columns" {
  var game = Game.new(12)
  expect game.play("h -6, a -5, t -10, e 0").lines().all(line => line.size < 80)
}
