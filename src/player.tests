// A player who types lines at the game, and checks all that it prints about the stack against the
// model.
import ./commands
import ./game { Game }
import ./model { Load }
import ./moves { Move }
import ./pieces { Piece }
import ./placement { Placement, Support }
import ./puzzles { Puzzle }
import ./scene { Scene }
import ./shifts { Shift }
import ./wording

// `placed` is the stack that the model says the player has built.
pub data Player {
  game: Game,
  puzzle: Puzzle,
  placed: List<Placement> = [],
  changes: List<Change> = [],
}

// What undo should restore, and what it should say.
pub data Change { before: List<Placement>, undone: Text = "You put things back as they were." }

pub fn Player.new(number: puzzles.Number) -> Player {
  Player { game: Game.new(number), puzzle: puzzles.all[number - 1] }
}

pub fn Player.say(edit self, line: Str) -> Text {
  answer = @game.respond(commands.parse(line))
  expect answer.lines().all(each => each.size < 80)

  // What's quoted for the player to type is whole on one line. A picture's quotes are the table.
  expect answer.lines().all(each => each.starts_with("|") or each.count(`"`) % 2 == 0)
  answer
}

pub fn Player.offered(self) -> List<Piece> { @puzzle.books + [Piece.teacup] }

// Each support that a move could name, and none.
pub fn Player.supports(self) -> List<Support?> {
  @placed.map(each => some(Support.book(each.piece))) + [none, Support.tabletop]
}

pub fn Player.try_move(edit self, move: Move) {
  answer = @say(
    "{move.piece.name} {move.middle}" + match move.onto {
      none => ""
      some(:tabletop) => " on table"
      some(:book(piece)) => " on {piece.name}"
    }
  )

  next = model.landing(@placed, move) else return check_refusal(answer)
  if not @offered().has(next.piece) { return check_refusal(answer) }

  all = @placed + [next]
  match model.outcome_of(@puzzle.obstacles, all) {
    :misfit => check_refusal(answer)
    :tips(highest) => @check_tip(answer, all, highest)
    :stands => {
      @changes.push(Change { before: @placed, undone: "You take back the {move.piece.title}." })
      @placed = all
      @check_status(answer)
    }
  }
}

// Lowers the piece from above, at the placement's middle.
pub fn Player.lower(edit self, next: Placement) {
  @try_move(Move { piece: next.piece, middle: next.middle })
}

pub fn Player.try_shift(edit self, shift: Shift) {
  answer =
    @say("shift {shift.piece.name} {shift.middle}" + if shift.is_alone { " alone" } else { "" })
  if @placed.all(own => own.piece != shift.piece or own.middle == shift.middle) {
    return check_refusal(answer)
  }

  built = model.shifted(@puzzle.obstacles, @placed, shift)
  if built.size < @placed.size {
    return @check_setback(answer, model.moves_after(@placed, shift)[..built.size + 1])
  }

  @changes.push(Change { before: @placed })
  @placed = built
  expect answer.starts_with("You shift the {shift.piece.title} to {shift.middle}.\n\n|")
  @check_status(answer)
}

// Makes the moves in a copy of the game, to see how the last of them is refused.
fn Player.check_setback(self, answer: Str, rebuilding: [Move]) {
  var trial = copy @game
  _ = trial.respond(:restart)
  var whole = ""
  for move in rebuilding { whole = trial.respond(:place(move)) }
  failing = rebuilding[rebuilding.size - 1]
  expect answer == wording.setback(failing.piece.title, whole)
}

pub fn Player.check_where(edit self, piece: Piece) {
  answer = @say("where {piece.name}")
  if @placed.any(own => own.piece == piece) {
    lists = [false, true].map(
      is_alone => wording.listed(
        middle => model.shifted(@puzzle.obstacles, @placed, Shift { piece, middle, is_alone }).size
          == @placed.size
      )
    )
    expect answer == "The {piece.title} can shift:\nwith its load: {lists[0]}\nalone: {lists[1]}"
    return
  }

  var lines = ""
  for onto in [Support.tabletop] + @placed.map(own => Support.book(own.piece)) {
    list = wording.listed(
      middle => model.accepted(@puzzle.obstacles, @placed, Move { piece, middle, onto }) is not none
    )
    support = if onto is :book(lower) { lower.name } else { "table" }
    if not list.is_empty() { lines.add("\non {support}: {list}") }
  }

  ending = if lines.is_empty() { "can't go anywhere." } else { "can go:{lines}" }
  expect answer == "The {piece.title} {ending}"
}

pub fn Player.try_back(edit self, count: Int) {
  answer = @say("back {count}")
  if count > @placed.size { return check_refusal(answer) }

  @changes.push(Change { before: @placed })
  taken = @placed.split_off(@placed.size - count)
  @check_taken_back(answer, taken)
}

pub fn Player.try_back_piece(edit self, piece: Piece) {
  answer = @say("back {piece.name}")
  base = @placed.first_where(own => own.piece == piece) else return check_refusal(answer)
  taken = model.with_load(@placed, base)
  rest = @placed.filter(own => not taken.has(own))
  rebuilding = rest.map(own => model.on_its_support(@placed, own, own.middle))
  built = model.built_by(@puzzle.obstacles, rebuilding)
  if built.size < rest.size { return @check_setback(answer, rebuilding[..built.size + 1]) }

  @changes.push(Change { before: @placed })
  @placed = rest
  @check_taken_back(answer, taken)
}

fn Player.check_taken_back(self, answer: Str, taken: [Placement]) {
  named = if taken is [only] { "the {only.piece.title}" } else { "{taken.size} pieces" }
  expect answer.starts_with("You take back {named}.\n\n|")
  @check_status(answer)
}

pub fn Player.try_undo(edit self) {
  answer = @say("undo")
  latest = @changes.pop() else {
    expect answer == "There's nothing to take back."
    return
  }

  @placed = latest.before
  expect answer.starts_with("{latest.undone}\n\n|")
  @check_status(answer)
}

// A move that can't be made at all gets one line, and no picture.
fn check_refusal(answer: Str) {
  expect answer.lines().size == 1 and not answer.contains("Solved")
}

fn Player.check_tip(self, answer: Str, all: [Placement], highest: Load) {
  caret = (highest.own.row - 1, highest.nearer_end().1)
  @check_view(answer, all, caret, wording.tip_remarks(all[all.size - 1].piece, highest))
}

pub fn Player.check_status(self, answer: Str) {
  @check_view(answer, @placed, none, wording.status_remarks(@puzzle, @placed))
}

// The answer has to end with a picture, the table of margins, and just these remarks.
fn Player.check_view(self, answer: Str, all: [Placement], caret: (Int, Int)?, remarks: [Text]) {
  parts = answer.split_text("\n\n").list().last_items(2 + remarks.size)
  Scene { puzzle: @puzzle, placed: all, caret }.check(parts[0])
  expect parts[1].lines().map(single_spaced) == wording.table_rows(@offered(), all)
  expect parts[2..].map(single_spaced) == remarks
  expect answer.count("Solved") == remarks.count(each => each.starts_with("Solved"))
}

fn single_spaced(text: Str) -> Text { text.words().list().join(" ") }
