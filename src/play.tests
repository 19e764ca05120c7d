// Types lines at the game, and checks all that it prints about the stack against the model.
import random
import ./commands { Command }
import ./game { Game }
import ./hints
import ./model { Load }
import ./moves { Move, Support }
import ./pieces { Piece }
import ./placement { Placement }
import ./puzzles { Puzzle }
import ./room { Position }
import ./scene { Scene }
import ./shifts { Shift }
import ./wording

// `placed` is the stack that the model says the player has built.
type Player { game: Game, puzzle: Puzzle, placed: List<Placement> = [], changes: List<Change> = [] }

// What undo should restore, and what it should say.
type Change { before: List<Placement>, undone: Text = "You put things back as they were." }

fn Player.new(number: puzzles.Number) -> Player {
  Player { game: Game.new(number), puzzle: puzzles.all[number - 1] }
}

fn Player.say(edit self, line: Str) -> Text {
  answer = @game.respond(commands.parse(line))
  expect answer.lines().all(each => each.size < 80)

  // What's quoted for the player to type is whole on one line. A picture's quotes are the table.
  expect answer.lines().all(each => each.starts_with("|") or each.count(`"`) % 2 == 0)
  answer
}

fn Player.offered(self) -> List<Piece> { @puzzle.books + [Piece.teacup] }

fn Player.supports(self) -> List<Support> {
  @placed.map(each => Support.book(each.piece)) + [Support.highest, :tabletop]
}

fn Player.try_move(edit self, move: Move) {
  answer = @say(
    "{move.piece.name} {move.middle}" + match move.onto {
      :highest => ""
      :tabletop => " on table"
      :book(piece) => " on {piece.name}"
    }
  )

  next = model.landing(@placed, move) else return check_refusal(answer)
  if not @offered().has(next.piece) { return check_refusal(answer) }

  all = @placed + [next]
  match model.outcome_of(@puzzle.obstacles, all) {
    :misfit => check_refusal(answer)
    :tips(highest) => @check_tip(answer, all, highest)
    :stands => {
      @changes.push(Change { before: @placed, undone: "You take back the {move.piece.title}." })
      @placed = all
      @check_status(answer)
    }
  }
}

fn Player.try_shift(edit self, shift: Shift) {
  answer =
    @say("shift {shift.piece.name} {shift.middle}" + if shift.is_alone { " alone" } else { "" })
  if @placed.all(own => own.piece != shift.piece or own.middle == shift.middle) {
    return check_refusal(answer)
  }

  built = model.shifted(@puzzle.obstacles, @placed, shift)
  if built.size < @placed.size {
    return @check_setback(answer, model.moves_after(@placed, shift)[..built.size + 1])
  }

  @changes.push(Change { before: @placed })
  @placed = built
  expect answer.starts_with("You shift the {shift.piece.title} to {shift.middle}.\n\n|")
  @check_status(answer)
}

// Makes the moves in a copy of the game, to see how the last of them is refused.
fn Player.check_setback(self, answer: Str, rebuilding: [Move]) {
  var trial = copy @game
  _ = trial.respond(:restart)
  var whole = ""
  for move in rebuilding { whole = trial.respond(:place(move)) }
  failing = rebuilding[rebuilding.size - 1]
  expect answer == wording.setback(failing.piece.title, whole)
}

fn Player.check_where(edit self, piece: Piece) {
  answer = @say("where {piece.name}")
  if @placed.any(own => own.piece == piece) {
    lists = [false, true].map(
      is_alone => wording.listed(
        middle => model.shifted(@puzzle.obstacles, @placed, Shift { piece, middle, is_alone }).size
          == @placed.size
      )
    )
    expect answer == "The {piece.title} can shift:\nwith its load: {lists[0]}\nalone: {lists[1]}"
    return
  }

  var lines = ""
  for onto in [Support.tabletop] + @placed.map(own => Support.book(own.piece)) {
    list = wording.listed(
      middle => model.accepted(@puzzle.obstacles, @placed, Move { piece, middle, onto }) is not none
    )
    support = if onto is :book(lower) { lower.name } else { "table" }
    if not list.is_empty() { lines.add("\non {support}: {list}") }
  }

  ending = if lines.is_empty() { "can't go anywhere." } else { "can go:{lines}" }
  expect answer == "The {piece.title} {ending}"
}

fn Player.try_back(edit self, count: Int) {
  answer = @say("back {count}")
  if count > @placed.size { return check_refusal(answer) }

  @changes.push(Change { before: @placed })
  taken = @placed.split_off(@placed.size - count)
  @check_taken_back(answer, taken)
}

fn Player.try_back_piece(edit self, piece: Piece) {
  answer = @say("back {piece.name}")
  base = @placed.first_where(own => own.piece == piece) else return check_refusal(answer)
  taken = model.with_load(@placed, base)
  rest = @placed.filter(own => not taken.has(own))
  rebuilding = rest.map(own => model.on_its_support(@placed, own, own.middle))
  built = model.built_by(@puzzle.obstacles, rebuilding)
  if built.size < rest.size { return @check_setback(answer, rebuilding[..built.size + 1]) }

  @changes.push(Change { before: @placed })
  @placed = rest
  @check_taken_back(answer, taken)
}

fn Player.check_taken_back(self, answer: Str, taken: [Placement]) {
  named = if taken is [only] { "the {only.piece.title}" } else { "{taken.size} pieces" }
  expect answer.starts_with("You take back {named}.\n\n|")
  @check_status(answer)
}

fn Player.try_undo(edit self) {
  answer = @say("undo")
  latest = @changes.pop() else {
    expect answer == "There's nothing to take back."
    return
  }

  @placed = latest.before
  expect answer.starts_with("{latest.undone}\n\n|")
  @check_status(answer)
}

// A move that can't be made at all gets one line, and no picture.
fn check_refusal(answer: Str) {
  expect answer.lines().size == 1 and not answer.contains("Solved")
}

fn Player.check_tip(self, answer: Str, all: [Placement], highest: Load) {
  caret = (highest.own.row - 1, highest.nearer_end().1)
  @check_view(answer, all, caret, wording.tip_remarks(all[all.size - 1].piece, highest))
}

fn Player.check_status(self, answer: Str) {
  @check_view(answer, @placed, none, wording.status_remarks(@puzzle, @placed))
}

// The answer has to end with a picture, the table of margins, and just these remarks.
fn Player.check_view(self, answer: Str, all: [Placement], caret: (Int, Int)?, remarks: [Text]) {
  parts = answer.split_text("\n\n").list().last_items(2 + remarks.size)
  Scene { puzzle: @puzzle, placed: all, caret }.check(parts[0])
  expect parts[1].lines().map(single_spaced) == wording.table_rows(@offered(), all)
  expect parts[2..].map(single_spaced) == remarks
  expect answer.count("Solved") == remarks.count(each => each.starts_with("Solved"))
}

fn single_spaced(text: Str) -> Text { text.words().list().join(" ") }

fn lowered(placement: Placement) -> Move {
  Move { piece: placement.piece, middle: placement.middle, onto: :highest }
}

test "every move at every stage of a solution is answered as the model says" {
  var player = Player.new(each(1..=puzzles.count))
  player.check_status(player.game.welcome())
  for next in copy player.puzzle.solution {
    for piece in player.offered().filter(each => player.placed.all(own => own.piece != each)) {
      for onto in player.supports() {
        for middle in room.left_wall..=room.right_wall {
          var trial = copy player
          trial.try_move(Move { piece, middle, onto })
        }
      }
    }

    player.try_move(lowered(next))
  }

  expect player.placed == player.puzzle.solution
}

test "every shift of a solution is answered as the model says, and can be undone" {
  var player = Player.new(each(1..=puzzles.count))
  for next in copy player.puzzle.solution { player.try_move(lowered(next)) }
  for piece in player.offered() {
    for middle in room.left_wall..=room.right_wall {
      for is_alone in [false, true] {
        var trial = copy player
        trial.try_shift(Shift { piece, middle, is_alone })
        trial.try_undo()
      }
    }
  }
}

// Taking back what's left, a piece at a time, shows its building order.
fn Player.check_every_back_by_name(self) {
  for piece in @offered() {
    var trial = copy self
    trial.try_back_piece(piece)
    while not trial.placed.is_empty() { trial.try_back(1) }
    while not trial.changes.is_empty() { trial.try_undo() }
  }
}

test "back by name is answered as the model says at every stage of a solution, and can be undone" {
  var player = Player.new(each(1..=puzzles.count))
  for next in copy player.puzzle.solution {
    player.try_move(lowered(next))
    player.check_every_back_by_name()
  }
}

test "back by name is answered as the model says in a player's own stacks" (
  number: puzzles.Number,
  seed: u64,
) {
  var player = Player.new(number), rng = random.new(seed)
  for _ in 0..100 { player.try_move(player.random_move(edit rng)) }
  player.check_every_back_by_name()
}

test "where lists what the model accepts, for every piece at every stage of a solution" {
  var player = Player.new(each(1..=puzzles.count))
  for next in copy player.puzzle.solution {
    player.try_move(lowered(next))
    for piece in player.offered() { player.check_where(piece) }
  }
}

test "a tower of every piece is shown as the model says" {
  var player = Player.new(each(1..=puzzles.count))
  middle = each(-7..=0)
  for piece in player.offered().sorted_by(each => -each.length) {
    player.try_move(Move { piece, middle, onto: :highest })
  }
}

// Aims near a piece that's there, which makes for tall and branching stacks.
fn Player.random_move(self, edit rng: random.Rng) -> Move {
  pool: List<Piece> = if rng.below(10) == 0 { Piece.all } else { @offered() }
  near = @placed.get(rng.below(@placed.size + 1))?.middle else -7
  supports = @supports() + [Support.highest, :book(pool[rng.below(pool.size)])]
  Move {
    piece: pool[rng.below(pool.size)],
    middle: Position.of(near + rng.below(13) - 6) else 0,
    onto: supports[rng.below(supports.size)],
  }
}

fn Player.random_shift(self, edit rng: random.Rng) -> Shift {
  own = @placed.get(rng.below(@placed.size + 1))
  reach = [2, 12][rng.below(2)]
  Shift {
    piece: own?.piece else Piece.all[rng.below(Piece.all.size)],
    middle: Position.of((own?.middle else 0) + rng.below(2 * reach + 1) - reach) else 0,
    is_alone: rng.below(2) == 0,
  }
}

// Goes by a hint's words alone, as a player has to.
fn Player.follow_hints(edit self) {
  // Only the first hint may shift a piece or go back.
  match @hinted() {
    [:shift(shift)] => @try_shift(shift)
    [:back(count), :place(move)] => {
      @check_that_no_shift_helps()
      @try_back(count)
      @try_move(move)
    }
    else => {}
  }

  for _ in @offered() {
    [:place(move)] = @hinted() else break
    @try_move(move)
  }

  expect @say("hint") == "The tea is already there."
}

// The commands that a hint quotes.
fn Player.hinted(edit self) -> List<Command> {
  var quoted = List<Command>()
  for at, part in @say("hint").split('"').list() {
    if at % 2 == 1 { quoted.push(commands.parse(part)) }
  }

  quoted
}

// After any shift that the model accepts, a hint would still take pieces back.
fn Player.check_that_no_shift_helps(self) {
  for own in @placed {
    for middle in room.left_wall..=room.right_wall {
      for is_alone in [false, true] {
        built =
          model.shifted(@puzzle.obstacles, @placed, Shift { piece: own.piece, middle, is_alone })
        if built.size < @placed.size { continue }
        var shifted = @puzzle.empty_stack()
        for next in built { shifted.place(next) }
        expect hints.hint(@puzzle, shifted) is some(found) and found.taken_back > 0
      }
    }
  }
}

test "a player's own stacks are shown as the model says, and hints finish them" (
  number: puzzles.Number,
  seed: u64,
) {
  var player = Player.new(number), rng = random.new(seed)
  solution = copy player.puzzle.solution
  for next in solution[..rng.below(solution.size + 1)] { player.try_move(lowered(next)) }
  for _ in 0..180 {
    match rng.below(60) {
      0 | 1 => player.try_undo()
      2 => expect not player.say(["hint", "help", "puzzles"][rng.below(3)]).contains("Solved")
      3..=6 => player.check_status(player.say("look"))
      7 => player.try_back(1 + rng.below(3))
      8..=16 => player.try_shift(player.random_shift(edit rng))
      17 => player.check_where(player.offered()[rng.below(player.offered().size)])
      18 => player.try_back_piece(player.offered()[rng.below(player.offered().size)])
      else => player.try_move(player.random_move(edit rng))
    }
  }

  player.follow_hints()
  expect player.say("look").contains("Solved!")
  for _ in 0..rng.below(player.changes.size + 2) { player.try_undo() }
  player.placed.clear()
  player.changes.clear()
  player.check_status(player.say("restart"))
  player.try_undo()
}
