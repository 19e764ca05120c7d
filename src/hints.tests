import random
import ./commands { Command }
import ./game { answer_to }
import ./model
import ./pieces { Piece }
import ./player { Player }
import ./puzzles
import ./random_play { scatter, wander }
import ./room { left_wall, right_wall }

test "a hint keeps what works, even if it isn't in the known solution" {
  expect answer_to(4, "hint") == `Try "folio 0 on table".`
  expect answer_to(4, "f 0, m -7, hint") == `Try "atlas 7 on folio".`
  expect answer_to(4, "f 0, m -3, hint") == `Try "shift missal -8".`
  expect answer_to(4, "f 0, m -6, a 7, t 14, hint") == "The tea is already there."
}

test "a hint shifts a piece to go on, or to win" {
  expect answer_to(4, "f 0, m -6, a 6, hint") == `Try "shift atlas 7".`
  shifted = "f 0, m -6, a 6, shift atlas 7"
  expect answer_to(4, "{shifted}, hint") == `Try "teacup 14 on atlas".`
  expect answer_to(4, "{shifted}, t 13, hint") == `Try "shift teacup 14".`
  expect answer_to(4, "{shifted}, t 13, shift teacup 14, hint") == "The tea is already there."
}

test "a hint says alone only where that matters" {
  expect answer_to(4, "f -1, m -7, a 6, t 13, hint") == `Try "shift folio 0".`
  expect answer_to(3, "a -1, h -7, hint") == `Try "shift atlas 0".`
  expect answer_to(2, "g -3, s 2, hint") == `Try "shift gazetteer -2 alone".`
}

test "a hint says to go back if no shift will do" {
  expect answer_to(4, "f 0, m -6, a -5, t -5, hint")
    == "You recall a different way. Type \"back 2\", and then try\n\"atlas 7 on folio\"."
  expect answer_to(4, "f 0, m -6, a -5, hint").contains(`Type "back 1", and`)
}

test "a hint doesn't tear down a stack that only needs its teacup" {
  built = "e -4, a 0, m -7, s 3, f 8, h 0, j 14"
  expect answer_to(12, "{built}, hint") == `Try "teacup 20 on journal".`
  expect answer_to(12, "{built}, teacup 20 on journal").contains("Solved!")
}

test "the move in a hint can be copied from one line" {
  expect answer_to(1, "j -5, t -5, hint").contains(`"journal -2 on table"`)
}

// Builds every stack that can follow this one, and returns whether any of them wins. On the way it
// checks the hints for each that can still win.
fn check_endings(puzzle: Puzzle, edit stack: Stack) -> Bool {
  if stack.find(:teacup) is some(cup) { return cup.middle >= puzzle.target }

  var winning = List<Placement>(), losing = List<Placement>()
  in_hand = puzzle.books.filter(each => stack.find(each) is none)
  top = stack.placed.map(each => each.row + 1).max() else 0
  for piece in in_hand + [Piece.teacup] {
    for row in 0..=top {
      for middle in left_wall..=right_wall {
        next = Placement { piece, middle, row }
        stack.place(next) catch _ { continue }
        if check_endings(puzzle, edit stack) { winning.push(next) } else { losing.push(next) }
        stack.take_back(1)
      }
    }
  }

  if winning.is_empty() { return false }
  check_hints(puzzle, stack, winning, losing)
  true
}

// A hint goes on from this stack to a win. After a losing move it has no placement to offer, and
// its way back takes just that move.
fn check_hints(puzzle: Puzzle, stack: Stack, winning: [Placement], losing: [Placement]) {
  expect hint(puzzle, stack) is :place(onward) and winning.has(onward.placement(stack))
  for next in losing {
    var astray = copy stack
    astray.place(next)
    expect is_stuck(puzzle, astray)
    expect way_back(puzzle, astray) is :go_back(1, move) and winning.has(move.placement(stack))
  }
}

// Whether a hint would have to shift or go back. Asking `hint` would also try every shift.
fn is_stuck(puzzle: Puzzle, take stack: Stack) -> Bool {
  not puzzle.is_solved_by(stack) and winning_move(puzzle, edit stack) is none
}

test "a hint takes nothing from a stack that can win with its last three books" {
  puzzle = puzzles.all[each(0..puzzles.count)]
  var stack = puzzle.empty_stack()
  for next in puzzle.solution[..max(puzzle.books.size - 3, 0)] { stack.place(next) }
  expect check_endings(puzzle, edit stack)
}

test "no placement gets past the limit on reach, or raises it" (number: puzzles.Number, seed: u64) {
  puzzle = puzzles.numbered(number)
  var stack = puzzle.empty_stack(), rng = random.new(seed)
  for _ in 0..200 {
    in_hand = puzzle.books.filter(each => stack.find(each) is none)
    limit = reach_limit(stack.placed, in_hand)
    pieces = in_hand + [Piece.teacup]
    piece = pieces[rng.below(pieces.size)]
    row = rng.below(stack.placed.size + 1)

    // The piece goes as far out as it can.
    for middle in reverse left_wall..=right_wall {
      stack.place(Placement { piece, middle, row }) catch _ { continue }
      expect middle <= limit
      expect piece is :teacup
        or reach_limit(stack.placed, in_hand.filter(each => each != piece)) <= limit
      if piece is :teacup or rng.below(2) == 0 { stack.take_back(rng.below(stack.placed.size) + 1) }
      break
    }
  }
}

// Goes by a hint's words alone, as a player has to.
fn Player.follow_hints(edit self) {
  // Only the first hint may shift a piece or go back.
  match @hinted() {
    [:shift(shift)] => @try_shift(shift)
    [:back(count), :place(move)] => {
      @check_that_no_shift_helps()
      @try_back(count)
      @try_move(move)
    }
    else => {}
  }

  for _ in @offered() {
    [:place(move)] = @hinted() else break
    @try_move(move)
  }

  expect @say("hint") == "The tea is already there."
}

// The commands that a hint quotes.
fn Player.hinted(edit self) -> List<Command> {
  var quoted = List<Command>()
  for at, part in @say("hint").split('"').list() {
    if at % 2 == 1 { quoted.push(commands.parse(part)) }
  }

  quoted
}

// After any shift that the model accepts, a hint would still have no placement to offer.
fn Player.check_that_no_shift_helps(self) {
  for own in @placed {
    for middle in left_wall..=right_wall {
      for is_alone in [false, true] {
        built =
          model.shifted(@puzzle.obstacles, @placed, Shift { piece: own.piece, middle, is_alone })
        if built.size < @placed.size { continue }
        var shifted = @puzzle.empty_stack()
        for next in built { shifted.place(next) }
        expect is_stuck(@puzzle, shifted)
      }
    }
  }
}

test "doing as the hints say wins from any stack, and can be undone" (
  number: puzzles.Number,
  seed: u64,
) {
  var player = Player.new(number), rng = random.new(seed)
  if each(true, false) { wander(edit player, edit rng) } else { scatter(edit player, edit rng) }
  player.follow_hints()
  expect player.say("look").contains("Solved!")
  while not player.changes.is_empty() { player.try_undo() }
  expect player.say("quit") == "Back to work, with 1 of 12 puzzles solved."
}
