import random
import ./pieces { Piece }
import ./puzzles
import ./room { left_wall, right_wall }

// Builds every stack that can follow this one, and returns whether any of them wins. On the way it
// checks the hints for each that can still win.
fn check_endings(puzzle: Puzzle, edit stack: Stack) -> Bool {
  if stack.find(:teacup) is some(cup) { return cup.middle >= puzzle.target }

  var winning = List<Placement>(), losing = List<Placement>()
  in_hand = puzzle.books.filter(each => stack.find(each) is none)
  top = stack.placed.map(each => each.row + 1).max() else 0
  for piece in in_hand + [Piece.teacup] {
    for row in 0..=top {
      for middle in left_wall..=right_wall {
        next = Placement { piece, middle, row }
        stack.place(next) catch _ { continue }
        if check_endings(puzzle, edit stack) { winning.push(next) } else { losing.push(next) }
        stack.take_back(1)
      }
    }
  }

  if winning.is_empty() { return false }
  check_hints(puzzle, stack, winning, losing)
  true
}

// A hint goes on from this stack to a win. After a losing move it has no placement to offer, and
// its way back takes just that move.
fn check_hints(puzzle: Puzzle, stack: Stack, winning: [Placement], losing: [Placement]) {
  expect hint(puzzle, stack) is :place(onward) and winning.has(onward.placement(stack))
  for next in losing {
    var astray = copy stack
    astray.place(next)
    expect is_stuck(puzzle, astray)
    expect way_back(puzzle, astray) is :go_back(1, move) and winning.has(move.placement(stack))
  }
}

// Whether a hint would have to shift or go back. Asking `hint` would also try every shift.
pub fn is_stuck(puzzle: Puzzle, take stack: Stack) -> Bool {
  not puzzle.is_solved_by(stack) and winning_move(puzzle, edit stack) is none
}

test "a hint takes nothing from a stack that can win with its last three books" {
  puzzle = puzzles.all[each(0..puzzles.count)]
  var stack = puzzle.empty_stack()
  for next in puzzle.solution[..max(puzzle.books.size - 3, 0)] { stack.place(next) }
  expect check_endings(puzzle, edit stack)
}

test "no placement gets past the limit on reach, or raises it" (number: puzzles.Number, seed: u64) {
  puzzle = puzzles.numbered(number)
  var stack = puzzle.empty_stack(), rng = random.new(seed)
  for _ in 0..200 {
    in_hand = puzzle.books.filter(each => stack.find(each) is none)
    limit = reach_limit(stack.placed, in_hand)
    pieces = in_hand + [Piece.teacup]
    piece = pieces[rng.below(pieces.size)]
    row = rng.below(stack.placed.size + 1)

    // The piece goes as far out as it can.
    for middle in reverse left_wall..=right_wall {
      stack.place(Placement { piece, middle, row }) catch _ { continue }
      expect middle <= limit
      expect piece is :teacup
        or reach_limit(stack.placed, in_hand.filter(each => each != piece)) <= limit
      if piece is :teacup or rng.below(2) == 0 { stack.take_back(rng.below(stack.placed.size) + 1) }
      break
    }
  }
}
