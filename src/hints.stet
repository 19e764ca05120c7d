// Hints finish the player's stack with what's left of the puzzle's known solution, or else by a
// search of its last few moves. Earlier than that, they may send a player back from another route
// that would also have worked. Before they do, they try each shift of the stack.
import ./pieces { Piece }
import ./placement { Placement, Support }
import ./puzzles { Puzzle }
import ./room { left_wall, right_wall, tabletop }
import ./shifts { Shift }
import ./stack { Stack }

// The most books in hand that a hint searches with. Each one more takes some 20 times as long.
const max_books_searched = 3

// Take back this many pieces, and then place `next`.
pub data Hint { taken_back: Size, next: Placement, support: Support }

// Keeps as much of the stack as it can. Returns none if the puzzle is solved already.
pub fn hint(puzzle: Puzzle, take stack: Stack) -> Hint? {
  if puzzle.is_solved_by(stack) { return none }

  var taken_back = 0
  loop {
    if winning_move(puzzle, edit stack) is some(next) {
      return Hint { taken_back, next, support: next.support_in(stack.placed).0 }
    }

    stack.take_back(1)  // There is one, since a puzzle's solution wins from an empty table.
    taken_back += 1
  }
}

// A shift that wins, or after which a hint would take nothing back. Those that take their load are
// tried first, so that one is only made alone if it has to be.
pub fn helpful_shift(puzzle: Puzzle, stack: Stack) -> Shift? {
  for is_alone in [false, true] {
    for own in reverse stack.placed {
      for middle in left_wall..=right_wall {
        shift = Shift { piece: own.piece, middle, is_alone }
        var shifted = shift.applied_to(stack) catch _ { continue }
        if puzzle.is_solved_by(shifted) or winning_move(puzzle, edit shifted) is not none {
          return shift
        }
      }
    }
  }

  none
}

// It leaves the stack as it was.
fn winning_move(puzzle: Puzzle, edit stack: Stack) -> Placement? {
  known_move(puzzle, copy stack) else searched_move(puzzle, edit stack)
}

// The first of the known solution's remaining moves, if they win from here.
fn known_move(puzzle: Puzzle, take stack: Stack) -> Placement? {
  rest = puzzle.solution.filter(each => stack.find(each.piece) is none)
  for next in rest {
    stack.place(next) catch _ { return none }
  }

  if puzzle.is_solved_by(stack) { rest.first() } else { none }
}

// The first move of any way to win from here. It leaves the stack as it was.
fn searched_move(puzzle: Puzzle, edit stack: Stack) -> Placement? {
  books = puzzle.books.filter(each => stack.find(each) is none)
  if books.size > max_books_searched or stack.find(:teacup) is not none { return none }
  if reach_limit(stack.placed, books) < puzzle.target { return none }

  top = stack.placed.map(each => each.row + 1).max() else 0
  for piece in [Piece.teacup] + books {
    leftmost = if piece is :teacup { puzzle.target } else { left_wall }
    for row in 0..=top {
      for middle in leftmost..=right_wall {
        next = Placement { piece, middle, row }
        stack.place(next) catch _ { continue }
        wins = puzzle.is_solved_by(stack) or searched_move(puzzle, edit stack) is not none
        stack.take_back(1)
        if wins { return next }
      }
    }
  }

  none
}

// No teacup can get past this. A piece goes on with nothing to hold it down, so its middle has to
// be over its support, and each book in hand adds at most half its length.
fn reach_limit(placed: [Placement], books: [Piece]) -> Int {
  var farthest = tabletop.right
  for each in placed { farthest = max(farthest, each.span().right) }
  farthest + books.sum(each => each.length / 2)
}

// The lines are broken by hand, so that the move can be copied from one of them.
pub fn Hint.advice(self) -> Text {
  move = "\"{@next.piece.name} {@next.middle} on {@support.name()}\""
  if @taken_back == 0 { return "Try {move}." }
  "You recall a different way. Type \"back {@taken_back}\", and then try\n{move}."
}

pub fn shift_advice(shift: Shift) -> Text {
  alone = if shift.is_alone { " alone" } else { "" }
  "Try \"shift {shift.piece.name} {shift.middle}{alone}\"."
}
