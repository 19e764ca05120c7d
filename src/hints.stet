// Hints finish the player's stack with what's left of the puzzle's known solution, or else by a
// search of its last few moves. Earlier than that, they may send a player back from another route
// that would also have worked.
import ./moves { Move }
import ./pieces { Piece }
import ./placement { Placement }
import ./puzzles { Puzzle }
import ./room { left_wall, right_wall, tabletop }
import ./shifts { Shift }
import ./stack { Stack }

// The most books in hand that a hint searches with. Each one more takes some 20 times as long.
const max_books_searched = 3

pub type Hint =
  | solved
  | place(Move)
  | shift(Shift)
  | go_back(Size, Move)  // Take back this many pieces, and then make the move.

// Keeps as much of the stack as it can: a placement comes before a shift, and going back is last.
pub fn hint(puzzle: Puzzle, take stack: Stack) -> Hint {
  if puzzle.is_solved_by(stack) { return :solved }
  if winning_move(puzzle, edit stack) is some(move) { return :place(move) }
  if helpful_shift(puzzle, stack) is some(shift) { return :shift(shift) }
  way_back(puzzle, stack)
}

// A shift that wins, or after which a hint would take nothing back. Those that take their load are
// tried first, so that one is only made alone if it has to be.
fn helpful_shift(puzzle: Puzzle, stack: Stack) -> Shift? {
  for is_alone in [false, true] {
    for own in reverse stack.placed {
      for middle in left_wall..=right_wall {
        shift = Shift { piece: own.piece, middle, is_alone }
        var shifted = shift.applied_to(stack) catch _ { continue }
        if puzzle.is_solved_by(shifted) or winning_move(puzzle, edit shifted) is not none {
          return shift
        }
      }
    }
  }

  none
}

// Goes back to the latest earlier stage that has a winning move.
fn way_back(puzzle: Puzzle, take stack: Stack) -> Hint {
  pieces_placed = stack.placed.size
  for count in 1..=pieces_placed {
    stack.take_back(1)
    if winning_move(puzzle, edit stack) is some(move) { return :go_back(count, move) }
  }

  panic("a puzzle's solution wins from an empty table")
}

// The first move of a way to win by placements alone. It leaves the stack as it was.
fn winning_move(puzzle: Puzzle, edit stack: Stack) -> Move? {
  next = try (known_placement(puzzle, copy stack) else searched_placement(puzzle, edit stack))
  (onto, _) = next.support_in(stack.placed)
  Move { piece: next.piece, middle: next.middle, onto }
}

// The first of the known solution's remaining placements, if they win from here.
fn known_placement(puzzle: Puzzle, take stack: Stack) -> Placement? {
  rest = puzzle.solution.filter(each => stack.find(each.piece) is none)
  for next in rest {
    stack.place(next) catch _ { return none }
  }

  if puzzle.is_solved_by(stack) { rest.first() } else { none }
}

// The first placement of any way to win from here. It leaves the stack as it was.
fn searched_placement(puzzle: Puzzle, edit stack: Stack) -> Placement? {
  books = puzzle.books.filter(each => stack.find(each) is none)
  if books.size > max_books_searched or stack.find(:teacup) is not none { return none }
  if reach_limit(stack.placed, books) < puzzle.target { return none }

  top = stack.placed.map(each => each.row + 1).max() else 0
  for piece in [Piece.teacup] + books {
    leftmost = if piece is :teacup { puzzle.target } else { left_wall }
    for row in 0..=top {
      for middle in leftmost..=right_wall {
        next = Placement { piece, middle, row }
        stack.place(next) catch _ { continue }
        wins = puzzle.is_solved_by(stack) or searched_placement(puzzle, edit stack) is not none
        stack.take_back(1)
        if wins { return next }
      }
    }
  }

  none
}

// No teacup can get past this. A piece goes on with nothing to hold it down, so its middle has to
// be over its support, and each book in hand adds at most half its length.
fn reach_limit(placed: [Placement], books: [Piece]) -> Int {
  var farthest = tabletop.right
  for each in placed { farthest = max(farthest, each.span().right) }
  farthest + books.sum(each => each.length / 2)
}
