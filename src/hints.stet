// Hints finish the player's stack with what's left of the puzzle's known solution. They don't
// search, so they may send a player back from another route that would also have worked.
import ./placement { Placement }
import ./puzzles { Puzzle }
import ./stack { Stack }

// Take back this many pieces, and then place `next`.
pub data Hint { undos: Size, next: Placement, support: Placement? }

// Keeps as much of the stack as it can. Returns none if the puzzle is solved already.
pub fn hint(puzzle: Puzzle, take stack: Stack) -> Hint? {
  if puzzle.is_solved_by(stack) { return none }

  var undos = 0
  loop {
    rest = puzzle.solution.filter(each => stack.find(each.piece) is none)
    if rest.first() is some(next) and wins_with(puzzle, copy stack, rest) {
      return Hint { undos, next, support: stack.placed.first_where(lower => next.rests_on(lower)) }
    }

    _ = stack.undo() else panic("a puzzle's solution wins from an empty table")
    undos += 1
  }
}

fn wins_with(puzzle: Puzzle, take stack: Stack, rest: [Placement]) -> Bool {
  for next in rest {
    stack.place(next) catch _ { return false }
  }

  puzzle.is_solved_by(stack)
}

pub fn Hint.advice(self) -> Text {
  support = @support?.piece.name else "table"
  move = "\"{@next.piece.name} {@next.middle} on {support}\""
  if @undos == 0 { return "Try {move}." }
  "You recall a different way. Take back {@undos.with_noun("piece")}, and then try {move}."
}
