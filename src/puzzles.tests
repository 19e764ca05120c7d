test "every target is reached by a legal building order" {
  puzzle = all[each(0..all.size)]
  var stack = puzzle.empty_stack()
  for next in puzzle.solution {
    expect not puzzle.is_solved_by(stack)
    stack.place(next)
  }

  expect puzzle.is_solved_by(stack)
  expect stack.find(:teacup)?.middle == puzzle.target
}

// Tries every way to build on one book on the table.
fn farthest_teacup(edit stack: Stack) -> Int {
  if stack.find(:teacup) is some(cup) { return cup.middle }

  var farthest = left_wall
  for piece in (stack.books + [Piece.teacup]).filter(each => stack.find(each) is none) {
    for row in min(stack.placed.size, 1)..=stack.placed.size {
      for middle in left_wall..=right_wall {
        stack.place(put(piece, middle, row)) catch _ { continue }
        farthest = max(farthest, farthest_teacup(edit stack))
        stack.take_back(1)
      }
    }
  }

  farthest
}

test "no target with up to four books can be beaten" {
  for puzzle in all.filter(each => each.books.size <= 4) {
    var stack = puzzle.empty_stack()
    expect farthest_teacup(edit stack) == puzzle.target
  }
}
