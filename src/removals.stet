// Takes a piece and its load out of the stack, by building the stack again without them.
import ./balance { carries }
import ./pieces { Piece }
import ./stack { Setback, Stack }

// Fails if the other pieces need its weight at any stage of their building order.
pub fn without(stack: Stack, piece: Piece) -> Stack {
  placed = stack.placed
  base = placed.find_where(each => each.piece == piece) else panic("only a placed piece is taken")
  var rebuilt = Stack.new(stack.books, stack.obstacles)
  for at, own in placed {
    if carries(placed, base, at) { continue }
    rebuilt.place(own) catch reason { fail Setback { piece: own.piece, reason } }
  }

  rebuilt
}
