// Takes a piece and its load out of the stack, by building the stack again without them.
import ./balance { bears, carries }
import ./legality { can_be_built }
import ./pieces { Piece }
import ./placement { Placement }
import ./stack { Setback, Stack }

// Every placement but those of the piece and its load, in the same order.
pub spec fn left_without(placed: [Placement], piece: Piece) -> [Placement] {
  base = placed.find_where(each => each.piece == piece) else return placed
  not_borne(placed, base, placed.size)
}

// Taking back a piece by name moves nothing, and takes another only with the book that it lies on.
pub proof fn only_a_piece_and_its_load_are_taken(stack: Stack, piece: Piece) {
  spec rest = left_without(stack.placed, piece)
  claim every own in rest { stack.placed.has(own) and own.piece != piece }
  claim every own in stack.placed {
    rest.has(own)
      or own.piece == piece
      or any lower in stack.placed { own.rests_on(lower) and not rest.has(lower) }
  }
}

// Those of the first `count` placements that the one at `base` doesn't bear.
pub spec fn not_borne(placed: [Placement], base: Int, count: Int) -> [Placement] {
  claim if count <= placed.size {
    every own: Placement {
      result.has(own) == any at in 0..count { placed[at] == own and not bears(placed, base, at) }
    }
  }

  decreases max(count, 0)

  last = placed.get(count - 1) else return []
  earlier = not_borne(placed, base, count - 1)
  if bears(placed, base, count - 1) { earlier } else { earlier + [last] }
}

// Fails if the other pieces need its weight at any stage of their building order.
pub fn without(stack: Stack, piece: Piece) -> Stack {
  claim succeeds == can_be_built(stack.books, stack.obstacles, left_without(stack.placed, piece))
  claim if succeeds {
    result.books == stack.books
      and result.obstacles == stack.obstacles
      and result.placed == left_without(stack.placed, piece)
      and result.placed.size < stack.placed.size
  }

  placed = stack.placed
  base = placed.find_where(each => each.piece == piece) else panic("only a placed piece is taken")
  var rebuilt = Stack.new(stack.books, stack.obstacles)
  for at, own in placed {
    invariant rebuilt.placed == not_borne(placed, base, at)
    invariant rebuilt.placed.size <= if at > base { at - 1 } else { at }

    proof earlier_ones_come_first(placed, base, at + 1, placed.size)
    if carries(placed, base, at) { continue }
    rebuilt.place(own) catch reason { fail Setback { piece: own.piece, reason } }
  }

  rebuilt
}

proof fn earlier_ones_come_first(placed: [Placement], base: Int, fewer: Int, count: Int) {
  require 0 <= fewer <= count <= placed.size

  spec earlier = not_borne(placed, base, fewer)
  spec all = not_borne(placed, base, count)
  claim earlier.size <= all.size and all[..earlier.size] == earlier

  decreases count

  if fewer < count { earlier_ones_come_first(placed, base, fewer, count - 1) }
}
