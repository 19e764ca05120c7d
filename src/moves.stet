// Turns what the player asks for into a placement, by finding its row.
import ./pieces { Piece }
import ./placement { Placement, Support }
import ./room { Position }
import ./stack { Refusal, Stack }

// With no support named, the piece is lowered from above onto whatever it meets first.
pub data Move { piece: Piece, middle: Position, onto: Support? = none }

// Whether `next` is what the move asks for: that piece, with its middle there, on that support.
pub spec fn asks_for(move: Move, placed: [Placement], next: Placement) -> Bool {
  next.piece == move.piece and next.middle == move.middle and match move.onto {
    none => is_lowered(placed, next)
    some(:tabletop) => next.row == 0
    some(:book(piece)) => any lower in placed { lower.piece == piece and next.rests_on(lower) }
  }
}

// A lowered piece passes through no other on its way down, and doesn't stop in midair.
pub spec fn is_lowered(placed: [Placement], next: Placement) -> Bool {
  (every other in placed {
    if next.overlaps(other) { other.row < next.row }
  }) and (next.row == 0 or any lower in placed { next.rests_on(lower) })
}

// Fails if the piece can't rest on the book that the move names. Whether the placement is legal is
// for the stack to say.
pub fn Move.placement(self, stack: Stack) -> Placement {
  claim if succeeds { asks_for(self, stack.placed, result) }
  claim every next: Placement {
    if asks_for(self, stack.placed, next) { succeeds and result == next }
  }

  match @onto {
    none => @in_row(@landing_row(stack.placed))
    some(:tabletop) => @in_row(0)
    some(:book(piece)) => {
      lower = stack.find(piece) else fail Refusal.support_absent(piece)
      next = @in_row(lower.row + 1)
      if next.rests_on(lower) { return next }
      stack.check_available(@piece)  // A piece that isn't in hand can't be said to miss.
      fail Refusal.misses(piece)
    }
  }
}

fn Move.in_row(self, row: Size) -> Placement { Placement { piece: @piece, middle: @middle, row } }

// The row where a piece stops if it's lowered from above. Lamps and shelves are steered around.
fn Move.landing_row(self, placed: [Placement]) -> Int {
  shadow = @in_row(0)
  placed.filter(lower => lower.overlaps(shadow)).map(lower => lower.row + 1).max() else 0
}
