// Turns what the player asks for into a placement, by finding its row.
import ./pieces { Piece }
import ./placement { Placement }
import ./room { Position }
import ./stack { Refusal, Stack }

pub data Move { piece: Piece, middle: Position, onto: Support }

// `highest` is whatever the piece meets first as it's lowered.
pub type Support = highest | tabletop | book(Piece)

// Fails if the piece can't rest on the book that the move names. Whether the placement is legal is
// for the stack to say.
pub fn Move.placement(self, stack: Stack) -> Placement {
  match @onto {
    :highest => @in_row(@landing_row(stack.placed))
    :tabletop => @in_row(0)
    :book(piece) => {
      lower = stack.find(piece) else fail Refusal.support_absent(piece)
      next = @in_row(lower.row + 1)
      if next.rests_on(lower) { return next }
      stack.check_available(@piece)  // A piece that isn't in hand can't be said to miss.
      fail Refusal.misses(piece)
    }
  }
}

fn Move.in_row(self, row: Size) -> Placement { Placement { piece: @piece, middle: @middle, row } }

// The row where a piece stops if it's lowered from above. Lamps and shelves are steered around.
fn Move.landing_row(self, placed: [Placement]) -> Int {
  shadow = @in_row(0)
  placed.filter(lower => lower.overlaps(shadow)).map(lower => lower.row + 1).max() else 0
}
