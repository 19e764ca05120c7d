// Moves a piece that's in the stack, by building the whole stack again with that piece elsewhere.
import ./balance { carries }
import ./moves { Move, Support }
import ./pieces { Piece }
import ./room { Position }
import ./stack { Refusal, Stack }

// Unless it's alone, all that the piece carries moves by the same distance.
pub data Shift { piece: Piece, middle: Position, is_alone: Bool = false }

// The first piece that couldn't be placed, and why not.
pub data Setback { piece: Piece, reason: Refusal }

pub fn Shift.applied_to(self, stack: Stack) -> Stack {
  placed = stack.placed
  base = placed.find_where(each => each.piece == @piece) else panic("only a placed piece shifts")
  distance = @middle - placed[base].middle
  var rebuilt = Stack.new(stack.books, stack.obstacles)
  for at, own in placed {
    is_moved = if @is_alone { at == base } else { carries(placed, base, at) }
    middle = if is_moved { own.middle + distance } else { own.middle }
    place_again(edit rebuilt, own.piece, middle, moves.support_of(placed, own)) catch reason {
      fail Setback { piece: own.piece, reason }
    }
  }

  rebuilt
}

fn place_again(edit rebuilt: Stack, piece: Piece, middle: Int, onto: Support) {
  move = Move { piece, middle: Position.of(middle) else fail Refusal.hits_wall, onto }
  rebuilt.place(move.placement(rebuilt))
}
