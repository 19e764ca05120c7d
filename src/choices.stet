// Finds every position that would be accepted for a piece, by trying each one.
import ./moves { Move, Support }
import ./pieces { Piece }
import ./room { Position, left_wall, right_wall }
import ./shifts { Shift }
import ./stack { Stack }

// The middles at which a piece could go on a book, or on the table if there's none.
pub data Opening { book: Piece?, middles: List<Position> }

// The table comes first, and then the books in building order. Those with no room are left out.
pub fn openings(stack: Stack, piece: Piece) -> List<Opening> {
  on_table = Opening { book: none, middles: placing_middles(stack, piece, :tabletop) }
  on_books = stack.placed.map(lower => Opening {
    book: lower.piece,
    middles: placing_middles(stack, piece, :book(lower.piece)),
  })

  ([on_table] + on_books).filter(each => not each.middles.is_empty())
}

fn placing_middles(stack: Stack, piece: Piece, onto: Support) -> List<Position> {
  var middles = List<Position>()
  for middle in left_wall..=right_wall {
    var trial = copy stack
    trial.place(Move { piece, middle, onto }.placement(stack)) catch _ { continue }
    middles.push(middle)
  }

  middles
}

// These include the piece's present position.
pub fn shifting_middles(stack: Stack, piece: Piece, is_alone: Bool) -> List<Position> {
  var middles = List<Position>()
  for middle in left_wall..=right_wall {
    _ = Shift { piece, middle, is_alone }.applied_to(stack) catch _ { continue }
    middles.push(middle)
  }

  middles
}
