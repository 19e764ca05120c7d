// The rules of stacking, as the claims state them. None of this runs.
import ./balance { stands }
import ./pieces { Piece }
import ./placement { Placement }
import ./room { Obstacle, left_wall, right_wall, tabletop }

pub spec fn is_available(books: [Piece], before: [Placement], piece: Piece) -> Bool {
  (piece is :teacup or books.has(piece)) and every other in before { other.piece != piece }
}

pub spec fn is_clear(obstacles: [Obstacle], before: [Placement], next: Placement) -> Bool {
  left_wall <= next.span().left
    and next.span().right <= right_wall
    and (every obstacle in obstacles { not obstacle.blocks(next.span(), next.row) })
    and (every other in before { not next.collides_with(other) })
}

// The piece has exactly one support, and doesn't become a second one for another piece.
pub spec fn has_one_support(before: [Placement], next: Placement) -> Bool {
  if any other in before { other.rests_on(next) } { return false }
  if next.row == 0 {
    return next.piece is not :teacup and next.span().overlaps(tabletop)
  }

  before.count(lower => next.rests_on(lower)) == 1 and every lower in before {
    if next.rests_on(lower) { lower.piece is not :teacup }
  }
}

pub spec fn all_stand(placed: [Placement]) -> Bool {
  every at in 0..placed.size { stands(placed, at) }
}

pub spec fn is_legal(
  books: [Piece],
  obstacles: [Obstacle],
  before: [Placement],
  next: Placement,
) -> Bool {
  is_available(books, before, next.piece)
    and is_clear(obstacles, before, next)
    and has_one_support(before, next)
    and all_stand(before + [next])
}

// Whether the pieces could be placed in this order, from an empty table.
pub spec fn can_be_built(books: [Piece], obstacles: [Obstacle], placed: [Placement]) -> Bool {
  every at, next in placed { is_legal(books, obstacles, placed[..at], next) }
}
