import ./pieces { Piece }
import ./room { Position, Span }

// Where a piece lies. What it rests on follows from the places of the others.
pub data Placement { piece: Piece, middle: Position, row: Size }

pub fn Placement.span(self) -> Span {
  // The piece has its full length, and its middle is halfway along.
  claim result.right - result.left == @piece.length
  claim result.left + result.right == 2 * @middle

  half = @piece.length / 2
  Span { left: @middle - half, right: @middle + half }
}

// Whether the two would overlap if they were seen from above.
pub fn Placement.overlaps(self, other: Placement) -> Bool {
  claim result == (2 * (@middle - other.middle).abs() < @piece.length + other.piece.length)

  @span().overlaps(other.span())
}

pub fn Placement.rests_on(self, lower: Placement) -> Bool {
  @row == lower.row + 1 and @overlaps(lower)
}

pub fn Placement.collides_with(self, other: Placement) -> Bool {
  @row == other.row and @overlaps(other)
}
