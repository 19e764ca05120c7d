import ./pieces { Piece }
import ./room { Position, Span, tabletop }

// Where a piece lies. What it rests on follows from the places of the others.
pub data Placement { piece: Piece, middle: Position, row: Size }

// What a piece rests on.
pub type Support = tabletop | book(Piece)

// As a player types it after "on".
pub fn Support.name(self) -> Str {
  match self {
    :tabletop => "table"
    :book(piece) => piece.name
  }
}

pub fn Placement.span(self) -> Span {
  // The piece has its full length, and its middle is halfway along.
  claim result.right - result.left == @piece.length
  claim result.left + result.right == 2 * @middle

  half = @piece.length / 2
  Span { left: @middle - half, right: @middle + half }
}

// Whether the two would overlap if they were seen from above.
pub fn Placement.overlaps(self, other: Placement) -> Bool {
  claim result == (2 * (@middle - other.middle).abs() < @piece.length + other.piece.length)

  @span().overlaps(other.span())
}

pub fn Placement.rests_on(self, lower: Placement) -> Bool {
  @row == lower.row + 1 and @overlaps(lower)
}

pub fn Placement.collides_with(self, other: Placement) -> Bool {
  @row == other.row and @overlaps(other)
}

// What a legally placed piece rests on, and the span of that support's top.
pub fn Placement.support_in(self, placed: [Placement]) -> (Support, Span) {
  lower = placed.first_where(each => @rests_on(each)) else return (Support.tabletop, tabletop)
  (Support.book(lower.piece), lower.span())
}
