// The room, seen from the side. Positions are inches to the right of the table's edge. Heights are
// rows, each as thick as a book, and row 0 lies on the table.

pub const left_wall = -14
pub const right_wall = 24

pub type Position = Int where left_wall <= it <= right_wall

pub data Span { left: Int, right: Int }

pub const tabletop = Span { left: left_wall, right: 0 }

// Spans that only meet at their ends don't overlap.
pub fn Span.overlaps(self, other: Span) -> Bool { @left < other.right and other.left < @right }

pub table Fixture | title: Str {
  shelf           | "a shelf"
  shade           | "a lamp's shade"
  stem            | "a lamp's stem"
  cord            | "a lamp's cord"
}

// Something that's in the way, from its bottom row to its top row. It never bears any weight.
pub data Obstacle { fixture: Fixture, span: Span, bottom: Int, top: Int }

pub fn Obstacle.blocks(self, span: Span, row: Int) -> Bool {
  @bottom <= row <= @top and @span.overlaps(span)
}

pub fn shelf(left: Position, right: Position, row: Size) -> List<Obstacle> {
  [Obstacle { fixture: :shelf, span: Span { left, right }, bottom: row, top: row }]
}

// A lamp on the table or the floor, whose shade begins at `row`.
pub fn standing_lamp(at: Position, row: Size) -> List<Obstacle> {
  span = Span { left: at, right: at }
  bottom = if at <= tabletop.right { 0 } else { Int.min_value() }
  [shade(at, row), Obstacle { fixture: :stem, span, bottom, top: row - 1 }]
}

// A lamp that hangs from the ceiling, down to `row`.
pub fn hanging_lamp(at: Position, row: Size) -> List<Obstacle> {
  span = Span { left: at, right: at }
  [shade(at, row), Obstacle { fixture: :cord, span, bottom: row + 2, top: Int.max_value() }]
}

fn shade(at: Position, row: Size) -> Obstacle {
  Obstacle {
    fixture: :shade,
    span: Span { left: at - 2, right: at + 2 },
    bottom: row,
    top: row + 1,
  }
}
