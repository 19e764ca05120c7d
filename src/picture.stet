// Draws the room from the side, with two columns to the inch. Every whole inch has a column, so the
// ends and the middle of each piece line up with the ruler, and neighbors share a column.
import ./pieces { Ounces }
import ./placement { Placement }
import ./puzzles { Puzzle }
import ./room { Obstacle, Span, left_wall, right_wall, tabletop }

const table_row = -1
const lowest_row = -2
const table_legs = [-12, -2]

// A point on the underside of a row.
pub data Pivot { position: Int, row: Size }

pub fn draw(puzzle: Puzzle, placed: [Placement], pivot: Pivot? = none) -> Text {
  top = top_row(puzzle.obstacles, placed)
  var canvas = Canvas.new(top)
  canvas.draw_room(puzzle.target)
  for obstacle in puzzle.obstacles { canvas.draw_obstacle(obstacle) }
  for placement in placed { canvas.draw_piece(placement) }
  canvas.draw_seams(placed)
  if pivot is some(point) { canvas.write(point.position, point.row - 1, "^") }
  canvas.text() + "\n" + ruler()
}

// Leaves a clear row above everything, for the target's label. Only a cord goes on up.
fn top_row(obstacles: [Obstacle], placed: [Placement]) -> Int {
  var highest = 1
  for obstacle in obstacles {
    if obstacle.fixture is not :cord { highest = max(highest, obstacle.top) }
  }

  for placement in placed { highest = max(highest, placement.row) }
  highest + 1
}

fn column(position: Int) -> Int { 2 * (position - left_wall) }

fn ruler() -> Text {
  var numbers = ""
  for position in left_wall + 2..=right_wall by 2 {
    label = "{position}"
    numbers = numbers.pad_end(column(position) - label.size / 2) + label
  }

  "+-'-".repeat((right_wall - left_wall) / 2) + "+\n" + numbers
}

table shading(weight: Ounces) -> Str {
  1..=12  => "[-]"
  13..=30 => "[=]"
  else    => "[#]"
}

// The lines are in order from `lowest_row` up to `top`.
type Canvas { top: Int, lines: List<List<u8>> }

fn Canvas.new(top: Int) -> Canvas {
  blank = List.filled(column(right_wall) + 1, u8(' '))
  Canvas { top, lines: List.filled(top - lowest_row + 1, blank) }
}

fn Canvas.text(self) -> Text { @lines.reversed().map(line => line.utf8_lossy()).join("\n") }

// Centers the text on the position.
fn Canvas.write(edit self, position: Int, row: Int, text: Str) {
  start = column(position) - text.size / 2
  for offset, byte in text.bytes { @lines[row - lowest_row][start + offset] = byte }
}

// `style` has three characters: the left end, the filling and the right end.
fn Canvas.draw_bar(edit self, span: Span, row: Int, style: Str) {
  edit line = @lines[row - lowest_row]
  for at in column(span.left)..column(span.right) { line[at] = style[1] }
  line[column(span.left)] = style[0]
  line[column(span.right)] = style[2]
}

fn Canvas.draw_room(edit self, target: Int) {
  for row in lowest_row..=@top {
    @draw_bar(Span { left: left_wall, right: right_wall }, row, "| |")
    @write(target, row, ":")
  }

  @write(target, @top, "goal")
  @draw_bar(tabletop, table_row, `|"|`)
  for leg in table_legs { @write(leg, lowest_row, "| |") }
}

fn Canvas.draw_obstacle(edit self, obstacle: Obstacle) {
  for row in max(obstacle.bottom, lowest_row)..=min(obstacle.top, @top) {
    match obstacle.fixture {
      :stem | :cord => @write(obstacle.span.left, row, "|")
      :shade if row == obstacle.top => @draw_bar(obstacle.span, row, `/~\`)
      :shade => @draw_labeled_bar(obstacle.span, row, "|_|", "(o)")
      :shelf => @draw_labeled_bar(obstacle.span, row, "|/|", " shelf ")
    }
  }
}

fn Canvas.draw_labeled_bar(edit self, span: Span, row: Int, style: Str, label: Str) {
  @draw_bar(span, row, style)
  @write((span.left + span.right) / 2, row, label)
}

fn Canvas.draw_piece(edit self, placement: Placement) {
  piece = placement.piece
  style = if piece is :teacup { `\_/` } else { shading(piece.weight) }
  @draw_labeled_bar(placement.span(), placement.row, style, piece.letter())
}

// Where two pieces meet end to end, one line stands for both ends.
fn Canvas.draw_seams(edit self, placed: [Placement]) {
  for own in placed {
    if placed.any(other => other.row == own.row and other.span().left == own.span().right) {
      @write(own.span().right, own.row, "|")
    }
  }
}
