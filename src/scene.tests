// Says what belongs in each character of a picture, one at a time, without the picture's own code.
import ./placement { Placement }
import ./puzzles { Puzzle }
import ./room { Obstacle }

const ruler = [
  "+-'-+-'-+-'-+-'-+-'-+-'-+-'-+-'-+-'-+-'-+-'-+-'-+-'-+-'-+-'-+-'-+-'-+-'-+-'-+",
  "   -12 -10 -8  -6  -4  -2   0   2   4   6   8  10  12  14  16  18  20  22  24",
]

const table_top = `|"""""""""""""""""""""""""""|`
const table_legs = "|  | |                 | |"

// `caret` is the row and the position of a tipping point.
pub data Scene { puzzle: Puzzle, placed: List<Placement>, caret: (Int, Int)? }

pub fn Scene.check(self, picture: Str) {
  lines = picture.lines()
  expect lines.last_items(2) == ruler

  // Nothing but a cord is cut off at the top, or reaches the row of the goal's label.
  top = lines.size - 5
  expect @placed.all(each => each.row < top)
  expect @puzzle.obstacles.all(each => each.fixture is :cord or each.top < top)

  for row in -2..=top {
    expect lines[top - row] == List.filled_by(77, column => @mark(row, column, top)).utf8_lossy()
  }
}

fn column_of(position: Int) -> Int { 28 + 2 * position }

fn Scene.mark(self, row: Int, column: Int, top: Int) -> u8 {
  if @caret is some((caret_row, position)) and caret_row == row and column_of(position) == column {
    return '^'
  }

  here = @placed.filter(
    each => each.row == row and (column - column_of(each.middle)).abs() <= each.piece.length
  )
  if here.size > 1 { return '|' }
  if here is [own] { return piece_mark(own, column - column_of(own.middle)) }
  if @puzzle.obstacles.first_where(each => covers(each, row, column)) is some(obstacle) {
    return obstacle_mark(obstacle, row, column - column_of(obstacle.span.left))
  }

  from_goal = column - column_of(@puzzle.target)
  if row == top and -2 <= from_goal < 2 { return "goal"[from_goal + 2] }
  if row == -1 and column < table_top.size { return table_top[column] }
  if row == -2 and column < table_legs.size { return table_legs[column] }
  if column is 0 | 76 { '|' } else if from_goal == 0 { ':' } else { ' ' }
}

// An inch is two columns, so a piece reaches as many columns each way as it has inches.
fn piece_mark(own: Placement, from_middle: Int) -> u8 {
  piece = own.piece
  if piece is :teacup { return `\_T_/`[from_middle + 2] }
  if from_middle == 0 { return piece.title[0] }
  if from_middle == -piece.length { return '[' }
  if from_middle == piece.length { return ']' }
  if piece.weight <= 12 { '-' } else if piece.weight <= 30 { '=' } else { '#' }
}

fn covers(obstacle: Obstacle, row: Int, column: Int) -> Bool {
  obstacle.bottom <= row <= obstacle.top
    and column_of(obstacle.span.left) <= column <= column_of(obstacle.span.right)
}

fn obstacle_mark(obstacle: Obstacle, row: Int, from_left: Int) -> u8 {
  match obstacle.fixture {
    :stem | :cord => '|'
    :shade if row == obstacle.top => `/~~~~~~~\`[from_left]
    :shade => "|__(o)__|"[from_left]
    :shelf => {
      // The label is centered on a whole inch, as a book's letter is.
      span = obstacle.span
      middle = (span.left + span.right) / 2
      before = "/".repeat(2 * (middle - span.left) - 4)
      after = "/".repeat(2 * (span.right - middle) - 4)
      "|{before} shelf {after}|"[from_left]
    }
  }
}
