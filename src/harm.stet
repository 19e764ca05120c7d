// Things that must never happen to a stack, stated without the notions of load and support that
// the rules use. If the rules forgot a weight or counted one twice, these would fail.
import ./balance { bears, stands, torque, torque_from }
import ./legality { is_legal }
import ./pieces { Piece }
import ./placement { Placement }
import ./removals { left_without }
import ./room { Obstacle, left_wall, right_wall }
import ./stack { Stack, every_stage_stands }

// Taken all together, the pieces never have their center of weight past the table's edge.
pub proof fn whole_stack_stays_on_table(stack: Stack) {
  claim stack.placed.sum(each => each.piece.weight * each.middle) <= 0

  placed = stack.placed
  indexes = range_list(0, placed.size)
  every_stage_stands(stack, placed.size)
  prove every base in indexes {
    base_torque(stack, base) == indexes.sum(upper => share(stack, base, upper))
  }

  prove every upper in indexes {
    own_torque(stack, upper) == indexes.sum(base => share(stack, base, upper))
  } by {
    reaches_table_once(stack, upper)
  }

  sum_by_rows_or_columns(
    indexes,
    indexes,
    (base, upper) => share(stack, base, upper),
    base => base_torque(stack, base),
    upper => own_torque(stack, upper),
  )
  prove every base in indexes { base_torque(stack, base) <= 0 } by { prove stands(placed, base) }
  prove indexes.map(upper => own_torque(stack, upper))
    == placed.map(each => each.piece.weight * each.middle)
}

// Later placements never give a piece a second support.
pub proof fn nothing_rests_on_two(stack: Stack, upper: Size, first: Size, second: Size) {
  require upper < stack.placed.size and first < stack.placed.size and second < stack.placed.size
  require stack.placed[upper].rests_on(stack.placed[first])
  require stack.placed[upper].rests_on(stack.placed[second])
  claim first == second
}

// Whether a point is inside a piece, and not just on its end. Points are counted in half inches.
// This shares none of the rules' geometry, so a slip in that would break the claims below.
pub spec fn fills(own: Placement, row: Int, point: Int) -> Bool {
  own.row == row and (point - 2 * own.middle).abs() < own.piece.length
}

pub proof fn no_two_pieces_share_a_point(stack: Stack, first: Size, second: Size, point: Int) {
  require first < second < stack.placed.size
  require fills(stack.placed[first], stack.placed[second].row, point)
  claim not fills(stack.placed[second], stack.placed[second].row, point)
}

pub proof fn nothing_passes_through_the_room(stack: Stack, own: Placement, point: Int) {
  require stack.placed.has(own) and fills(own, own.row, point)
  claim 2 * left_wall < point < 2 * right_wall
  claim every obstacle in stack.obstacles {
    if obstacle.bottom <= own.row <= obstacle.top {
      point < 2 * obstacle.span.left or point > 2 * obstacle.span.right
    }
  }
}

// A piece is only said to hit what it's really inside, so one that just touches isn't refused.
pub proof fn pieces_that_collide_share_a_point(own: Placement, other: Placement) {
  require own.collides_with(other)
  claim any point: Int { fills(own, own.row, point) and fills(other, own.row, point) }

  point = max(2 * own.middle - own.piece.length, 2 * other.middle - other.piece.length) + 1
  prove fills(own, own.row, point) and fills(other, own.row, point)
}

pub proof fn obstacle_that_blocks_shares_a_point(own: Placement, obstacle: Obstacle) {
  require obstacle.span.left <= obstacle.span.right and obstacle.blocks(own.span(), own.row)
  claim obstacle.bottom <= own.row <= obstacle.top
  claim any point in 2 * obstacle.span.left..=2 * obstacle.span.right { fills(own, own.row, point) }

  prove fills(own, own.row, max(2 * own.middle - own.piece.length + 1, 2 * obstacle.span.left))
}

// Some of each piece lies right on the table or on a book.
pub proof fn nothing_floats(stack: Stack, own: Placement) {
  require stack.placed.has(own)
  claim if own.row == 0 {
    own.piece is not :teacup and 2 * own.middle < own.piece.length
  }

  claim if own.row > 0 {
    any lower in stack.placed {
      lower.piece is not :teacup
        and lower.row == own.row - 1
        and 2 * (own.middle - lower.middle).abs() < own.piece.length + lower.piece.length
    }
  }
}

// Taking back a piece by name moves nothing, and takes another only with the book that it lies on.
pub proof fn only_a_piece_and_its_load_are_taken(stack: Stack, piece: Piece) {
  spec rest = left_without(stack.placed, piece)
  claim every own in rest { stack.placed.has(own) and own.piece != piece }
  claim every own in stack.placed {
    rest.has(own)
      or own.piece == piece
      or any lower in stack.placed { own.rests_on(lower) and not rest.has(lower) }
  }
}

// The torque of one piece about the table's edge.
spec fn own_torque(stack: Stack, at: Int) -> Int {
  own = stack.placed.get(at) else return 0
  own.piece.weight * own.middle
}

spec fn is_on_table(stack: Stack, at: Int) -> Bool {
  stack.placed.get(at) is some(own) and own.row == 0
}

spec fn base_torque(stack: Stack, base: Int) -> Int {
  if is_on_table(stack, base) { torque(stack.placed, base, 0) } else { 0 }
}

// The torque of `upper` that reaches the table through `base`.
spec fn share(stack: Stack, base: Int, upper: Int) -> Int {
  if is_on_table(stack, base) { torque_from(stack.placed, base, upper, 0) } else { 0 }
}

proof fn reaches_table_once(stack: Stack, upper: Int) {
  require 0 <= upper < stack.placed.size
  claim range_list(0, stack.placed.size).sum(base => share(stack, base, upper))
    == own_torque(stack, upper)

  placed = stack.placed
  indexes = range_list(0, placed.size)
  root = base_under(stack, upper)
  sum_differs_at(indexes, root, base => share(stack, base, upper), _ => 0)
}

// The one book on the table that bears a piece.
spec fn base_under(stack: Stack, upper: Int) -> Int {
  require 0 <= upper < stack.placed.size
  claim 0 <= result <= upper
  claim every base in 0..stack.placed.size {
    (is_on_table(stack, base) and bears(stack.placed, base, upper)) == (base == result)
  }

  decreases upper

  placed = stack.placed
  prove is_legal(stack.books, stack.obstacles, placed[..upper], placed[upper])
  below = placed[..upper].find_where(lower => placed[upper].rests_on(lower)) else return upper
  prove every other in 0..upper {
    if placed[upper].rests_on(placed[other]) { other == below }
  } by {
    nothing_rests_on_two(stack, upper, other, below)
  }

  base_under(stack, below)
}
