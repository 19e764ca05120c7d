// Proves that pieces are solid: none passes through anything or floats, and none that only touches
// is said to hit. What the claims conclude is stated with points and distances, and not with the
// rules' spans and overlaps, so a slip in those would break them. None of this runs.
import ./placement { Placement }
import ./room { Obstacle, left_wall, right_wall }
import ./stack { Stack }

// Whether a point is inside a piece, and not just on its end. Points are counted in half inches.
pub spec fn fills(own: Placement, row: Int, point: Int) -> Bool {
  own.row == row and (point - 2 * own.middle).abs() < own.piece.length
}

pub proof fn no_two_pieces_share_a_point(stack: Stack, first: Size, second: Size, point: Int) {
  require first < second < stack.placed.size
  require fills(stack.placed[first], stack.placed[second].row, point)
  claim not fills(stack.placed[second], stack.placed[second].row, point)
}

pub proof fn nothing_passes_through_the_room(stack: Stack, own: Placement, point: Int) {
  require stack.placed.has(own) and fills(own, own.row, point)
  claim 2 * left_wall < point < 2 * right_wall
  claim every obstacle in stack.obstacles {
    if obstacle.bottom <= own.row <= obstacle.top {
      point < 2 * obstacle.span.left or point > 2 * obstacle.span.right
    }
  }
}

// A piece is only said to hit what it's really inside, so one that just touches isn't refused.
pub proof fn pieces_that_collide_share_a_point(own: Placement, other: Placement) {
  require own.collides_with(other)
  claim any point: Int { fills(own, own.row, point) and fills(other, own.row, point) }

  point = max(2 * own.middle - own.piece.length, 2 * other.middle - other.piece.length) + 1
  prove fills(own, own.row, point) and fills(other, own.row, point)
}

pub proof fn obstacle_that_blocks_shares_a_point(own: Placement, obstacle: Obstacle) {
  require obstacle.span.left <= obstacle.span.right and obstacle.blocks(own.span(), own.row)
  claim obstacle.bottom <= own.row <= obstacle.top
  claim any point in 2 * obstacle.span.left..=2 * obstacle.span.right { fills(own, own.row, point) }

  prove fills(own, own.row, max(2 * own.middle - own.piece.length + 1, 2 * obstacle.span.left))
}

// Some of each piece lies right on the table or on a book.
pub proof fn nothing_floats(stack: Stack, own: Placement) {
  require stack.placed.has(own)
  claim if own.row == 0 {
    own.piece is not :teacup and 2 * own.middle < own.piece.length
  }

  claim if own.row > 0 {
    any lower in stack.placed {
      lower.piece is not :teacup
        and lower.row == own.row - 1
        and 2 * (own.middle - lower.middle).abs() < own.piece.length + lower.piece.length
    }
  }
}
