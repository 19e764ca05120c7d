// Proves that the stack as a whole stays on the table. The claim just adds up every piece, with no
// notion of load or support, so it would fail if the rules forgot a weight or counted one twice.
// Only its proof uses those notions, and none of this runs.
import ./balance { bears, stands, torque, torque_from }
import ./legality { is_legal }
import ./stack { Stack, every_stage_stands, nothing_rests_on_two }

// Taken all together, the pieces never have their center of weight past the table's edge.
pub proof fn whole_stack_stays_on_table(stack: Stack) {
  claim stack.placed.sum(each => each.piece.weight * each.middle) <= 0

  placed = stack.placed
  indexes = range_list(0, placed.size)
  every_stage_stands(stack, placed.size)
  prove every base in indexes {
    base_torque(stack, base) == indexes.sum(upper => share(stack, base, upper))
  }

  prove every upper in indexes {
    own_torque(stack, upper) == indexes.sum(base => share(stack, base, upper))
  } by {
    reaches_table_once(stack, upper)
  }

  sum_by_rows_or_columns(
    indexes,
    indexes,
    (base, upper) => share(stack, base, upper),
    base => base_torque(stack, base),
    upper => own_torque(stack, upper),
  )
  prove every base in indexes { base_torque(stack, base) <= 0 } by { prove stands(placed, base) }
  prove indexes.map(upper => own_torque(stack, upper))
    == placed.map(each => each.piece.weight * each.middle)
}

// The torque of one piece about the table's edge.
spec fn own_torque(stack: Stack, at: Int) -> Int {
  own = stack.placed.get(at) else return 0
  own.piece.weight * own.middle
}

spec fn is_on_table(stack: Stack, at: Int) -> Bool {
  stack.placed.get(at) is some(own) and own.row == 0
}

spec fn base_torque(stack: Stack, base: Int) -> Int {
  if is_on_table(stack, base) { torque(stack.placed, base, 0) } else { 0 }
}

// The torque of `upper` that reaches the table through `base`.
spec fn share(stack: Stack, base: Int, upper: Int) -> Int {
  if is_on_table(stack, base) { torque_from(stack.placed, base, upper, 0) } else { 0 }
}

proof fn reaches_table_once(stack: Stack, upper: Int) {
  require 0 <= upper < stack.placed.size
  claim range_list(0, stack.placed.size).sum(base => share(stack, base, upper))
    == own_torque(stack, upper)

  placed = stack.placed
  indexes = range_list(0, placed.size)
  root = base_under(stack, upper)
  sum_differs_at(indexes, root, base => share(stack, base, upper), _ => 0)
}

// The one book on the table that bears a piece.
spec fn base_under(stack: Stack, upper: Int) -> Int {
  require 0 <= upper < stack.placed.size
  claim 0 <= result <= upper
  claim every base in 0..stack.placed.size {
    (is_on_table(stack, base) and bears(stack.placed, base, upper)) == (base == result)
  }

  decreases upper

  placed = stack.placed
  prove is_legal(stack.books, stack.obstacles, placed[..upper], placed[upper])
  below = placed[..upper].find_where(lower => placed[upper].rests_on(lower)) else return upper
  prove every other in 0..upper {
    if placed[upper].rests_on(placed[other]) { other == below }
  } by {
    nothing_rests_on_two(stack, upper, other, below)
  }

  base_under(stack, below)
}
