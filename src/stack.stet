// A stack, which can only be built by legal placements.
import ./balance { Balance, are_balances_of, balances }
import ./legality { all_stand, has_one_support, is_available, is_clear, is_legal }
import ./pieces { Piece }
import ./placement { Placement }
import ./room { Fixture, Obstacle, left_wall, right_wall, tabletop }

pub type Stack {
  pub readonly books: List<Piece>,
  pub readonly obstacles: List<Obstacle>,
  pub readonly placed: List<Placement>,
}
  // Each placement was legal when it was made, so every stage has stood.
  claim every at, next in @placed { is_legal(@books, @obstacles, @placed[..at], next) }

pub type Refusal =
  | not_offered
  | already_placed
  | hits_wall
  | hits_fixture(Fixture)
  | hits_piece(Piece)
  | unsupported
  | support_absent(Piece)
  | misses(Piece)
  | bridges(Piece, Piece)
  | props_up(Piece)
  | on_teacup
  | teacup_on_table
  | tips(List<Balance>)  // This holds the whole stack as it would have been.

// The first piece that couldn't be placed when a stack was built again, and why not.
pub data Setback { piece: Piece, reason: Refusal }

// Whether a refusal of `next` says what's really wrong with it.
pub spec fn is_true_reason(stack: Stack, next: Placement, reason: Refusal) -> Bool {
  placed = stack.placed
  match reason {
    :not_offered => next.piece is not :teacup and not stack.books.has(next.piece)
    :already_placed => any other in placed { other.piece == next.piece }
    :hits_wall => next.span().left < left_wall or next.span().right > right_wall
    :hits_fixture(fixture) => any obstacle in stack.obstacles {
      obstacle.fixture == fixture and obstacle.blocks(next.span(), next.row)
    }
    :hits_piece(piece) => any other in placed { other.piece == piece and next.collides_with(other) }
    :unsupported => not (next.row == 0 and next.span().overlaps(tabletop))
      and every lower in placed { not next.rests_on(lower) }
    :bridges(first, second) =>
      first != second and lies_on(placed, next, first) and lies_on(placed, next, second)
    :props_up(piece) => any upper in placed { upper.piece == piece and upper.rests_on(next) }
    :on_teacup => lies_on(placed, next, :teacup)
    :teacup_on_table => next.piece is :teacup and next.row == 0
    :tips(outcome) => are_balances_of(placed + [next], outcome)
      and any each in outcome { each.tips() }
    :support_absent(_) | :misses(_) => false  // These are faults of a move, and not of a placement.
  }
}

pub spec fn lies_on(placed: [Placement], own: Placement, book: Piece) -> Bool {
  any lower in placed { lower.piece == book and own.rests_on(lower) }
}

pub fn Stack.new(books: [Piece], obstacles: [Obstacle]) -> Stack {
  Stack { books, obstacles, placed: [] }
}

pub fn Stack.place(edit self, next: Placement) {
  claim succeeds == is_legal(@books, @obstacles, old @placed, next)
  claim @placed == if succeeds { old @placed + [next] } else { old @placed }
  claim @books == old @books and @obstacles == old @obstacles
  claim if fails Refusal(reason) { is_true_reason(self, next, reason) }

  @check_available(next.piece)
  @check_clear(next)
  @check_support(next)
  @check_balance(next)
  @placed.push(next)
}

// Takes back the last `count` pieces of the building order, which leaves a stage that has stood.
pub fn Stack.take_back(edit self, count: Size) {
  require count <= @placed.size
  claim @placed == (old @placed)[..old @placed.size - count]

  @placed.truncate(@placed.size - count)
}

pub fn Stack.find(self, piece: Piece) -> Placement? {
  @placed.first_where(each => each.piece == piece)
}

pub fn Stack.offers(self, piece: Piece) -> Bool { piece is :teacup or @books.has(piece) }

pub fn Stack.balances(self) -> List<Balance> {
  claim are_balances_of(@placed, result)
  claim every each in result { not each.tips() }

  proof every_stage_stands(self, @placed.size)
  balances(@placed)
}

pub fn Stack.check_available(self, piece: Piece) {
  claim succeeds == is_available(@books, @placed, piece)

  if not @offers(piece) { fail Refusal.not_offered }
  if @find(piece) is not none { fail Refusal.already_placed }
}

fn Stack.check_clear(self, next: Placement) {
  claim succeeds == is_clear(@obstacles, @placed, next)
  claim if fails Refusal(reason) { is_true_reason(self, next, reason) }

  span = next.span()
  if span.left < left_wall or span.right > right_wall { fail Refusal.hits_wall }
  if @obstacles.first_where(each => each.blocks(span, next.row)) is some(obstacle) {
    fail Refusal.hits_fixture(obstacle.fixture)
  }

  if @placed.first_where(each => next.collides_with(each)) is some(other) {
    fail Refusal.hits_piece(other.piece)
  }
}

fn Stack.check_support(self, next: Placement) {
  claim succeeds == has_one_support(@placed, next)
  claim if fails Refusal(reason) { is_true_reason(self, next, reason) }

  if @placed.first_where(each => each.rests_on(next)) is some(upper) {
    fail Refusal.props_up(upper.piece)
  }

  if next.row == 0 {
    if not next.span().overlaps(tabletop) { fail Refusal.unsupported }
    if next.piece is :teacup { fail Refusal.teacup_on_table }
    return
  }

  match @placed.filter(lower => next.rests_on(lower)) {
    [] => fail Refusal.unsupported
    [lower] => if lower.piece is :teacup { fail Refusal.on_teacup }
    [first, second, ..] => fail Refusal.bridges(first.piece, second.piece)
  }
}

fn Stack.check_balance(self, next: Placement) {
  proved require has_one_support(@placed, next)
  claim succeeds == all_stand(@placed + [next])
  claim if fails Refusal(reason) { is_true_reason(self, next, reason) }

  outcome = balances(@placed + [next])
  if outcome.any(each => each.tips()) { fail Refusal.tips(outcome) }
}

pub proof fn every_stage_stands(stack: Stack, count: Size) {
  require count <= stack.placed.size
  claim all_stand(stack.placed[..count])
}

// Later placements never give a piece a second support.
pub proof fn nothing_rests_on_two(stack: Stack, upper: Size, first: Size, second: Size) {
  require upper < stack.placed.size and first < stack.placed.size and second < stack.placed.size
  require stack.placed[upper].rests_on(stack.placed[first])
  require stack.placed[upper].rests_on(stack.placed[second])
  claim first == second
}
