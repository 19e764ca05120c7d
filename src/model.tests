// A model of the spec's words, which shares only its data with the game. It sees a piece as the
// inch-wide cells that it fills.
import ./moves { Move }
import ./placement { Placement, Support }
import ./room { Obstacle, Position }
import ./shifts { Shift }

fn cells(placement: Placement) -> List<Int> {
  List.filled_by(placement.piece.length, at => placement.middle - placement.piece.length / 2 + at)
}

fn neighbors(all: [Placement], own: Placement, row: Int) -> List<Placement> {
  all.filter(other => other.row == row and cells(other).any(cell => cells(own).has(cell)))
}

// A piece with all that it carries, and the ends of what it rests on.
pub data Load { own: Placement, support: Support, weight: Int, moment: Int, left: Int, right: Int }

pub fn load_of(all: [Placement], own: Placement) -> Load {
  below = neighbors(all, own, own.row - 1).first()
  left = below.map(book => cells(book)[0]) else -14
  Load {
    own,
    support: below.map(book => Support.book(book.piece)) else Support.tabletop,
    weight: with_load(all, own).sum(each => each.piece.weight),
    moment: with_load(all, own).sum(each => each.piece.weight * each.middle),
    left,
    right: left + (below?.piece.length else 14),
  }
}

pub fn with_load(all: [Placement], own: Placement) -> List<Placement> {
  neighbors(all, own, own.row + 1).flat_map(upper => with_load(all, upper)) + [own]
}

fn Load.stands(self) -> Bool { @left * @weight <= @moment <= @right * @weight }

pub fn Load.nearer_end(self) -> (Str, Int) {
  leans_left = 2 * @moment < (@left + @right) * @weight
  if @own.row > 0 and leans_left { ("left", @left) } else { ("right", @right) }
}

// The margin, times the weight.
pub fn Load.spare(self) -> Int {
  distance = (@moment - @nearer_end().1 * @weight).abs()
  if @stands() { distance } else { -distance }
}

// `tips` holds the highest piece that would. A misfit breaks a rule other than that of balance.
pub type Outcome = stands | tips(Load) | misfit

pub fn outcome_of(obstacles: [Obstacle], all: [Placement]) -> Outcome {
  if not all.all(own => fits(obstacles, all, own)) { return :misfit }
  tipping = all.map(own => load_of(all, own)).filter(load => not load.stands())
  if tipping.max_by(load => load.own.row) is some(highest) { :tips(highest) } else { :stands }
}

// Whether a piece keeps every rule but that of balance.
fn fits(obstacles: [Obstacle], all: [Placement], own: Placement) -> Bool {
  if all.count(other => other.piece == own.piece) > 1 { return false }
  if cells(own).any(cell => cell < -14 or cell >= 24) { return false }
  if obstacles.any(each => passes_through(own, each)) { return false }
  if neighbors(all, own, own.row).size > 1 { return false }
  if own.row == 0 { return own.piece is not :teacup and cells(own)[0] < 0 }
  neighbors(all, own, own.row - 1) is [support] and support.piece is not :teacup
}

// A stem or a cord has no width, so a piece is through it if it fills the cells on both sides.
fn passes_through(own: Placement, obstacle: Obstacle) -> Bool {
  if own.row < obstacle.bottom or own.row > obstacle.top { return false }
  left = obstacle.span.left
  if left == obstacle.span.right { return cells(own).has(left - 1) and cells(own).has(left) }
  cells(own).any(cell => left <= cell < obstacle.span.right)
}

// Lowers the piece from high above, a row at a time, until it meets what it was sent on.
pub fn landing(placed: [Placement], move: Move) -> Placement? {
  for row in reverse 0..=placed.size {
    own = Placement { piece: move.piece, middle: move.middle, row }
    below = neighbors(placed, own, row - 1)
    has_landed = match move.onto {
      none => row == 0 or not below.is_empty()
      some(:tabletop) => row == 0
      some(:book(piece)) => below.any(each => each.piece == piece)
    }

    if has_landed { return own }
  }

  none
}

pub fn accepted(obstacles: [Obstacle], before: [Placement], move: Move) -> Placement? {
  next = try landing(before, move)
  if outcome_of(obstacles, before + [next]) is :stands { next } else { none }
}

// Builds a stack from an empty table, as far as the first piece that can't be placed.
pub fn built_by(obstacles: [Obstacle], rebuilding: [Move]) -> List<Placement> {
  var built = List<Placement>()
  for move in rebuilding { built.push(accepted(obstacles, built, move) else break) }
  built
}

pub fn on_its_support(placed: [Placement], own: Placement, middle: Position) -> Move {
  Move { piece: own.piece, middle, onto: load_of(placed, own).support }
}

// The moves that would build the shifted stack, each piece on the support that it has now. They
// stop short of a middle that's outside the room, which can't be typed.
pub fn moves_after(placed: [Placement], shift: Shift) -> List<Move> {
  base = placed.first_where(each => each.piece == shift.piece) else panic("it's placed")
  moved: List<Placement> = if shift.is_alone { [base] } else { with_load(placed, base) }
  var rebuilding = List<Move>()
  for own in placed {
    distance = if moved.has(own) { shift.middle - base.middle } else { 0 }
    middle = Position.of(own.middle + distance) else break
    rebuilding.push(on_its_support(placed, own, middle))
  }

  rebuilding
}

// As much of the shifted stack as can be built.
pub fn shifted(obstacles: [Obstacle], placed: [Placement], shift: Shift) -> List<Placement> {
  built_by(obstacles, moves_after(placed, shift))
}
