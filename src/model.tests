// A model of the spec's words, which shares only its data with the game. It sees a piece as the
// inch-wide cells that it fills.
import ./placement { Placement }
import ./room { Obstacle }

pub fn cells(placement: Placement) -> List<Int> {
  List.filled_by(placement.piece.length, at => placement.middle - placement.piece.length / 2 + at)
}

pub fn neighbors(all: [Placement], own: Placement, row: Int) -> List<Placement> {
  all.filter(other => other.row == row and cells(other).any(cell => cells(own).has(cell)))
}

// A piece with all that it carries, and the ends of what it rests on.
pub data Load {
  own: Placement,
  support: Placement?,
  weight: Int,
  moment: Int,
  left: Int,
  right: Int,
}

pub fn load_of(all: [Placement], own: Placement) -> Load {
  support = neighbors(all, own, own.row - 1).first()
  left = support.map(book => cells(book)[0]) else -14
  Load {
    own,
    support,
    weight: with_load(all, own).sum(each => each.piece.weight),
    moment: with_load(all, own).sum(each => each.piece.weight * each.middle),
    left,
    right: left + (support?.piece.length else 14),
  }
}

pub fn with_load(all: [Placement], own: Placement) -> List<Placement> {
  neighbors(all, own, own.row + 1).flat_map(upper => with_load(all, upper)) + [own]
}

pub fn Load.stands(self) -> Bool { @left * @weight <= @moment <= @right * @weight }

// Whether a piece keeps every rule but that of balance.
pub fn fits(obstacles: [Obstacle], all: [Placement], own: Placement) -> Bool {
  if all.count(other => other.piece == own.piece) > 1 { return false }
  if cells(own).any(cell => cell < -14 or cell >= 24) { return false }
  if obstacles.any(each => passes_through(own, each)) { return false }
  if neighbors(all, own, own.row).size > 1 { return false }
  if own.row == 0 { return own.piece is not :teacup and cells(own)[0] < 0 }
  neighbors(all, own, own.row - 1) is [support] and support.piece is not :teacup
}

// A stem or a cord has no width, so a piece is through it if it fills the cells on both sides.
fn passes_through(own: Placement, obstacle: Obstacle) -> Bool {
  if own.row < obstacle.bottom or own.row > obstacle.top { return false }
  left = obstacle.span.left
  if left == obstacle.span.right { return cells(own).has(left - 1) and cells(own).has(left) }
  cells(own).any(cell => left <= cell < obstacle.span.right)
}
