// Whether a piece stands, and by how much. Every list of placements here is in building order, so a
// piece comes after the one that it rests on.
import ./placement { Placement }
import ./room { Span, left_wall, tabletop }

// Whether `upper` is `lower` itself, or presses on it directly or through other pieces.
pub spec fn bears(placed: [Placement], lower: Int, upper: Int) -> Bool {
  decreases max(upper, 0)

  if not (0 <= lower <= upper < placed.size) { return false }
  lower == upper or any between in lower..upper {
    placed[upper].rests_on(placed[between]) and bears(placed, lower, between)
  }
}

// How hard piece `upper` turns piece `lower` clockwise about a point.
pub spec fn torque_from(placed: [Placement], lower: Int, upper: Int, point: Int) -> Int {
  pressing = placed.get(upper) else return 0
  if bears(placed, lower, upper) { pressing.piece.weight * (pressing.middle - point) } else { 0 }
}

// How hard a piece and its load turn clockwise about a point. It's 0 at their center of weight.
pub spec fn torque(placed: [Placement], at: Int, point: Int) -> Int {
  range_list(0, placed.size).sum(upper => torque_from(placed, at, upper, point))
}

// A piece stands if it turns over neither end of its support.
pub spec fn stands(placed: [Placement], at: Int) -> Bool {
  surface_under(placed, at) is some(surface)
    and torque(placed, at, surface.left) >= 0
    and torque(placed, at, surface.right) <= 0
}

// The top of a piece's support, if it has one.
pub spec fn surface_under(placed: [Placement], at: Int) -> Span? {
  own = placed.get(at) else return none
  if own.row == 0 { return tabletop }
  below = try placed[..at].find_where(lower => own.rests_on(lower))
  placed[below].span()
}

pub type Side = left | right

// A piece together with its load. Their center of weight is at moment / weight, which is kept as a
// fraction so that nothing is rounded.
pub data Balance {
  own: Placement,
  support: Placement?,  // This is none for a book on the table.
  weight: Int,
  moment: Int,
  side: Side,         // The way that it would tip.
  pivot: Int,         // The point that it would tip over.
  spare_torque: Int,  // The margin in inches, times the weight.
}

pub fn Balance.tips(self) -> Bool { @spare_torque < 0 }

pub fn balances(placed: [Placement]) -> List<Balance> {
  proved require every at in 0..placed.size { surface_under(placed, at) is not none }
  claim result.size == placed.size
  claim every at, balance in result { balance == balance_of(placed, at) }

  List.filled_by(placed.size, at => balance_of(placed, at))
}

pub fn balance_of(placed: [Placement], at: Size) -> Balance {
  proved require at < placed.size and surface_under(placed, at) is not none
  claim result.own == placed[at] and result.weight > 0
  claim result.tips() == not stands(placed, at)

  // moment / weight is the true center of weight, and the margin runs from there to the pivot.
  claim every point: Int {
    torque(placed, at, point) == result.moment - point * result.weight
  }

  claim torque(placed, at, result.pivot)
    == if result.side is :left { result.spare_torque } else { -result.spare_torque }

  // The pivot is the table's edge, or else the nearer end of the book below.
  claim surface_under(placed, at) is some(surface)
    and result.pivot == if result.side is :left { surface.left } else { surface.right }
  claim if placed[at].row == 0 { result.pivot == 0 }
  claim if placed[at].row > 0 and surface_under(placed, at) is some(surface) {
    result.spare_torque == min(torque(placed, at, surface.left), -torque(placed, at, surface.right))
  }

  own = placed[at]
  support = placed[..at].first_where(lower => own.rests_on(lower))
  surface = support?.span() else tabletop
  (weight, moment) = weight_and_moment(placed, at)
  to_left = moment - surface.left * weight
  to_right = surface.right * weight - moment

  // The table's left end is against the wall, so nothing can tip over that.
  (side, pivot, spare_torque) = if support is not none and to_left < to_right {
    (Side.left, surface.left, to_left)
  } else {
    (Side.right, surface.right, to_right)
  }

  Balance { own, support, weight, moment, side, pivot, spare_torque }
}

fn weight_and_moment(placed: [Placement], at: Size) -> (Int, Int) {
  require at < placed.size
  claim result.0 > 0 and result.1 >= left_wall * result.0
  claim every point: Int { torque(placed, at, point) == result.1 - point * result.0 }

  var load = List<Size>(), weight = 0, moment = 0
  for index, upper in placed {
    invariant weight >= 0 and (index <= at or weight > 0)
    invariant moment >= left_wall * weight
    invariant every lower in load { lower < index and bears(placed, at, lower) }
    invariant every lower in 0..index {
      if bears(placed, at, lower) { load.has(lower) }
    }

    invariant every point: Int {
      range_list(0, index).sum(each => torque_from(placed, at, each, point))
        == moment - point * weight
    }

    if index == at or load.any(lower => upper.rests_on(placed[lower])) {
      load.push(index)
      weight += upper.piece.weight
      moment += upper.piece.weight * upper.middle
    }
  }

  (weight, moment)
}
