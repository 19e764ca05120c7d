// Whether a piece stands, and by how much. Every list of placements here is in building order, so a
// piece comes after the one that it rests on.
import ./placement { Placement, Support }
import ./room { Span, left_wall, tabletop }

// Whether `upper` is `lower` itself, or presses on it directly or through other pieces.
pub spec fn bears(placed: [Placement], lower: Int, upper: Int) -> Bool {
  decreases max(upper, 0)

  if not (0 <= lower <= upper < placed.size) { return false }
  lower == upper or any between in lower..upper {
    placed[upper].rests_on(placed[between]) and bears(placed, lower, between)
  }
}

// How hard piece `upper` turns piece `lower` clockwise about a point.
pub spec fn torque_from(placed: [Placement], lower: Int, upper: Int, point: Int) -> Int {
  pressing = placed.get(upper) else return 0
  if bears(placed, lower, upper) { pressing.piece.weight * (pressing.middle - point) } else { 0 }
}

// How hard a piece and its load turn clockwise about a point. It's 0 at their center of weight.
pub spec fn torque(placed: [Placement], at: Int, point: Int) -> Int {
  range_list(0, placed.size).sum(upper => torque_from(placed, at, upper, point))
}

// A piece stands if it turns over neither end of its support.
pub spec fn stands(placed: [Placement], at: Int) -> Bool {
  surface_under(placed, at) is some(surface)
    and torque(placed, at, surface.left) >= 0
    and torque(placed, at, surface.right) <= 0
}

// The top of a piece's support, if it has one.
pub spec fn surface_under(placed: [Placement], at: Int) -> Span? {
  own = placed.get(at) else return none
  if own.row == 0 { return tabletop }
  below = try placed[..at].find_where(lower => own.rests_on(lower))
  placed[below].span()
}

pub type Side = left | right

// A piece together with its load. Their center of weight is at moment / weight, which is kept as a
// fraction so that nothing is rounded.
pub data Balance {
  own: Placement,
  support: Support,
  weight: Int,
  moment: Int,
  side: Side,         // The way that it would tip.
  pivot: Int,         // The point that it would tip over.
  spare_torque: Int,  // The margin in inches, times the weight.
}

pub fn Balance.tips(self) -> Bool { @spare_torque < 0 }

// Whether all that a balance says of a piece is true.
pub spec fn is_balance_of(placed: [Placement], at: Int, balance: Balance) -> Bool {
  own = placed.get(at) else return false
  surface = surface_under(placed, at) else return false
  Balance { support, weight, moment, side, pivot, spare_torque, .. } = balance

  // moment / weight is the true center of weight.
  has_center = weight > 0
    and every point: Int { torque(placed, at, point) == moment - point * weight }

  // The margin runs from there to the pivot, which is an end of the support.
  has_margin = balance.tips() == not stands(placed, at)
    and torque(placed, at, pivot) == (if side is :left { spare_torque } else { -spare_torque })
    and pivot == if side is :left { surface.left } else { surface.right }

  // That's the table's edge, or else the nearer end of the book below, and the right one in a tie.
  to_left = torque(placed, at, surface.left)
  to_right = -torque(placed, at, surface.right)
  has_support = match support {
    :tabletop => own.row == 0 and side is :right and pivot == 0
    :book(piece) => (any book in placed {
      book.piece == piece and own.rests_on(book) and surface == book.span()
    })
      and spare_torque == min(to_left, to_right)
      and (side is :left) == (to_left < to_right)
  }

  balance.own == own and has_center and has_margin and has_support
}

// Whether there's one balance for each piece, in order, and it's that piece's own.
pub spec fn are_balances_of(placed: [Placement], listed: [Balance]) -> Bool {
  listed.size == placed.size and every at, balance in listed { is_balance_of(placed, at, balance) }
}

pub fn balances(placed: [Placement]) -> List<Balance> {
  proved require every at in 0..placed.size { surface_under(placed, at) is not none }
  claim are_balances_of(placed, result)

  List.filled_by(placed.size, at => balance_of(placed, at))
}

pub fn balance_of(placed: [Placement], at: Size) -> Balance {
  proved require at < placed.size and surface_under(placed, at) is not none
  claim is_balance_of(placed, at, result)

  own = placed[at]
  (support, surface) = own.support_in(placed[..at])
  (weight, moment) = weight_and_moment(placed, at)
  to_left = moment - surface.left * weight
  to_right = surface.right * weight - moment

  // The table's left end is against the wall, so nothing can tip over that.
  (side, pivot, spare_torque) = if support is :book(_) and to_left < to_right {
    (Side.left, surface.left, to_left)
  } else {
    (Side.right, surface.right, to_right)
  }

  Balance { own, support, weight, moment, side, pivot, spare_torque }
}

// Whether `upper` is `lower` itself, or part of its load.
pub fn carries(placed: [Placement], lower: Size, upper: Size) -> Bool {
  require upper < placed.size
  claim result == bears(placed, lower, upper)

  for between in lower..upper {
    if placed[upper].rests_on(placed[between]) and carries(placed, lower, between) { return true }
  }

  lower == upper
}

fn weight_and_moment(placed: [Placement], at: Size) -> (Int, Int) {
  require at < placed.size
  claim result.0 > 0 and result.1 >= left_wall * result.0
  claim every point: Int { torque(placed, at, point) == result.1 - point * result.0 }

  var load = List<Size>(), weight = 0, moment = 0
  for index, upper in placed {
    invariant weight >= 0 and (index <= at or weight > 0)
    invariant moment >= left_wall * weight
    invariant every lower in load { lower < index and bears(placed, at, lower) }
    invariant every lower in 0..index {
      if bears(placed, at, lower) { load.has(lower) }
    }

    invariant every point: Int {
      range_list(0, index).sum(each => torque_from(placed, at, each, point))
        == moment - point * weight
    }

    if index == at or load.any(lower => upper.rests_on(placed[lower])) {
      load.push(index)
      weight += upper.piece.weight
      moment += upper.piece.weight * upper.middle
    }
  }

  (weight, moment)
}
