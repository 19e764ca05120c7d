// Whether a piece stands, and by how much. Every list of placements here is in building order, so a
// piece comes after the one that it rests on.
import ./placement { Placement }
import ./room { Span, tabletop }

// Whether `upper` is `lower` itself, or presses on it directly or through other pieces.
pub spec fn bears(placed: [Placement], lower: Int, upper: Int) -> Bool {
  decreases max(upper, 0)

  if not (0 <= lower <= upper < placed.size) { return false }
  lower == upper or any between in lower..upper {
    placed[upper].rests_on(placed[between]) and bears(placed, lower, between)
  }
}

// How hard piece `upper` turns piece `lower` clockwise about a point.
pub spec fn torque_from(placed: [Placement], lower: Int, upper: Int, point: Int) -> Int {
  pressing = placed.get(upper) else return 0
  if bears(placed, lower, upper) { pressing.piece.weight * (pressing.middle - point) } else { 0 }
}

// How hard a piece and its load turn clockwise about a point. It's 0 at their center of weight.
pub spec fn torque(placed: [Placement], at: Int, point: Int) -> Int {
  range_list(0, placed.size).sum(upper => torque_from(placed, at, upper, point))
}

// A piece stands if it turns over neither end of its contact with its support.
pub spec fn stands(placed: [Placement], at: Int) -> Bool {
  0 <= at < placed.size
    and touching(placed, at) is some(contact)
    and torque(placed, at, contact.left) >= 0
    and torque(placed, at, contact.right) <= 0
}

// The part of a piece's underside that touches its support, if it has one.
pub spec fn touching(placed: [Placement], at: Int) -> Span? {
  own = placed.get(at) else return none
  if own.row == 0 { return own.span().shared_with(tabletop) }
  below = try placed[..at].find_where(lower => own.rests_on(lower))
  own.span().shared_with(placed[below].span())
}

pub type Side = left | right

// A piece together with its load. Their center of weight is at moment / weight, but nothing ever
// divides the two, so nothing is rounded.
pub data Balance { own: Placement, weight: Int, moment: Int, contact: Span, support: Placement? }

// The end of the contact that's nearer to the center of weight. A tie goes to the right.
pub fn Balance.side(self) -> Side {
  if 2 * @moment < (@contact.left + @contact.right) * @weight { :left } else { :right }
}

// The point over which the piece would tip.
pub fn Balance.pivot(self) -> Int {
  match @side() {
    :left => @contact.left
    :right => @contact.right
  }
}

// The margin in inches, times the weight. It's negative if the piece tips.
pub fn Balance.spare_torque(self) -> Int {
  match @side() {
    :left => @moment - @contact.left * @weight
    :right => @contact.right * @weight - @moment
  }
}

pub fn Balance.tips(self) -> Bool { @spare_torque() < 0 }

pub fn balances(placed: [Placement]) -> List<Balance> {
  proved require every at in 0..placed.size { touching(placed, at) is not none }
  claim result.size == placed.size
  claim every at, balance in result { balance == balance_of(placed, at) }

  List.filled_by(placed.size, at => balance_of(placed, at))
}

pub fn balance_of(placed: [Placement], at: Size) -> Balance {
  proved require at < placed.size and touching(placed, at) is not none
  claim result.own == placed[at] and result.weight > 0
  claim touching(placed, at) == result.contact

  // moment / weight is the true center of weight.
  claim every point: Int {
    torque(placed, at, point) == result.moment - point * result.weight
  }

  own = placed[at]
  support = placed[..at].first_where(lower => own.rests_on(lower))
  surface = if support is some(book) { book.span() } else { tabletop }
  (weight, moment) = weight_and_moment(placed, at)
  Balance { own, weight, moment, contact: own.span().shared_with(surface), support }
}

fn weight_and_moment(placed: [Placement], at: Size) -> (Int, Int) {
  require at < placed.size
  claim result.0 > 0
  claim every point: Int { torque(placed, at, point) == result.1 - point * result.0 }

  var load = List<Size>(), weight = 0, moment = 0
  for index, upper in placed {
    invariant weight >= 0 and (index <= at or weight > 0)
    invariant every lower in load { lower < index and bears(placed, at, lower) }
    invariant every lower in 0..index {
      if bears(placed, at, lower) { load.has(lower) }
    }

    invariant every point: Int {
      range_list(0, index).sum(each => torque_from(placed, at, each, point))
        == moment - point * weight
    }

    if index == at or load.any(lower => upper.rests_on(placed[lower])) {
      load.push(index)
      weight += upper.piece.weight
      moment += upper.piece.weight * upper.middle
    }
  }

  (weight, moment)
}

// The margin is measured from the tipping point, and the other end of the contact is no nearer.
pub proof fn margin_is_true(placed: List<Placement>, at: Size, balance: Balance) {
  require at < placed.size and touching(placed, at) is not none
  require balance == balance_of(placed, at)
  claim balance.spare_torque()
    == min(torque(placed, at, balance.contact.left), -torque(placed, at, balance.contact.right))
  claim torque(placed, at, balance.pivot())
    == if balance.side() is :left { balance.spare_torque() } else { -balance.spare_torque() }
  claim stands(placed, at) == not balance.tips()
}
