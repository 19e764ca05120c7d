// Puts a stack's balances into words: the table of margins, the closest call and a tip.
import unicode
import ./balance { Balance }
import ./pieces { Piece }

// Lists the stack from the top down, and then the pieces that are still in hand. With the longest
// title and the longest fractions, the table just fits in 79 columns.
pub fn tabulated(books: [Piece], balances: [Balance]) -> Text {
  var rows: List<List<Text>> = [
    ["", "in", "oz", "at", "on", "total", "center", "margin", "would tip"],
  ]
  for balance in balances.sorted_by(each => (-each.own.row, each.own.middle)) {
    rows.push(piece_cells(balance.own.piece) + balance_cells(balance))
  }

  for piece in books + [Piece.teacup] {
    if not balances.any(each => each.own.piece == piece) {
      rows.push(piece_cells(piece) + ["", "hand"])
    }
  }

  unicode.format_table(rows, [:left, :right, :right, :right, :left, :right, :right, :right])
    .trim_end()
}

fn piece_cells(piece: Piece) -> List<Text> { [piece.title, "{piece.length}", "{piece.weight}"] }

fn balance_cells(balance: Balance) -> List<Text> {
  [
    "{balance.own.middle}",
    if balance.support is :book(piece) { piece.letter() } else { "table" },
    "{balance.weight}",
    fraction(balance.moment, balance.weight),
    fraction(balance.spare_torque, balance.weight),
    "{balance.side.name} at {balance.pivot}",
  ]
}

// Writes a mixed number in its lowest terms, such as -2 1/3.
fn fraction(numerator: Int, denominator: Int) -> Text {
  require denominator > 0

  if numerator % denominator == 0 { return "{numerator / denominator}" }
  sign = if numerator < 0 { "-" } else { "" }
  whole = numerator.abs() / denominator
  rest = numerator.abs() % denominator
  common = rest.gcd(denominator)
  part = "{rest / common}/{denominator / common}"
  if whole == 0 { "{sign}{part}" } else { "{sign}{whole} {part}" }
}

// Compares the margins in inches, which are spare_torque / weight, without dividing.
pub spec fn has_less_margin(first: Balance, second: Balance) -> Bool {
  first.spare_torque * second.weight < second.spare_torque * first.weight
}

// The piece with the least margin. A tie goes to the one that was placed first.
pub fn weakest(balances: [Balance]) -> Balance? {
  proved require every each in balances { each.weight > 0 }
  claim (result is none) == balances.is_empty()
  claim if result is some(found) {
    balances.has(found) and every each in balances { not has_less_margin(each, found) }
  }

  var least = try balances.first()
  for each in balances {
    if each.spare_torque * least.weight < least.spare_torque * each.weight { least = each }
  }

  least
}

pub fn closest_call(balance: Balance) -> Text {
  spare = balance.spare_torque
  margin = if spare == 0 { "nothing" } else { "{fraction(spare, balance.weight)} in" }
  "Closest to tipping: the {balance.own.piece.title}, {tipping_point(balance)}, with {margin} to spare."
}

fn tipping_point(balance: Balance) -> Text {
  place = match balance.support {
    :tabletop => "the table's edge"
    :book(piece) => "the end of the {piece.title}"
  }

  "to the {balance.side.name} over {place} (at {balance.pivot})"
}

// A placement can tip several of the books below it. The game names the highest of them.
pub fn highest_tipping(outcome: [Balance]) -> Balance {
  claim outcome.has(result) and result.tips()
  claim every each in outcome {
    if each.tips() { each.own.row <= result.own.row }
  }

  tipping = outcome.filter(each => each.tips())
  tipping.max_by(each => each.own.row) else panic("a stack that tips has a piece that tips")
}

pub fn tip(balance: Balance) -> Text {
  piece = balance.own.piece
  subject = if balance.weight == piece.weight { "Its" } else { "With its load, its" }
  center = fraction(balance.moment, balance.weight)
  excess = fraction(-balance.spare_torque, balance.weight)
  "The {piece.title} would tip {tipping_point(balance)}. "
    + "{subject} center of weight would be at {center}, which is {excess} in too far."
}
