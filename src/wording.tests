// The words that the game should use for what the model finds, without the game's own wording code.
import ./model { Load }
import ./pieces { Piece }
import ./placement { Placement }
import ./puzzles { Puzzle }
import ./room { Position }

// What follows the table of margins for a stack that stands.
pub fn status_remarks(puzzle: Puzzle, placed: [Placement]) -> List<Text> {
  var remarks = List<Text>()
  loads = placed.map(own => model.load_of(placed, own))
  if loads.min_by(load => F64(load.spare()) / F64(load.weight)) is some(least) {
    margin = if least.spare() == 0 { "nothing" } else { "{mixed(least.spare(), least.weight)} in" }
    place = "the {least.own.piece.title}, {tipping_point(least)}"
    remarks.push("Closest to tipping: {place}, with {margin} to spare.")
  }

  if placed.first_where(each => each.piece is :teacup) is some(cup) {
    remarks.push(verdict(puzzle, cup.middle))
  }

  remarks
}

fn verdict(puzzle: Puzzle, reach: Int) -> Text {
  if reach < puzzle.target {
    short = (puzzle.target - reach).with_noun("inch", "inches")
    return "The tea is safe, but {short} short of the goal. Try where, shift or back."
  }

  is_last = puzzle == puzzles.all.last()
  onward = if is_last { "Type puzzles to see what's left." } else { "Type next for another." }
  "Solved! The tea stands {reach} inches past the table's edge. {onward}"
}

// What follows the table of margins when placing `added` would tip the stack.
pub fn tip_remarks(added: Piece, highest: Load) -> List<Text> {
  center = mixed(highest.moment, highest.weight)
  excess = mixed(-highest.spare(), highest.weight)
  subject = if highest.weight > highest.own.piece.weight { "With its load, its" } else { "Its" }
  [
    "The {highest.own.piece.title} would tip {tipping_point(highest)}. {subject} center of weight "
      + "would be at {center}, which is {excess} in too far. The ^ marks the tipping point.",
    "You snatch the {added.title} back, and the stack is as it was.",
  ]
}

// The answer to a shift or a back that fails at the piece with this title, given the answer to
// placing that piece.
pub fn setback(title: Str, refusal: Str) -> Text {
  (why, _) = refusal.cut_text("\n\nYou snatch")
  "Built that way, the stack fails when the {title} goes on.\n\n{why}\n\nThe stack is as it was."
}

// Names each accepted middle that lacks an accepted neighbor, which makes it an end of a range.
pub fn listed(is_accepted: fn(Position) -> Bool) -> Text {
  var accepted = List<Int>(), list = ""
  for middle in room.left_wall..=room.right_wall {
    if is_accepted(middle) { accepted.push(middle) }
  }

  for middle in accepted {
    if not accepted.has(middle - 1) {
      list.add(", {middle}")
    } else if not accepted.has(middle + 1) {
      list.add(" to {middle}")
    }
  }

  list.trim_prefix(", ")
}

// The table of margins, with one space between its cells.
pub fn table_rows(offered: [Piece], all: [Placement]) -> List<Text> {
  var rows: List<Text> = ["in oz at on total center margin would tip"]
  for own in all.sorted_by(each => (-each.row, each.middle)) {
    load = model.load_of(all, own)
    (side, pivot) = load.nearer_end()
    support = if load.support is :book(piece) { piece.letter() } else { "table" }
    numbers = "{load.weight} {mixed(load.moment, load.weight)} {mixed(load.spare(), load.weight)}"
    rows.push("{described(own.piece)} {own.middle} {support} {numbers} {side} at {pivot}")
  }

  in_hand = offered.filter(piece => all.all(each => each.piece != piece))
  rows + in_hand.map(piece => "{described(piece)} hand")
}

fn described(piece: Piece) -> Text { "{piece.title} {piece.length} {piece.weight}" }

fn tipping_point(load: Load) -> Text {
  (side, pivot) = load.nearer_end()
  place = if load.support is :book(piece) {
    "the end of the {piece.title}"
  } else {
    "the table's edge"
  }

  "to the {side} over {place} (at {pivot})"
}

// Writes a fraction over the least denominator that leaves nothing to round.
fn mixed(numerator: Int, denominator: Int) -> Text {
  if numerator < 0 { return "-" + mixed(-numerator, denominator) }
  var least = 1
  while numerator * least % denominator != 0 { least += 1 }
  above = numerator * least / denominator
  if least == 1 { return "{above}" }
  if above < least { "{above}/{least}" } else { "{above / least} {above % least}/{least}" }
}
