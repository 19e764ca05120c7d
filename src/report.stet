// Puts refusals and choices into words.
import ./choices { Opening }
import ./margins
import ./pieces { Piece }
import ./room { Position, left_wall, right_wall }
import ./stack { Refusal }

pub fn refusal(piece: Piece, reason: Refusal) -> Text {
  name = "The {piece.title}"
  match reason {
    :not_offered => "{name} is out on loan for this puzzle."
    :already_placed => "{name} is already in the stack. Try where, shift or back to move it."
    :hits_wall => "{name} would hit a wall. The room runs from {left_wall} to {right_wall}."
    :hits_fixture(fixture) => "{name} would hit {fixture.title}."
    :hits_piece(other) => "{name} would hit the {other.title}."
    :unsupported => "{name} would have no book or table under it."
    :support_absent(lower) => "The {lower.title} isn't in the stack."
    :misses(lower) => "{name} would miss the {lower.title}."
    :bridges(first, second) => "{name} would rest on both the {first.title} and the {second.title}."
    :props_up(upper) => "{name} would be a second support for the {upper.title}."
    :on_teacup => "Nothing goes on top of the tea."
    :teacup_on_table => "Anyone can put a teacup on a table. This one goes on a book."
    :tips(outcome) => margins.tip(margins.highest_tipping(outcome))
  }
}

pub fn placing_choices(piece: Piece, openings: [Opening]) -> Text {
  if openings.is_empty() { return "The {piece.title} can't go anywhere." }

  var answer = "The {piece.title} can go:"
  for opening in openings {
    support = opening.book?.name else "table"
    answer.add("\non {support}: {ranges(opening.middles)}")
  }

  answer
}

pub fn shifting_choices(piece: Piece, with_load: [Position], alone: [Position]) -> Text {
  "The {piece.title} can shift:\nwith its load: {ranges(with_load)}\nalone: {ranges(alone)}"
}

// Writes rising positions with each run of neighbors shortened, as in "-12, 0 to 3".
fn ranges(middles: [Position]) -> Text {
  var runs = List<Text>(), start = 0
  for at, middle in middles {
    if middles.get(at + 1) is some(next) and next == middle + 1 { continue }
    runs.push(if at == start { "{middle}" } else { "{middles[start]} to {middle}" })
    start = at + 1
  }

  runs.join(", ")
}
