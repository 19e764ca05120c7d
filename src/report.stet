// Words the game's answers, and lays them out. A `shown` parameter is the `status` of the stack
// as the command leaves it.
import unicode
import unicode/wrapping
import ./balance { Balance }
import ./choices { Opening }
import ./hints { Hint }
import ./manual
import ./margins
import ./moves { Move }
import ./picture { Pivot }
import ./pieces { Piece }
import ./placement { Placement }
import ./puzzles { Puzzle }
import ./room { Position, left_wall, right_wall }
import ./shifts { Shift }
import ./stack { Refusal, Setback, Stack }

const line_width = 78.0

pub const nothing_to_take_back = "There's nothing to take back."
pub const no_next_puzzle = "This is the last one. Type puzzles to see them all."

pub fn welcome(opening: Text) -> Text { paragraphs([manual.introduction, opening]) }

pub fn briefing(number: puzzles.Number, shown: Text) -> Text {
  puzzle = puzzles.numbered(number)
  heading = """
    Puzzle {number} of {puzzles.count}: {puzzle.title}
    {puzzle.story}
    Get the teacup's middle {puzzle.target} inches past the edge.
    """
  paragraphs([heading, shown])
}

pub fn puzzle_list(solved: Set<puzzles.Number>) -> Text {
  var rows = List<List<Text>>()
  for number in 1..=puzzles.count {
    puzzle = puzzles.numbered(number)
    var cells: List<Text> = [
      "{number}",
      puzzle.title,
      puzzle.books.size.with_noun("book"),
      "{puzzle.target} in",
    ]
    if solved.has(number) { cells.push("solved") }
    rows.push(cells)
  }

  unicode.format_table(rows, [:right, :left, :left, :right]).trim_end()
}

pub fn farewell(solved: Set<puzzles.Number>) -> Text {
  "Back to work, with {solved.size} of {puzzles.count} puzzles solved."
}

// The picture, the table of margins, the closest call, and a verdict if the teacup is placed.
pub fn status(number: puzzles.Number, stack: Stack, solved: Set<puzzles.Number>) -> Text {
  puzzle = puzzles.numbered(number)
  balances = stack.balances()
  var parts: List<Text> = [view(puzzle, balances)]
  if margins.weakest(balances) is some(weakest) {
    parts.push(wrapped(margins.closest_call(weakest)))
  }

  if stack.find(:teacup) is some(cup) {
    parts.push(
      if puzzle.is_solved_by(stack) {
        congratulations(number, stack, cup, solved)
      } else {
        shortfall(puzzle, cup)
      }
    )
  }

  paragraphs(parts)
}

fn view(puzzle: Puzzle, balances: [Balance], pivot: Pivot? = none) -> Text {
  paragraphs([
    picture.draw(puzzle, balances.map(each => each.own), pivot),
    margins.tabulated(puzzle.books, balances),
  ])
}

// This is the one place that says "Solved!". Its lines are broken by hand, since a proof can't tell
// what `wrapped` would make of them.
fn congratulations(
  number: puzzles.Number,
  stack: Stack,
  cup: Placement,
  solved: Set<puzzles.Number>,
) -> Text {
  proved require stack.placed.has(cup) and cup.piece is :teacup
  proved require cup.middle >= puzzles.numbered(number).target

  onward = if solved.size == puzzles.count {
    "That's every puzzle.\nThe tea, of course, has gone cold."
  } else if number == puzzles.count {
    "Type puzzles to see\nwhat's left."
  } else {
    "Type next for another."
  }

  "Solved! The tea stands {cup.middle} inches past the table's edge. {onward}"
}

fn shortfall(puzzle: Puzzle, cup: Placement) -> Text {
  distance = (puzzle.target - cup.middle).with_noun("inch", "inches")
  "The tea is safe, but {distance} short of the goal. Try where, shift or back."
}

pub fn shifted(shift: Shift, shown: Text) -> Text {
  paragraphs(["You shift the {shift.piece.title} to {shift.middle}.", shown])
}

// `count` includes the piece itself.
pub fn taken_back(piece: Piece, count: Int, shown: Text) -> Text {
  what = if count == 1 { "the {piece.title}" } else { "{count} pieces" }
  paragraphs(["You take back {what}.", shown])
}

pub fn put_back(shown: Text) -> Text { paragraphs(["You put things back as they were.", shown]) }

// The answer to a placement that's refused.
pub fn refusal(puzzle: Puzzle, piece: Piece, reason: Refusal) -> Text {
  why = explanation(puzzle, piece, reason)
  if reason is not :tips(_) { return why }
  paragraphs([why, "You snatch the {piece.title} back, and the stack is as it was."])
}

// The answer to a shift or a back by name whose stack couldn't be built.
pub fn setback(puzzle: Puzzle, first: Setback) -> Text {
  paragraphs([
    "Built that way, the stack fails when the {first.piece.title} goes on.",
    explanation(puzzle, first.piece, first.reason),
    "The stack is as it was.",
  ])
}

// Why a piece can't be placed. That takes one line, unless it would tip.
fn explanation(puzzle: Puzzle, piece: Piece, reason: Refusal) -> Text {
  name = "The {piece.title}"
  match reason {
    :not_offered => on_loan(piece)
    :already_placed => "{name} is already in the stack. Try where, shift or back to move it."
    :hits_wall => "{name} would hit a wall. The room runs from {left_wall} to {right_wall}."
    :hits_fixture(fixture) => "{name} would hit {fixture.title}."
    :hits_piece(other) => "{name} would hit the {other.title}."
    :unsupported => "{name} would have no book or table under it."
    :support_absent(lower) => not_in_stack(lower)
    :misses(lower) => "{name} would miss the {lower.title}."
    :bridges(first, second) => "{name} would rest on both the {first.title} and the {second.title}."
    :props_up(upper) => "{name} would be a second support for the {upper.title}."
    :on_teacup => "Nothing goes on top of the tea."
    :teacup_on_table => "Anyone can put a teacup on a table. This one goes on a book."
    :tips(outcome) => tipping_view(puzzle, outcome)
  }
}

fn tipping_view(puzzle: Puzzle, outcome: [Balance]) -> Text {
  tipping = margins.highest_tipping(outcome)
  paragraphs([
    view(puzzle, outcome, Pivot { position: tipping.pivot, row: tipping.own.row }),
    wrapped("{margins.tip(tipping)} The ^ marks the tipping point."),
  ])
}

pub fn on_loan(piece: Piece) -> Text { "The {piece.title} is out on loan for this puzzle." }

pub fn not_in_stack(piece: Piece) -> Text { "The {piece.title} isn't in the stack." }

pub fn there_already(piece: Piece) -> Text { "The {piece.title} is there already." }

pub fn too_many_to_take_back(most: Size) -> Text {
  "You can take back no more than {most.with_noun("piece")}."
}

pub fn placing_choices(piece: Piece, openings: [Opening]) -> Text {
  if openings.is_empty() { return "The {piece.title} can't go anywhere." }

  var answer = "The {piece.title} can go:"
  for each in openings {
    answer.add("\non {each.support.name()}: {ranges(each.middles)}")
  }

  answer
}

pub fn shifting_choices(piece: Piece, with_load: [Position], alone: [Position]) -> Text {
  "The {piece.title} can shift:\nwith its load: {ranges(with_load)}\nalone: {ranges(alone)}"
}

// Writes rising positions with each run of neighbors shortened, as in "-12, 0 to 3".
fn ranges(middles: [Position]) -> Text {
  var runs = List<Text>(), start = 0
  for at, middle in middles {
    if middles.get(at + 1) is some(next) and next == middle + 1 { continue }
    runs.push(if at == start { "{middle}" } else { "{middles[start]} to {middle}" })
    start = at + 1
  }

  runs.join(", ")
}

// The lines are broken by hand, so that a command can be copied from one of them.
pub fn advice(hint: Hint) -> Text {
  match hint {
    :solved => "The tea is already there."
    :place(move) => "Try \"{typed_move(move)}\"."
    :shift(shift) => "Try \"{typed_shift(shift)}\"."
    :go_back(count, move) =>
      "You recall a different way. Type \"back {count}\", and then try\n\"{typed_move(move)}\"."
  }
}

fn typed_move(move: Move) -> Text {
  onto = move.onto.map(support => " on {support.name()}") else ""
  "{move.piece.name} {move.middle}{onto}"
}

fn typed_shift(shift: Shift) -> Text {
  alone = if shift.is_alone { " alone" } else { "" }
  "shift {shift.piece.name} {shift.middle}{alone}"
}

fn paragraphs(parts: [Text]) -> Text { parts.join("\n\n") }

fn wrapped(text: Str) -> Text {
  wrapping.at_spaces(text, line_width, word => F64(word.size)).join("\n")
}
