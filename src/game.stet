// One sitting at the table. It takes a command and returns what to print, and uses no ports.
import unicode
import unicode/wrapping
import ./balance { Balance }
import ./choices
import ./commands { Command, Count }
import ./hints
import ./legality { can_be_built, is_legal }
import ./margins
import ./moves { Move, asks_for }
import ./picture { Pivot }
import ./pieces { Piece }
import ./placement { Placement }
import ./puzzles { Puzzle }
import ./removals { left_without }
import ./report
import ./shifts { Shift }
import ./stack { Refusal, Setback, Stack }

const line_width = 78.0
const nothing_to_take_back = "There's nothing to take back."

const introduction = """
  PAST THE TABLE'S EDGE

  You're a bored librarian, and you'd like your tea a long way from the table.
  Stack books out past the edge, one at a time, and set the teacup on one.
  Name a piece and say where its middle goes. The edge is at 0, so "journal -3"
  is 3 inches back from it, and "teacup 2" is 2 past it. Type help for more.
  """

const help = """
  atlas -2          lower the Atlas onto the stack, with its middle at -2
  a -2              the same, by its first letter
  a -2 on f         slide it in on the Folio, under whatever is higher up
  a -2 on table     slide it in on the table
  t 9               set the teacup down with its middle at 9
  shift f 1         move the Folio's middle to 1, with all that it carries
  shift f 1 alone   move only the Folio
  where t           list where the teacup can go, or shift to if it's placed
  back, back 2      take back the last piece that went on, or the last two
  back missal       take back the Missal, with all that it carries
  undo, u           reverse the latest placement, shift or back
  restart           clear the table
  hint              suggest a placement
  look              draw the stack again
  puzzles           list the puzzles
  puzzle 4, next    go to another puzzle
  quit, q           go back to work

  Each piece rests on one book or the table, and a book may carry several. It
  stands if the center of weight of it and its load is over its support, and
  exactly on the end will do. The stack has to stand after every placement.
  A shift is made if the stack could have been built that way, in that order.
  You can take back a piece if the rest could have been built without it.
  You may touch lamps, shelves and walls, but they hold nothing up or down.

  Books are drawn by weight: [--light--] [==middling==] [##heavy##]. Under the
  picture, "total" is the ounces of a piece and its load, "center" is their
  center of weight, and "margin" is the inches from there to the tipping point.
  """

pub type Game {
  number: puzzles.Number,
  stack: Stack,
  past: List<Stack>,  // The stack before each change that undo can reverse, with the latest last.
  solved: Set<puzzles.Number>,
}
  // The stack is always built from this puzzle's books, among this puzzle's obstacles.
  claim @stack.books == puzzles.numbered(@number).books
  claim @stack.obstacles == puzzles.numbered(@number).obstacles
  claim every before in @past {
    before.books == @stack.books and before.obstacles == @stack.obstacles
  }

  // Undoing everything leads back to an empty table.
  claim (@past.first() else @stack).placed.size == 0

  // Every win has been recorded.
  claim if @is_won() { @solved.has(@number) }
  claim every before in @past {
    every cup in before.placed {
      if @is_won_by(cup) { @solved.has(@number) }
    }
  }

pub fn Game.new(number: puzzles.Number) -> Game {
  claim result.is_at_start_of(number) and result.solved.size == 0

  Game { number, stack: puzzles.numbered(number).empty_stack(), past: [], solved: Set() }
}

pub fn Game.welcome(self) -> Text { paragraphs([introduction, @briefing()]) }

pub fn Game.respond(edit self, command: Command) -> Text {
  // A legal move is made, and any other leaves the game as it was.
  claim if command is :place(move) {
    every next: Placement {
      if (old self).allows(move, next) { @stack.placed == old @stack.placed + [next] }
    }
  }

  claim if command is :place(move) {
    identical(self, old self)
      or (@number == old @number
        and @stack.placed.last() is some(next)
        and (old self).allows(move, next))
  }

  // A shift is made if its stack could be built, and any other leaves the game as it was.
  claim if command is :shift(shift) {
    every after: List<Placement> {
      if shift.leads_to(old @stack, after) { @stack.placed == after }
    }
  }

  claim if command is :shift(shift) {
    identical(self, old self) or shift.leads_to(old @stack, @stack.placed)
  }

  // Going back takes the last pieces of the building order, if there are that many, and no others.
  claim if command is :back(count) {
    if count <= old @stack.placed.size {
      @stack.placed == (old @stack.placed)[..old @stack.placed.size - count]
    } else {
      identical(self, old self)
    }
  }

  // Naming a piece takes just it and its load, if the rest could be built as they are.
  claim if command is :back_piece(piece) {
    rest = left_without(old @stack.placed, piece)
    if can_be_built(@stack.books, @stack.obstacles, rest) {
      @stack.placed == rest
    } else {
      identical(self, old self)
    }
  }

  // Each change is remembered, and nothing else is. Undo restores the stack from before the latest.
  claim if command is :place(_) | :shift(_) | :back(_) | :back_piece(_) {
    if @stack == old @stack { identical(self, old self) } else { @is_one_change_after(old self) }
  }

  claim if command is :undo {
    if old @past.size > 0 {
      (old self).is_one_change_after(self)
    } else {
      identical(self, old self)
    }
  }

  // Opening a puzzle clears the table, and leaves nothing to undo.
  claim if command is :restart { @is_at_start_of(old @number) }
  claim if command is :open(number) { @is_at_start_of(number) }
  claim if command is :next {
    if old @number < puzzles.count {
      @is_at_start_of(old @number + 1)
    } else {
      identical(self, old self)
    }
  }

  claim if command is :ask_where(_) | :hint | :look | :list_puzzles | :help | :quit {
    identical(self, old self)
  }

  // A puzzle comes to count as solved just when its own stack has the teacup at its target, and it
  // stays solved.
  claim every number: puzzles.Number {
    @solved.has(number) == ((old @solved).has(number) or (number == @number and @is_won()))
  }

  // Each answer that shows a winning stack says so, with the distance that was reached.
  claim if command is :look | :undo or @stack != old @stack { @announces_any_win(result) }

  match command {
    :place(move) => @place(move)
    :shift(shift) => @shift(shift)
    :ask_where(piece) => @choices(piece)
    :back(count) => @back(count)
    :back_piece(piece) => @back_piece(piece)
    :undo => @undo()
    :restart => @open(@number)
    :hint => @hint()
    :look => @briefing()
    :list_puzzles => @puzzle_list()
    :open(number) => @open(number)
    :next => @open_next()
    :help => help
    :quit => "Back to work, with {@solved.size} of {puzzles.count} puzzles solved."
  }
}

// Whether `next` is what the move asks for, and is legal in this puzzle as the stack stands.
pub spec fn Game.allows(self, move: Move, next: Placement) -> Bool {
  puzzle = puzzles.numbered(@number)
  asks_for(move, @stack.placed, next)
    and is_legal(puzzle.books, puzzle.obstacles, @stack.placed, next)
}

pub spec fn Game.is_at_start_of(self, number: Int) -> Bool {
  @number == number and @stack.placed.size == 0 and @past.size == 0
}

pub spec fn Game.is_one_change_after(self, earlier: Game) -> Bool {
  @number == earlier.number and @past == earlier.past + [earlier.stack]
}

pub spec fn Game.is_won(self) -> Bool {
  any cup in @stack.placed { @is_won_by(cup) }
}

pub spec fn Game.is_won_by(self, cup: Placement) -> Bool {
  cup.piece is :teacup and cup.middle >= puzzles.numbered(@number).target
}

pub spec fn Game.announces_any_win(self, answer: [u8]) -> Bool {
  every cup in @stack.placed {
    if @is_won_by(cup) {
      answer.contains("Solved! The tea stands {cup.middle} inches past")
    }
  }
}

fn Game.puzzle(self) -> Puzzle { puzzles.numbered(@number) }

fn Game.place(edit self, move: Move) -> Text {
  var changed = copy @stack
  changed.place(move.placement(@stack)) catch reason { return @refusal(move.piece, reason) }
  @change_to(changed)
  @status()
}

// Every change that undo can reverse is made here.
fn Game.change_to(edit self, take changed: Stack) {
  proved require changed.books == @stack.books and changed.obstacles == @stack.obstacles

  if @puzzle().is_solved_by(changed) { @solved.add(@number) }
  @past.push(replace(edit @stack, changed))
}

fn Game.refusal(self, piece: Piece, reason: Refusal) -> Text {
  explanation = @explanation(piece, reason)
  if reason is not :tips(_) { return explanation }
  paragraphs([explanation, "You snatch the {piece.title} back, and the stack is as it was."])
}

fn Game.explanation(self, piece: Piece, reason: Refusal) -> Text {
  explanation = report.refusal(piece, reason)
  :tips(outcome) = reason else return wrapped(explanation)
  tipping = margins.highest_tipping(outcome)
  paragraphs([
    @view(outcome, Pivot { position: tipping.pivot, row: tipping.own.row }),
    wrapped("{explanation} The ^ marks the tipping point."),
  ])
}

fn Game.rebuilding_refusal(self, setback: Setback) -> Text {
  paragraphs([
    "Built that way, the stack fails when the {setback.piece.title} goes on.",
    @explanation(setback.piece, setback.reason),
    "The stack is as it was.",
  ])
}

fn Game.shift(edit self, shift: Shift) -> Text {
  piece = shift.piece
  if not @stack.offers(piece) { return report.refusal(piece, :not_offered) }
  own = @stack.find(piece) else return not_in_stack(piece)
  if own.middle == shift.middle { return "The {piece.title} is there already." }

  changed = shift.applied_to(@stack) catch setback { return @rebuilding_refusal(setback) }
  @change_to(changed)
  paragraphs(["You shift the {piece.title} to {shift.middle}.", @status()])
}

fn Game.choices(self, piece: Piece) -> Text {
  if not @stack.offers(piece) { return report.refusal(piece, :not_offered) }
  if @stack.find(piece) is none {
    return report.placing_choices(piece, choices.openings(@stack, piece))
  }

  with_load = choices.shifting_middles(@stack, piece, is_alone: false)
  alone = choices.shifting_middles(@stack, piece, is_alone: true)
  report.shifting_choices(piece, with_load, alone)
}

fn Game.back(edit self, count: Count) -> Text {
  last = @stack.placed.last() else return nothing_to_take_back
  if count > @stack.placed.size {
    return "You can take back no more than {@stack.placed.size.with_noun("piece")}."
  }

  var changed = copy @stack
  changed.take_back(count)
  @change_to(changed)
  paragraphs([taken_back(last.piece, count), @status()])
}

fn Game.back_piece(edit self, piece: Piece) -> Text {
  if not @stack.offers(piece) { return report.refusal(piece, :not_offered) }
  if @stack.find(piece) is none { return not_in_stack(piece) }

  changed = removals.without(@stack, piece) catch setback { return @rebuilding_refusal(setback) }
  count = @stack.placed.size - changed.placed.size
  @change_to(changed)
  paragraphs([taken_back(piece, count), @status()])
}

fn Game.undo(edit self) -> Text {
  before = @past.pop() else return nothing_to_take_back

  // Only a placement leaves a piece beyond those that were there before.
  remark = match @stack.placed.get(before.placed.size) {
    some(added) => "You take back the {added.piece.title}."
    none => "You put things back as they were."
  }

  @stack = before
  paragraphs([remark, @status()])
}

fn Game.hint(self) -> Text {
  found = hints.hint(@puzzle(), @stack) else return "The tea is already there."
  if found.taken_back > 0 and hints.helpful_shift(@puzzle(), @stack) is some(shift) {
    return hints.shift_advice(shift)
  }

  found.advice()
}

fn Game.open(edit self, number: puzzles.Number) -> Text {
  @number = number
  @stack = puzzles.numbered(number).empty_stack()
  @past.clear()
  @briefing()
}

fn Game.open_next(edit self) -> Text {
  number =
    puzzles.Number.of(@number + 1) else return "This is the last one. Type puzzles to see them all."
  @open(number)
}

fn Game.briefing(self) -> Text {
  puzzle = @puzzle()
  heading = """
    Puzzle {@number} of {puzzles.count}: {puzzle.title}
    {puzzle.story}
    Get the teacup's middle {puzzle.target} inches past the edge.
    """
  paragraphs([heading, @status()])
}

fn Game.status(self) -> Text {
  claim @announces_any_win(result)

  balances = @stack.balances()
  var parts: List<Text> = [@view(balances)]
  if margins.weakest(balances) is some(weakest) {
    parts.push(wrapped(margins.closest_call(weakest)))
  }

  if @stack.find(:teacup) is some(cup) { parts.push(@verdict(cup)) }
  paragraphs(parts)
}

fn Game.view(self, balances: [Balance], pivot: Pivot? = none) -> Text {
  paragraphs([
    picture.draw(@puzzle(), balances.map(each => each.own), pivot),
    margins.tabulated(@stack.books, balances),
  ])
}

fn Game.verdict(self, cup: Placement) -> Text {
  proved require @stack.placed.has(cup) and cup.piece is :teacup

  if cup.middle >= @puzzle().target { return @congratulations(cup) }
  shortfall = (@puzzle().target - cup.middle).with_noun("inch", "inches")
  "The tea is safe, but {shortfall} short of the goal. Try where, shift or back."
}

// This is the one place that says "Solved!". Its lines are broken by hand, since a proof can't tell
// what `wrapped` would make of them.
fn Game.congratulations(self, cup: Placement) -> Text {
  proved require @stack.placed.has(cup) and @is_won_by(cup)

  onward = if @solved.size == puzzles.count {
    "That's every puzzle.\nThe tea, of course, has gone cold."
  } else if @number == puzzles.count {
    "Type puzzles to see\nwhat's left."
  } else {
    "Type next for another."
  }

  "Solved! The tea stands {cup.middle} inches past the table's edge. {onward}"
}

fn Game.puzzle_list(self) -> Text {
  var rows = List<List<Text>>()
  for number in 1..=puzzles.count {
    puzzle = puzzles.numbered(number)
    var cells: List<Text> = [
      "{number}",
      puzzle.title,
      puzzle.books.size.with_noun("book"),
      "{puzzle.target} in",
    ]
    if @solved.has(number) { cells.push("solved") }
    rows.push(cells)
  }

  unicode.format_table(rows, [:right, :left, :left, :right]).trim_end()
}

fn not_in_stack(piece: Piece) -> Text { "The {piece.title} isn't in the stack." }

// `count` includes the piece itself.
fn taken_back(piece: Piece, count: Int) -> Text {
  if count == 1 { "You take back the {piece.title}." } else { "You take back {count} pieces." }
}

fn paragraphs(parts: [Text]) -> Text { parts.join("\n\n") }

fn wrapped(text: Str) -> Text {
  wrapping.at_spaces(text, line_width, word => F64(word.size)).join("\n")
}
