// One sitting at the table: its state, and what each command does to it. It uses no ports, and
// leaves the wording of its answers to src/report.stet.
import ./choices
import ./commands { Command, Count }
import ./hints
import ./legality { can_be_built, is_legal }
import ./manual
import ./moves { Move, asks_for }
import ./pieces { Piece }
import ./placement { Placement }
import ./puzzles { Puzzle }
import ./removals { left_without }
import ./report
import ./shifts { Shift }
import ./stack { Stack }

pub type Game {
  number: puzzles.Number,
  stack: Stack,
  past: List<Stack>,  // The stack before each change that undo can reverse, with the latest last.
  solved: Set<puzzles.Number>,
}
  // The stack is always built from this puzzle's books, among this puzzle's obstacles.
  claim @stack.books == puzzles.numbered(@number).books
  claim @stack.obstacles == puzzles.numbered(@number).obstacles
  claim every before in @past {
    before.books == @stack.books and before.obstacles == @stack.obstacles
  }

  // Undoing everything leads back to an empty table.
  claim (@past.first() else @stack).placed.size == 0

  // Every win has been recorded.
  claim if @is_won() { @solved.has(@number) }
  claim every before in @past {
    every cup in before.placed {
      if @is_won_by(cup) { @solved.has(@number) }
    }
  }

pub fn Game.new(number: puzzles.Number) -> Game {
  claim result.is_at_start_of(number) and result.solved.size == 0

  Game { number, stack: puzzles.numbered(number).empty_stack(), past: [], solved: Set() }
}

pub fn Game.welcome(self) -> Text { report.welcome(@briefing()) }

pub fn Game.respond(edit self, command: Command) -> Text {
  // A legal move is made, and any other leaves the game as it was.
  claim if command is :place(move) {
    every next: Placement {
      if (old self).allows(move, next) { @stack.placed == old @stack.placed + [next] }
    }
  }

  claim if command is :place(move) {
    identical(self, old self)
      or (@number == old @number
        and @stack.placed.last() is some(next)
        and (old self).allows(move, next))
  }

  // A shift is made if its stack could be built, and any other leaves the game as it was.
  claim if command is :shift(shift) {
    every after: List<Placement> {
      if shift.leads_to(old @stack, after) { @stack.placed == after }
    }
  }

  claim if command is :shift(shift) {
    identical(self, old self) or shift.leads_to(old @stack, @stack.placed)
  }

  // Going back takes the last pieces of the building order, if there are that many, and no others.
  claim if command is :back(count) {
    if count <= old @stack.placed.size {
      @stack.placed == (old @stack.placed)[..old @stack.placed.size - count]
    } else {
      identical(self, old self)
    }
  }

  // Naming a piece takes just it and its load, if the rest could be built as they are.
  claim if command is :back_piece(piece) {
    rest = left_without(old @stack.placed, piece)
    if can_be_built(@stack.books, @stack.obstacles, rest) {
      @stack.placed == rest
    } else {
      identical(self, old self)
    }
  }

  // Each change is remembered, and nothing else is. Undo restores the stack from before the latest.
  claim if command is :place(_) | :shift(_) | :back(_) | :back_piece(_) {
    if @stack == old @stack { identical(self, old self) } else { @is_one_change_after(old self) }
  }

  claim if command is :undo {
    if old @past.size > 0 {
      (old self).is_one_change_after(self)
    } else {
      identical(self, old self)
    }
  }

  // Opening a puzzle clears the table, and leaves nothing to undo.
  claim if command is :restart { @is_at_start_of(old @number) }
  claim if command is :open(number) { @is_at_start_of(number) }
  claim if command is :next {
    if old @number < puzzles.count {
      @is_at_start_of(old @number + 1)
    } else {
      identical(self, old self)
    }
  }

  claim if command is :ask_where(_) | :hint | :look | :list_puzzles | :help | :quit {
    identical(self, old self)
  }

  // A puzzle comes to count as solved just when its own stack has the teacup at its target, and it
  // stays solved.
  claim every number: puzzles.Number {
    @solved.has(number) == ((old @solved).has(number) or (number == @number and @is_won()))
  }

  // Each answer that shows a winning stack says so, with the distance that was reached.
  claim if command is :look | :undo or @stack != old @stack { @announces_any_win(result) }

  match command {
    :place(move) => @place(move)

    // The stack checks this for a placement, along with its other rules.
    :shift(Shift { piece, .. }) | :ask_where(piece) | :back_piece(piece)
      if not @stack.offers(piece) => report.on_loan(piece)

    :shift(shift) => @shift(shift)
    :ask_where(piece) => @choices(piece)
    :back(count) => @back(count)
    :back_piece(piece) => @back_piece(piece)
    :undo => @undo()
    :restart => @open(@number)
    :hint => report.advice(hints.hint(@puzzle(), @stack))
    :look => @briefing()
    :list_puzzles => report.puzzle_list(@solved)
    :open(number) => @open(number)
    :next => @open_next()
    :help => manual.help
    :quit => report.farewell(@solved)
  }
}

// Whether `next` is what the move asks for, and is legal in this puzzle as the stack stands.
pub spec fn Game.allows(self, move: Move, next: Placement) -> Bool {
  puzzle = puzzles.numbered(@number)
  asks_for(move, @stack.placed, next)
    and is_legal(puzzle.books, puzzle.obstacles, @stack.placed, next)
}

pub spec fn Game.is_at_start_of(self, number: Int) -> Bool {
  @number == number and @stack.placed.size == 0 and @past.size == 0
}

pub spec fn Game.is_one_change_after(self, earlier: Game) -> Bool {
  @number == earlier.number and @past == earlier.past + [earlier.stack]
}

pub spec fn Game.is_won(self) -> Bool {
  any cup in @stack.placed { @is_won_by(cup) }
}

pub spec fn Game.is_won_by(self, cup: Placement) -> Bool {
  cup.piece is :teacup and cup.middle >= puzzles.numbered(@number).target
}

pub spec fn Game.announces_any_win(self, answer: [u8]) -> Bool {
  every cup in @stack.placed {
    if @is_won_by(cup) {
      answer.contains("Solved! The tea stands {cup.middle} inches past")
    }
  }
}

fn Game.puzzle(self) -> Puzzle { puzzles.numbered(@number) }

fn Game.place(edit self, move: Move) -> Text {
  var changed = copy @stack
  changed.place(move.placement(@stack)) catch reason {
    return report.refusal(@puzzle(), move.piece, reason)
  }

  @change_to(changed)
  @status()
}

// Every change that undo can reverse is made here.
fn Game.change_to(edit self, take changed: Stack) {
  proved require changed.books == @stack.books and changed.obstacles == @stack.obstacles

  if @puzzle().is_solved_by(changed) { @solved.add(@number) }
  @past.push(replace(edit @stack, changed))
}

fn Game.shift(edit self, shift: Shift) -> Text {
  piece = shift.piece
  own = @stack.find(piece) else return report.not_in_stack(piece)
  if own.middle == shift.middle { return report.there_already(piece) }

  changed = shift.applied_to(@stack) catch setback { return report.setback(@puzzle(), setback) }
  @change_to(changed)
  report.shifted(shift, @status())
}

fn Game.choices(self, piece: Piece) -> Text {
  if @stack.find(piece) is none {
    return report.placing_choices(piece, choices.openings(@stack, piece))
  }

  with_load = choices.shifting_middles(@stack, piece, is_alone: false)
  alone = choices.shifting_middles(@stack, piece, is_alone: true)
  report.shifting_choices(piece, with_load, alone)
}

fn Game.back(edit self, count: Count) -> Text {
  last = @stack.placed.last() else return report.nothing_to_take_back
  if count > @stack.placed.size { return report.too_many_to_take_back(@stack.placed.size) }

  var changed = copy @stack
  changed.take_back(count)
  @change_to(changed)
  report.taken_back(last.piece, count, @status())
}

fn Game.back_piece(edit self, piece: Piece) -> Text {
  if @stack.find(piece) is none { return report.not_in_stack(piece) }

  changed = removals.without(@stack, piece) catch setback {
    return report.setback(@puzzle(), setback)
  }

  count = @stack.placed.size - changed.placed.size
  @change_to(changed)
  report.taken_back(piece, count, @status())
}

fn Game.undo(edit self) -> Text {
  before = @past.pop() else return report.nothing_to_take_back

  // Only a placement leaves a piece beyond those that were there before.
  added = @stack.placed.get(before.placed.size)
  @stack = before
  match added {
    some(own) => report.taken_back(own.piece, 1, @status())
    none => report.put_back(@status())
  }
}

fn Game.open(edit self, number: puzzles.Number) -> Text {
  @number = number
  @stack = puzzles.numbered(number).empty_stack()
  @past.clear()
  @briefing()
}

fn Game.open_next(edit self) -> Text {
  number = puzzles.Number.of(@number + 1) else return report.no_next_puzzle
  @open(number)
}

fn Game.briefing(self) -> Text { report.briefing(@number, @status()) }

fn Game.status(self) -> Text {
  claim @announces_any_win(result)

  report.status(@number, @stack, @solved)
}
