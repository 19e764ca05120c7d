// Moves a piece that's in the stack, by building the whole stack again with that piece elsewhere.
import ./balance { bears, carries }
import ./legality { can_be_built, is_legal }
import ./moves { Move }
import ./pieces { Piece }
import ./placement { Placement }
import ./room { Position }
import ./stack { Refusal, Setback, Stack }

// Unless it's alone, all that the piece carries moves by the same distance.
pub data Shift { piece: Piece, middle: Position, is_alone: Bool = false }

// Whether `after` is what the shift asks for, and could be built in this stack's room.
pub spec fn Shift.leads_to(self, stack: Stack, after: [Placement]) -> Bool {
  after.size == stack.placed.size
    and @is_followed_by(stack.placed, after)
    and can_be_built(stack.books, stack.obstacles, after)
}

// Whether each piece that's built so far is where the shift sends it.
pub spec fn Shift.is_followed_by(self, before: [Placement], built: [Placement]) -> Bool {
  every at, next in built {
    next.middle == @middle_for(before, at) and keeps_its_place(before, built[..at], next)
  }
}

pub spec fn Shift.middle_for(self, before: [Placement], at: Int) -> Int {
  own = before.get(at) else return 0
  base = before.find_where(each => each.piece == @piece) else return own.middle
  is_moved = at == base or (not @is_alone and bears(before, base, at))
  if is_moved { own.middle + @middle - before[base].middle } else { own.middle }
}

// Whether `next` is the piece that came at this stage before, and has the support that it had.
pub spec fn keeps_its_place(before: [Placement], built: [Placement], next: Placement) -> Bool {
  was = before.get(built.size) else return false
  next.piece == was.piece and next.row == was.row and every at, lower in built {
    if was.rests_on(before[at]) { next.rests_on(lower) }
  }
}

pub fn Shift.applied_to(self, stack: Stack) -> Stack {
  claim if succeeds {
    result.books == stack.books and result.obstacles == stack.obstacles
  }

  claim if succeeds { @leads_to(stack, result.placed) }
  claim every after: List<Placement> {
    if @leads_to(stack, after) { succeeds and result.placed == after }
  }

  placed = stack.placed
  base = placed.find_where(each => each.piece == @piece) else panic("only a placed piece shifts")
  distance = @middle - placed[base].middle
  var rebuilt = Stack.new(stack.books, stack.obstacles)
  for at, own in placed {
    invariant rebuilt.placed.size == at and @is_followed_by(placed, rebuilt.placed)
    invariant every after: List<Placement> {
      if @leads_to(stack, after) { rebuilt.placed == after[..at] }
    }

    is_moved = if @is_alone { at == base } else { carries(placed, base, at) }
    middle = if is_moved { own.middle + distance } else { own.middle }
    place_again(edit rebuilt, stack, middle) catch reason {
      fail Setback { piece: own.piece, reason }
    }
  }

  rebuilt
}

// Places the next piece of the original's building order, on the support that it has there.
fn place_again(edit rebuilt: Stack, original: Stack, middle: Int) {
  proved require rebuilt.placed.size < original.placed.size
  proved require every at, each in rebuilt.placed {
    each.piece == original.placed[at].piece and each.row == original.placed[at].row
  }

  claim rebuilt.books == old rebuilt.books and rebuilt.obstacles == old rebuilt.obstacles
  claim if succeeds {
    rebuilt.placed.last() is some(next)
      and rebuilt.placed == old rebuilt.placed + [next]
      and next.middle == middle
      and keeps_its_place(original.placed, old rebuilt.placed, next)
  }

  claim every next: Placement {
    if next.middle == middle
        and keeps_its_place(original.placed, old rebuilt.placed, next)
        and is_legal(rebuilt.books, rebuilt.obstacles, old rebuilt.placed, next) {
      succeeds and rebuilt.placed == old rebuilt.placed + [next]
    }
  }

  own = original.placed[rebuilt.placed.size]
  position = Position.of(middle) else fail Refusal.hits_wall
  (onto, _) = own.support_in(original.placed[..rebuilt.placed.size])
  rebuilt.place(Move { piece: own.piece, middle: position, onto }.placement(rebuilt))
}
