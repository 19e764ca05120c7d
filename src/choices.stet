// Finds every position that would be accepted for a piece, by trying each one.
import ./legality { is_legal }
import ./moves { Move, asks_for }
import ./pieces { Piece }
import ./placement { Placement, Support }
import ./room { Position, left_wall, right_wall }
import ./shifts { Shift }
import ./stack { Stack }

// The middles at which a piece could go on one support.
pub data Opening { support: Support, middles: List<Position> }

pub spec fn accepts_move(stack: Stack, move: Move) -> Bool {
  any next: Placement {
    asks_for(move, stack.placed, next)
      and is_legal(stack.books, stack.obstacles, stack.placed, next)
  }
}

pub spec fn accepts_shift(stack: Stack, shift: Shift) -> Bool {
  any after: List<Placement> { shift.leads_to(stack, after) }
}

// The table comes first, and then the books in building order. Those with no room are left out.
pub fn openings(stack: Stack, piece: Piece) -> List<Opening> {
  claim every onto: Support {
    every middle: Position {
      accepts_move(stack, Move { piece, middle, onto })
        == any each in result { each.support == onto and each.middles.has(middle) }
    }
  }

  supports = [Support.tabletop] + stack.placed.map(lower => Support.book(lower.piece))
  supports
    .map(support => Opening { support, middles: placing_middles(stack, piece, support) })
    .filter(each => not each.middles.is_empty())
}

fn placing_middles(stack: Stack, piece: Piece, onto: Support) -> List<Position> {
  claim every middle: Position {
    result.has(middle) == accepts_move(stack, Move { piece, middle, onto })
  }

  var middles = List<Position>()
  for middle in left_wall..=right_wall {
    if can_place(stack, Move { piece, middle, onto }) { middles.push(middle) }
  }

  middles
}

// These include the piece's present position.
pub fn shifting_middles(stack: Stack, piece: Piece, is_alone: Bool) -> List<Position> {
  claim every middle: Position {
    result.has(middle) == accepts_shift(stack, Shift { piece, middle, is_alone })
  }

  var middles = List<Position>()
  for middle in left_wall..=right_wall {
    if can_shift(stack, Shift { piece, middle, is_alone }) { middles.push(middle) }
  }

  middles
}

fn can_place(stack: Stack, move: Move) -> Bool {
  claim result == accepts_move(stack, move)

  var trial = copy stack
  trial.place(move.placement(stack)) catch _ { return false }
  true
}

fn can_shift(stack: Stack, shift: Shift) -> Bool {
  claim result == accepts_shift(stack, shift)

  _ = shift.applied_to(stack) catch _ { return false }
  true
}
