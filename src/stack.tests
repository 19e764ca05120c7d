import random
import ./model
import ./room { Position }

fn Stack.put(edit self, piece: Piece, middle: Position, row: Size) {
  @place(Placement { piece, middle, row })
}

test "a center of weight exactly over the edge stands, and one just past it tips" {
  var stack = Stack.new([:novel, :hymnal, :pamphlet], [])
  stack.put(:novel, -1, 0)
  stack.put(:teacup, 3, 1)
  expect stack.balances().map(each => each.spare_torque) == [0, 0]

  stack = Stack.new([:dictionary, :pamphlet], [])
  stack.put(:dictionary, 0, 0)
  expect stack.put(:pamphlet, 1, 1) fails :tips(_)  // It's out by 3/67 of an inch.
}

test "the counterweight has to come first" {
  var stack = Stack.new([:folio, :missal, :atlas], [])
  stack.put(:folio, 0, 0)
  expect stack.put(:atlas, 7, 1) fails :tips(_)
  stack.put(:missal, -6, 1)
  stack.put(:atlas, 7, 1)
  stack.put(:teacup, 14, 2)
  expect stack.placed.size == 4
}

test "a counterweight can tip its book backward" {
  var stack = Stack.new([:novel, :folio, :dictionary], [])
  stack.put(:novel, -2, 0)
  stack.put(:folio, -4, 1)
  expect stack.put(:dictionary, -7, 2) fails :tips(_)
  stack.put(:dictionary, -6, 2)
}

test "each piece is used once, until it's taken back" {
  var stack = Stack.new([:atlas], [])
  expect stack.put(:folio, 0, 0) fails :not_offered
  stack.put(:atlas, 0, 0)
  expect stack.put(:atlas, 0, 1) fails :already_placed
  stack.take_back(1)
  expect stack.placed.is_empty()
  stack.put(:atlas, -1, 0)
}

test "nothing passes through anything else" {
  var stack = Stack.new([:atlas, :novel], room.shelf(-14, -3, 1))
  expect stack.put(:atlas, -8, 0) fails :hits_wall
  expect stack.put(:atlas, 18, 0) fails :hits_wall
  stack.put(:atlas, -7, 0)
  expect stack.put(:novel, 0, 0) fails :hits_piece(:atlas)
  expect stack.put(:novel, 0, 1) fails :hits_fixture(:shelf)
  expect stack.put(:novel, -8, 2) fails :unsupported  // The shelf bears nothing.
}

test "a piece rests on exactly one support" {
  var stack = Stack.new([:hymnal, :missal, :journal, :pamphlet], [])
  expect stack.put(:hymnal, 2, 0) fails :unsupported
  expect stack.put(:teacup, -2, 0) fails :teacup_on_table
  stack.put(:hymnal, -2, 0)
  stack.put(:journal, -2, 1)
  expect stack.put(:missal, -7, 0) fails :props_up(:journal)
  stack.take_back(1)
  stack.put(:missal, -7, 0)
  expect stack.put(:journal, -2, 1) fails :bridges(:hymnal, :missal)
  stack.put(:teacup, -2, 1)
  expect stack.put(:pamphlet, -2, 2) fails :on_teacup
}

test "the stack agrees with the model" (seed: u64) {
  var rng = random.new(seed), stack = Stack.new(Piece.all, room.shelf(-14, -9, 2))
  for _ in 0..100 {
    // Aiming near a piece that's there makes for tall and branching stacks.
    near = stack.placed.get(rng.below(stack.placed.size + 1))
    middle = Position.of((near?.middle else -7) + rng.below(17) - 8) else continue
    row = near.map(lower => lower.row + 1) else 0
    next = Placement { piece: Piece.all[rng.below(Piece.all.size)], middle, row }
    all = stack.placed + [next]
    is_allowed = model.outcome_of(stack.obstacles, all) is :stands
    stack.place(next) catch _ {}
    expect (stack.placed == all) == is_allowed
  }

  for balance in stack.balances() {
    load = model.load_of(stack.placed, balance.own)
    expect balance.weight == load.weight and balance.moment == load.moment
    expect balance.support == load.support
  }
}
