// Plays the game against the model: every move near each solution, and then at random.
import random
import ./moves { Move }
import ./player { Player }
import ./puzzles
import ./random_play { random_move, wander }
import ./room
import ./shifts { Shift }

test "every move at every stage of a solution is answered as the model says" {
  var player = Player.new(each(1..=puzzles.count))
  player.check_status(player.game.welcome())
  for next in copy player.puzzle.solution {
    for piece in player.offered() {
      for onto in player.supports() {
        for middle in room.left_wall..=room.right_wall {
          var trial = copy player
          trial.try_move(Move { piece, middle, onto })
        }
      }
    }

    player.lower(next)
  }

  expect player.placed == player.puzzle.solution
}

test "every shift of a solution is answered as the model says, and can be undone" {
  var player = Player.new(each(1..=puzzles.count))
  for next in copy player.puzzle.solution { player.lower(next) }
  for piece in player.offered() {
    for middle in room.left_wall..=room.right_wall {
      for is_alone in [false, true] {
        var trial = copy player
        trial.try_shift(Shift { piece, middle, is_alone })
        trial.try_undo()
      }
    }
  }
}

// Taking back what's left, a piece at a time, shows its building order.
fn Player.check_every_back_by_name(self) {
  for piece in @offered() {
    var trial = copy self
    trial.try_back_piece(piece)
    while not trial.placed.is_empty() { trial.try_back(1) }
    while not trial.changes.is_empty() { trial.try_undo() }
  }
}

test "back by name is answered as the model says at every stage of a solution, and can be undone" {
  var player = Player.new(each(1..=puzzles.count))
  for next in copy player.puzzle.solution {
    player.lower(next)
    player.check_every_back_by_name()
  }
}

test "back by name is answered as the model says in a player's own stacks" (
  number: puzzles.Number,
  seed: u64,
) {
  var player = Player.new(number), rng = random.new(seed)
  for _ in 0..100 { player.try_move(random_move(player, edit rng)) }
  player.check_every_back_by_name()
}

test "where lists what the model accepts, for every piece at every stage of a solution" {
  var player = Player.new(each(1..=puzzles.count))
  for next in copy player.puzzle.solution {
    player.lower(next)
    for piece in player.offered() { player.check_where(piece) }
  }
}

test "a tower of every piece is shown as the model says" {
  var player = Player.new(each(1..=puzzles.count))
  middle = each(-7..=0)
  for piece in player.offered().sorted_by(each => -each.length) {
    player.try_move(Move { piece, middle })
  }
}

test "a player's own stacks are shown as the model says" (number: puzzles.Number, seed: u64) {
  var player = Player.new(number), rng = random.new(seed)
  wander(edit player, edit rng)
  for _ in 0..rng.below(player.changes.size + 2) { player.try_undo() }
  player.placed.clear()
  player.changes.clear()
  player.check_status(player.say("restart"))
  player.try_undo()
}
