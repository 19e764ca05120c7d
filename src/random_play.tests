// Chooses a player's commands at random.
import random
import ./moves { Move }
import ./pieces { Piece }
import ./placement { Support }
import ./player { Player }
import ./room { Position }
import ./shifts { Shift }

// Builds part of the solution, and then places, shifts, goes back, undoes and asks at random.
pub fn wander(edit player: Player, edit rng: random.Rng) {
  solution = copy player.puzzle.solution
  for next in solution[..rng.below(solution.size + 1)] { player.lower(next) }
  for _ in 0..180 {
    match rng.below(60) {
      0 | 1 => player.try_undo()
      2 => expect not player.say(["hint", "help", "puzzles"][rng.below(3)]).contains("Solved")
      3..=6 => player.check_status(player.say("look"))
      7 => player.try_back(1 + rng.below(3))
      8..=16 => player.try_shift(random_shift(player, edit rng))
      17 => player.check_where(player.offered()[rng.below(player.offered().size)])
      18 => player.try_back_piece(player.offered()[rng.below(player.offered().size)])
      else => player.try_move(random_move(player, edit rng))
    }
  }
}

// Lowers pieces near the table's edge, without aiming at those that are there.
pub fn scatter(edit player: Player, edit rng: random.Rng) {
  offered = player.offered()
  for _ in 0..rng.below(40) {
    player.try_move(Move { piece: offered[rng.below(offered.size)], middle: rng.below(20) - 10 })
  }
}

// Aims near a piece that's there, which makes for tall and branching stacks.
pub fn random_move(player: Player, edit rng: random.Rng) -> Move {
  pool: List<Piece> = if rng.below(10) == 0 { Piece.all } else { player.offered() }
  near = player.placed.get(rng.below(player.placed.size + 1))?.middle else -7
  supports = player.supports() + [none, Support.book(pool[rng.below(pool.size)])]
  Move {
    piece: pool[rng.below(pool.size)],
    middle: Position.of(near + rng.below(13) - 6) else 0,
    onto: supports[rng.below(supports.size)],
  }
}

fn random_shift(player: Player, edit rng: random.Rng) -> Shift {
  own = player.placed.get(rng.below(player.placed.size + 1))
  reach = [2, 12][rng.below(2)]
  Shift {
    piece: own?.piece else Piece.all[rng.below(Piece.all.size)],
    middle: Position.of((own?.middle else 0) + rng.below(2 * reach + 1) - reach) else 0,
    is_alone: rng.below(2) == 0,
  }
}
