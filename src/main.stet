import cli
import io
import ./commands
import ./game { Game }
import ./puzzles

// Past the Table's Edge: stack books out from a table, and set a teacup far beyond its edge.
data Options {
  puzzle: puzzles.Number = 1,  // begin with this puzzle
}

Options is cli.Cli { puzzle as "-p --puzzle" }

fn play(first: puzzles.Number) {
  var sitting = Game.new(first), input = io.stdin()
  say(sitting.welcome())
  while input.read_line() is some(line) {
    command = commands.parse(line.utf8_lossy()) catch mistake {
      say(mistake.advice())
      continue
    }

    say(sitting.respond(command))
    if command is :quit { return }
  }
}

// A blank line sets each answer apart from what the player types next.
fn say(answer: Str) { Console.print("{answer}\n") }

fn main() -> u8 {
  options = cli.read<Options>("tables-edge") catch e { return cli.report(e) }
  play(options.puzzle) catch e { return io.report(1, "tables-edge: {e}") }
  0
}
