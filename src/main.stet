// sloth [SEED]
//
// Plays one tree, reading a line and printing the answer until the game or the input ends.
import cli
import io
import ./climb { Climb }
import ./puzzle { Puzzle }
import ./session
import ./wording

// A climbing puzzle: get the sloth to the ground, one limb at a time.
data Options {
  seed: u64?,  // the tree to grow, or a random one if it's left out
}

Options is cli.Cli { seed as "SEED" }

// A random seed is short, so that it's easy to type again.
const random_seeds = 1_000_000

fn main() -> u8 {
  options = cli.read<Options>("sloth") catch e { return cli.report(e) }
  seed = options.seed else u64(Random.below(random_seeds))
  var climb = Climb(Puzzle.from_seed(seed)), input = io.stdin()
  Console.print(wording.welcome(seed))
  Console.print(wording.scene(climb))

  loop {
    Console.print(wording.prompt(climb))
    typed = input.read_line() catch e { return io.report(2, "sloth: {e}") }
    line = typed else return 0
    reply = session.respond(edit climb, line.utf8_lossy())
    Console.print(reply.text)
    if reply.is_last { return 0 }
  }
}
