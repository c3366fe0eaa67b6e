// sloth [SEED] [--diary FILE]
//
// Plays one tree, reading a line and printing the answer until the game or the input ends.
import cli
import io
import ./climb { Climb }
import ./diary { Diary }
import ./diary_file { DiaryFile }
import ./puzzle { Puzzle }
import ./session
import ./wording

// A climbing puzzle: get the sloth to the ground, one limb at a time.
data Options {
  seed: u64?,        // the tree to grow, or else the diary's last unfinished one, or a random one
  diary: cli.File?,  // keep unfinished climbs and best descents in this file
}

Options is cli.Cli { seed as "SEED", diary as "--diary FILE" }

// A random seed is short, so that it's easy to type again.
const random_seeds = 1_000_000

// A file is only ever written by an update, which takes its turn and replaces the file whole.
claim never uses files except [files.read, io.update]

type Game { climb: Climb, file: DiaryFile? }

fn main() -> u8 {
  options = cli.read<Options>("sloth") catch e { return cli.report(e) }
  var game = start(options) catch e { return io.report(2, "sloth: can't use the diary: {e}") }
  play(edit game) catch e { return io.report(2, "sloth: {e}") }
  if game.file is some(file) and file.last_save_failed { 1 } else { 0 }
}

// Fails if the diary is unreadable or damaged, and then prints nothing.
fn start(options: Options) -> Game {
  path = options.diary?.path()
  diary = if path is some(named) { diary_file.load(named) } else { Diary() }
  seed = options.seed else diary.latest_seed() else u64(Random.below(random_seeds))
  puzzle = Puzzle.from_seed(seed)
  resumed = diary.resume(seed, puzzle)

  Console.print(wording.welcome(seed))
  if resumed is not none { Console.print("You wake where you left off.") }
  climb = resumed else Climb(puzzle)
  Console.print(wording.scene(climb))
  Game { file: path.map(named => DiaryFile(named, diary, seed, climb)), climb }
}

// Fails if the input can't be read.
fn play(edit game: Game) {
  var input = io.stdin()
  loop {
    Console.print(wording.prompt(game.climb))
    line = input.read_line() else return
    reply = session.respond(edit game.climb, line.utf8_lossy(), game.file?.diary)
    verdict = if edit game.file is some(file) { file.keep(game.climb) } else { none }
    Console.print(reply.text)
    if verdict is some(given) { Console.print(wording.standing(given)) }
    if reply.is_last { return }
  }
}
