// sloth [SEED] [--diary FILE] [--from BRANCH]
//
// Plays one tree, reading a line and printing the answer until the game or the input ends.
import cli
import io
import ./climb { Climb }
import ./diary { Diary }
import ./diary_file { DiaryFile }
import ./puzzle { Obstacle, Puzzle }
import ./session
import ./wording

// A climbing puzzle: get the sloth to the ground, one limb at a time.
data Options {
  seed: u64?,        // the tree to grow, or else the diary's last unfinished one, or a random one
  diary: cli.File?,  // keep unfinished climbs and best descents in this file
  from: Letter?,     // practice from this branch, such as d, and leave the diary as it is
}

Options is cli.Cli {
  seed as "SEED", diary as "--diary FILE", from as "--from BRANCH"
}

type Letter = Text where it.size == 1 and it[0].is_letter(), "has to be one letter, such as d"

// A random seed is short, so that it's easy to type again.
const random_seeds = 1_000_000

// A file is only ever written by an update, which takes its turn and replaces the file whole.
claim never uses files except [files.read, io.update]

// Practice never changes the diary, or creates it.
claim before io.update(_, _) {
  any cli.read<Options>(_, _, _, _, _) returned options { options.from is none }
}

// The player only hears of a best if the save that compared it has worked.
claim before wording.standing(verdict) {
  if verdict is :new_best(_) | :old_best(_) { last io.update(_, _) returned _ }
}

type Game { climb: Climb, book: Book }

fn Game.stop(edit self) {
  if edit @book is :kept(file) { file.retry(@climb) }
}

// What a game has of a diary. Practice can list one, but has no file to save to.
type Book = absent | read_only(Diary) | kept(DiaryFile)

fn Book.diary(self) -> read Diary? {
  match self {
    :absent => none
    :read_only(diary) => diary
    :kept(file) => file.diary
  }
}

data NoStart { seed: u64, branch: Char, obstacle: Obstacle }

NoStart is Shown {
  fn text(self) -> LogLine {
    "can't practice from branch {@branch} of tree {@seed}: {@obstacle.message}"
  }
}

fn main() -> u8 {
  options = cli.read<Options>("sloth") catch e { return cli.report(e) }
  var game = start(options) catch e {
    return match e {
      NoStart(reason) => io.report(2, "sloth: {reason}")
      else => io.report(2, "sloth: can't use the diary: {e}")
    }
  }

  play(edit game) catch e { return io.report(2, "sloth: {e}") }
  if game.book is :kept(file) and file.last_save_failed { 1 } else { 0 }
}

// Fails if the diary is unreadable or damaged, or the branch won't do, and then prints nothing.
fn start(options: Options) -> Game {
  // From branches a to j, practice is only ever refused on a tree that the player chose.
  claim if fails NoStart { branch: 'a'..='j', .. } {
    options.seed is not none or Diary.latest_seed returned some(_)
  }

  // A tree that's chosen by a seed or by the diary is never swapped.
  claim before Puzzle.from_seed(grown) {
    if options.seed is some(given) {
      grown == given
    } else {
      every Diary.latest_seed returned latest { latest is none or latest == grown }
    }
  }

  path = options.diary?.path()
  diary = if path is some(named) { diary_file.load(named) } else { Diary() }
  branch = options.from.map(typed => typed[0].lower_ascii())
  (seed, puzzle) = match options.seed else diary.latest_seed() {
    some(chosen) => (chosen, Puzzle.from_seed(chosen))
    none => random_tree(branch)
  }

  // This checks the tree's lines, so practice needs it too.
  resumed = diary.resume(seed, puzzle)

  if branch is some(letter) {
    climb = Climb(Puzzle.from_branch(puzzle.tree, letter) catch obstacle {
      fail NoStart { seed, branch: Char(letter), obstacle }
    })

    greet(seed, "You practice from branch {Char(letter)}.", climb)
    return Game { climb, book: if path is none { :absent } else { :read_only(diary) } }
  }

  remark: Str? = if resumed is none { none } else { "You wake where you left off." }
  climb = resumed else Climb(puzzle)
  greet(seed, remark, climb)
  book: Book = if path is some(named) {
    :kept(DiaryFile(named, diary, seed, climb))
  } else {
    :absent
  }

  Game { climb, book }
}

// Passes over trees that can't be started from the branch, if it's a to j. A third or more of trees
// will do for each of those, but hardly any has a later branch, so a search might never end.
fn random_tree(branch: u8?) -> (u64, Puzzle) {
  claim if branch is some(letter) and letter is 'a'..='j' {
    Puzzle.from_branch(result.1.tree, letter) succeeds
  }

  loop {
    seed = u64(Random.below(random_seeds))
    puzzle = Puzzle.from_seed(seed)
    if branch is some(letter) and letter is 'a'..='j' {
      _ = Puzzle.from_branch(puzzle.tree, letter) catch _ { continue }
    }

    return (seed, puzzle)
  }
}

fn greet(seed: u64, remark: Str?, climb: Climb) {
  Console.print(wording.welcome(seed))
  if remark is some(line) { Console.print(line) }
  Console.print(wording.scene(climb))
}

// Fails if the input can't be read.
fn play(edit game: Game) {
  var input = io.stdin()
  loop {
    Console.print(wording.prompt(game.climb))
    line = input.read_line() else return game.stop()
    reply = session.respond(edit game.climb, line.utf8_lossy(), game.book.diary())
    verdict = if edit game.book is :kept(file) { file.keep(game.climb) } else { none }
    if reply.is_last { game.stop() }
    Console.print(reply.text)
    if verdict is some(given) { Console.print(wording.standing(given)) }
    if reply.is_last { return }
  }
}
