// sloth [SEED] [--diary FILE] [--from BRANCH]
//
// Plays one tree, reading a line and printing the answer until the game or the input ends.
import cli
import io
import ./climb { Climb }
import ./diary { Diary }
import ./diary_file { DiaryFile, Outcome }
import ./opening { NoStart, Opening }
import ./session
import ./wording

// A climbing puzzle: get the sloth to the ground, one limb at a time.
data Options {
  seed: u64?,        // the tree to grow, or else the diary's last unfinished one, or a random one
  diary: cli.File?,  // keep unfinished climbs and best descents in this file
  from: Letter?,     // practice from this branch, such as d, and leave the diary as it is
}

Options is cli.Cli {
  seed as "SEED", diary as "--diary FILE", from as "--from BRANCH"
}

type Letter = Text where it.size == 1 and it[0].is_letter(), "has to be one letter, such as d"

// A file is only ever written by an update, which takes its turn and replaces the file whole.
claim never uses files except [files.read, io.update]

// Practice never changes the diary, or creates it.
claim before io.update(_, _) {
  any cli.read<Options>(_, _, _, _, _) returned options { options.from is none }
}

// The player only hears of a best if the save that compared it has worked.
claim before wording.standing(outcome) {
  if outcome is :saved(_) { last io.update(_, _) returned _ }
}

type Game { climb: Climb, book: Book }

fn Game.save_changes(edit self) -> Outcome? { @book.file()?.keep(@climb) }

fn Game.retry_failed_save(edit self) { @book.file()?.retry(@climb) }

// What a game has of a diary. Practice can list one, but has no file to save to.
type Book = absent | read_only(Diary) | kept(DiaryFile)

fn Book.new(take path: Path?, take diary: Diary, opening: Opening) -> Book {
  named = path else return :absent
  if opening.origin is :practice(_) { return :read_only(diary) }
  :kept(DiaryFile(named, diary, opening.seed, opening.climb))
}

fn Book.diary(self) -> read Diary? {
  match self {
    :absent => none
    :read_only(diary) => diary
    :kept(file) => file.diary
  }
}

fn Book.file(self) -> edit DiaryFile? {
  if edit self is :kept(file) { file } else { none }
}

fn main() -> u8 {
  options = cli.read<Options>("sloth") catch e { return cli.report(e) }
  var game = start(options) catch e {
    return match e {
      NoStart(reason) => io.report(2, "sloth: {reason}")
      else => io.report(2, "sloth: can't use the diary: {e}")
    }
  }

  play(edit game) catch e { return io.report(2, "sloth: {e}") }
  if game.book.file()?.last_save_failed == true { 1 } else { 0 }
}

// Fails if the diary is unreadable or damaged, or the branch won't do, and then prints nothing.
fn start(options: Options) -> Game {
  path = options.diary?.path()
  diary = if path is some(named) { diary_file.load(named) } else { Diary() }
  opening = Opening.choose(options.seed, options.from.map(typed => typed[0].lower_ascii()), diary)
  Console.print(wording.greeting(opening))
  book = Book(path, diary, opening)
  Game { climb: opening.climb, book }
}

// Fails if the input can't be read.
fn play(edit game: Game) {
  var input = io.stdin()
  loop {
    invariant (game.book is :kept(_)) == ((old game).book is :kept(_))

    Console.print(wording.prompt(game.climb))
    line = input.read_line() else return game.retry_failed_save()
    reply = session.respond(edit game.climb, line.utf8_lossy(), game.book.diary())
    outcome = game.save_changes()
    if reply.is_last { game.retry_failed_save() }
    Console.print(reply.text)
    if outcome is some(given) { Console.print(wording.standing(given)) }
    if reply.is_last { return }
  }
}
