// Chooses the tree that a game is played on, and where the sloth starts on it.
import ./climb { Climb }
import ./diary { Diary }
import ./puzzle { Obstacle, Puzzle }
import ./selection

// Where the sloth is when the game opens.
pub type Origin = top | saved_climb | practice(branch: u8)

pub data Opening { seed: u64, origin: Origin, climb: Climb }

pub data NoStart { seed: u64, branch: Char, obstacle: Obstacle }

pub NoStart is Shown {
  fn text(self) -> LogLine {
    "can't practice from branch {@branch} of tree {@seed}: {@obstacle.message}"
  }
}

// A random seed is short, so that it's easy to type again.
const random_seeds = 1_000_000

fn random_seed() -> u64 { u64(Random.below(random_seeds)) }

// Fails if the rules don't bear out the diary's lines for the tree, or the branch won't do.
pub fn Opening.choose(seed: u64?, branch: u8?, diary: Diary) -> Opening {
  claim if succeeds { (result.origin is :practice(_)) == (branch is not none) }

  // From branches a to j, practice is only ever refused on a tree that the player chose.
  claim if fails NoStart { branch: 'a'..='j', .. } {
    seed is not none or Diary.latest_seed returned some(_)
  }

  // A tree that's chosen by a seed or by the diary is never swapped.
  claim before selection.puzzle_for(grown) {
    if seed is some(given) {
      grown == given
    } else {
      every Diary.latest_seed returned latest { latest is none or latest == grown }
    }
  }

  chosen = seed else diary.latest_seed()
  letter = branch else return resume_or_begin(chosen else random_seed(), diary)

  // A third or more of trees will do for each of a to j, but hardly any has a later branch, so a
  // search for one might never end.
  if chosen is none and letter is 'a'..='j' {
    find_practice(letter, diary)
  } else {
    practice_on(chosen else random_seed(), letter, diary)
  }
}

fn resume_or_begin(seed: u64, diary: Diary) -> Opening {
  puzzle = selection.puzzle_for(seed)
  match diary.resume(seed, puzzle) {
    some(climb) => Opening { seed, origin: :saved_climb, climb }
    none => Opening { seed, origin: :top, climb: Climb(puzzle) }
  }
}

fn practice_on(seed: u64, letter: u8, diary: Diary) -> Opening {
  from_top = selection.puzzle_for(seed)
  diary.check(seed, from_top)
  puzzle = Puzzle.from_branch(from_top.tree, letter) catch obstacle {
    fail NoStart { seed, branch: Char(letter), obstacle }
  }

  Opening { seed, origin: :practice(letter), climb: Climb(puzzle) }
}

// Picks random trees until one can be started from the branch. The diary is only checked for that
// one.
fn find_practice(letter: u8, diary: Diary) -> Opening {
  claim if succeeds {
    Puzzle.from_branch(result.climb.puzzle.tree, letter) returns result.climb.puzzle
  }

  loop {
    seed = random_seed()
    from_top = selection.puzzle_for(seed)
    puzzle = Puzzle.from_branch(from_top.tree, letter) catch _ { continue }
    diary.check(seed, from_top)
    return Opening { seed, origin: :practice(letter), climb: Climb(puzzle) }
  }
}
