// Which branches practice refuses, and when it tries another tree.
import server/scenarios { CommandResult, run_command, write_file }
import ./diary_lines { on_seven }
import ./helpers { with_game }

// These grow quickly, and test/descents.sh lists their dead ends. Only tree 28 has a branch j.
const draws = [59, 58, 24, 28]

test "a branch has to be one letter" with scenarios {
  with_game(() => {
    for given in [" dd", "=dd", "=d1", "=4", "=é", "="] {
      result = run_command("58 --from{given}")
      expect result.exit_code == 2 and result.stdout == "" and result.stderr.contains("one letter")
    }
  })
}

test "practice won't start on a root, a missing branch or a dead end" with scenarios {
  with_game(() => {
    for (letter, reason) in [
      ("r", "it's a root, and already on the ground"),
      ("j", "the tree has no such branch"),
      ("c", "there's no way down from its holds 1 to 4"),
    ] {
      stderr = "sloth: can't practice from branch {letter} of tree 7: {reason}\n"
      expect run_command("7 --from {letter}", input: "quit\n")
        == CommandResult { exit_code: 2, stderr }
    }
  })
}

test "a tree that's chosen by the diary or a seed is refused, and not swapped" with scenarios {
  with_game(() => {
    write_file("diary.txt", on_seven)
    for (arguments, letter) in [("--from c --diary diary.txt", "c"), ("7 --from G", "g")] {
      result = run_command(arguments, input: "quit\n")
      expect result.exit_code == 2 and result.stdout == ""
      expect result.stderr.contains("branch {letter} of tree 7")
    }
  })
}

test "with no seed, --from d passes over a tree that has no way down from there" with scenarios {
  with_game(() => {
    for seed in [59, 58] { Random.below.answer_next(seed) }
    result = run_command("--from d")
    expect result.exit_code == 0 and result == run_command("58 --from d")
  })
}

test "from a to j, in either case, the game starts on the first random tree that will do"
    with scenarios {
  set_time_limit(120s)
  with_game(() => {
    for (letters, last) in [("abcefg", 0), ("di", 1), ("h", 2), ("j", 3)] {
      for letter in (letters + letters.upper_ascii()).chars {
        for seed in draws[..last + 1] { Random.below.answer_next(seed) }
        result = run_command("--from {letter}", input: "hint\n")
        expect result.exit_code == 0 and result.stderr == ""
        expect result == run_command("{draws[last]} --from {letter}", input: "hint\n")
      }
    }
  })
}

test "for any other letter, the game tries one random tree" with scenarios {
  with_game(() => {
    for letter in "kKlrsz".chars {
      Random.below.answer_next(58)
      result = run_command("--from {letter}")
      expect result.exit_code == 2 and result == run_command("58 --from {letter}")
    }
  })
}

test "the diary is checked for the random tree that's picked, and not one that's passed over"
    with scenarios {
  with_game(() => {
    (flawed, exit_code) = each((59, 0), (58, 2))
    write_file("diary.txt", "{flawed} best unaided 1 1\n")
    for seed in [59, 58] { Random.below.answer_next(seed) }
    result = run_command("--from d --diary diary.txt")
    expect result.exit_code == exit_code and result == run_command("58 --from d --diary diary.txt")
  })
}
