// A damaged diary is refused, and never written over.
import server/scenarios { CommandResult, read_file, run_command, write_file }
import ./diary_lines { direct, hinted_best_on_five, on_seven, on_ten }
import ./helpers { ask, listed, open_game, with_game }

test "a damaged or unreadable diary ends the game before it prints anything" with scenarios {
  with_game(() => {
    for (line, reason) in [
      ("7 climb unaided 13 455 rh c2\n", "its effort isn't what its moves cost"),
      ("10 climb hinted 0 431\n", "an earlier line has the same seed and kind"),
      ("Dear diary\n", `it isn't in the form "7 climb unaided 14 455 rh c2"`),
    ] {
      write_file("saves/diary.txt", on_ten + line)
      expect run_command("7 --diary saves/diary.txt", input: "hint\n")
        == CommandResult { exit_code: 2, stderr: "sloth: can't use the diary: line 2: {reason}\n" }
      expect read_file("saves/diary.txt") == on_ten + line
    }

    result = run_command("7 --diary saves")
    expect result.exit_code == 2 and result.stdout == "" and result.stderr.contains("folder")
  })
}

test "a repeated line for another tree keeps the game from starting" with scenarios {
  with_game(() => {
    contents = "{on_seven}7 best hinted 1 1 lh r1\n7 climb hinted 0 455\n"
    write_file("diary.txt", contents)
    result = run_command("58 --diary diary.txt", input: "quit\n")
    expect result.exit_code == 2 and result.stdout == "" and result.stderr.contains("line 3")
    expect read_file("diary.txt") == contents
  })
}

test "a leading zero in another tree's hold is malformed" with scenarios {
  with_game(() => {
    (arguments, contents, line) = each(
      ("58", "7 climb unaided 14 455 rh c02\n", "line 1"),
      ("7 --from f", "{on_seven}5 best unaided 285 285 {direct} rh r02\n", "line 2"),
    )

    write_file("diary.txt", contents)
    result = run_command("{arguments} --diary diary.txt", input: "diary\nrh a5\n")
    expect result.exit_code == 2 and result.stdout == "" and result.stderr.contains(line)
    expect read_file("diary.txt") == contents
  })
}

test "holds such as c0 and c10 are only refused when their own tree starts" with scenarios {
  with_game(() => {
    others = "7 climb unaided 14 455 rh c0\n10 climb unaided 31 431 lh c4 lf c10\n"
    write_file("diary.txt", others)
    expect run_command("58 --diary diary.txt", input: "rh a5\nrf a6\nquit\n").exit_code == 0
    expect read_file("diary.txt") == "{others}58 climb unaided 31 394 rh a5 rf a6\n"
    expect listed(run_command("--diary diary.txt", input: "undo\ndiary\nrestart\n")) == [
      "Tree 7: 14 so far, par 455, unaided.",
      "Tree 10: 31 so far, par 431, unaided.",
      "Tree 58: 16 so far, par 394, unaided.",
    ]

    expect read_file("diary.txt") == others
    stderr = "sloth: can't use the diary: line 1: it names a hold that the tree doesn't have\n"
    expect run_command("7 --diary diary.txt") == CommandResult { exit_code: 2, stderr }
  })
}

test "practice checks the diary for damage, as a descent from the top does" with scenarios {
  with_game(() => {
    for line in ["7 climb unaided 13 455 rh c2\n", "Dear diary\n"] {
      write_file("diary.txt", hinted_best_on_five + line)
      result = run_command("7 --from f --diary diary.txt", input: "quit\n")
      expect result.exit_code == 2 and result.stdout == "" and result.stderr.contains("line 2")
    }
  })
}

test "a diary that's damaged during play is left alone, and the next change tries again"
    with scenarios {
  with_game(() => {
    game = open_game("58 --diary diary.txt")
    damaged = on_ten + each("oops\n", on_ten, "7 climb unaided 14 455 rh c02\n")
    write_file("diary.txt", damaged)
    _ = ask(game, "rh a5")
    expect read_file("diary.txt") == damaged and game.stderr().contains("line 2")

    write_file("diary.txt", on_ten)
    for line in ["look", "rh a5", "rh", "diary"] { _ = ask(game, line) }
    expect read_file("diary.txt") == on_ten
    _ = ask(game, "hint")
    expect read_file("diary.txt") == "{on_ten}58 climb hinted 16 394 rh a5\n"
    game.close_input()
    expect game.wait_for_exit(1m) == 0
  })
}
