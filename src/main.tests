// These tests run the real main on a simulated machine.
import server/scenarios {
  CommandResult, HostProcess, read_file, run_command, start_command, write_file,
}
import ./samples { climb_from, tree_seven }

fn with_game(scene: fn()) { scenarios.run(main, autostart: false, scene) }

test "the game stops at quit, or at the end of its input" with scenarios {
  set_time_limit(120s)
  with_game(() => {
    opening = run_command("1")
    expect opening.exit_code == 0 and opening.stdout.starts_with("THE SLOTH GOES DOWN (tree 1)\n")
    expect run_command("1", input: "quit\nhelp\n")
      == CommandResult { stdout: opening.stdout + "It can wait another day.\n" }
  })
}

test "a random tree can be played again by the seed that it shows" with scenarios {
  set_time_limit(120s)
  with_game(() => {
    first = run_command("")
    title = first.stdout.lines()[0]
    expect run_command(title.trim_prefix("THE SLOTH GOES DOWN (tree ").trim_suffix(")")) == first
  })
}

test "a seed has to be a whole number that fits in 64 bits" with scenarios {
  with_game(() => {
    for seed in ["oak", "-1", "1.5", "18446744073709551616", "1 2"] {
      result = run_command(seed)
      expect result.exit_code == 2 and result.stdout == ""
    }
  })
}

test "a reader that goes away ends the game with 141" with scenarios {
  set_time_limit(120s)
  with_game(() => {
    process = start_command("1")
    process.close_output()
    expect process.wait_for_exit(1m) == 141
  })
}

// Two ways down tree 5, each without its last move.
const direct = "rh c2 rf c1 rh b1 lf b2 lh d1 rh d2 rf d3 lf d4 lh d5 rf d6 rh f4 rf f5 lf f3"
  + " lh h5 rf h6 lf h4"

const roundabout = "lh a5 lh c3 rh a1 rf c1 lh b1 lf b2 rh d1 lh d2 rf d3 lf d4 rh d5 rf d6 lh f4"
  + " rf f5 lf f3 rh h5 rf h6 lf h4"

const on_seven = "7 climb unaided 14 455 rh c2\n"
const on_ten = "10 climb unaided 31 431 lh c4 lf c6\n"

fn screen(climb: Climb) -> Text { "{wording.scene(climb)}\n{wording.prompt(climb)}\n" }

test "a climb is saved, resumed, undone and restarted" with scenarios {
  set_time_limit(120s)
  with_game(() => {
    typed = "rh c2\nhint\nquit\n"
    first = run_command("7 --diary diary.txt", input: typed)
    expect first == run_command("7", input: typed)
    expect read_file("diary.txt") == "7 climb hinted 14 455 rh c2\n"

    var climb = climb_from(tree_seven(), "a1 a4 a2 a3")
    top = screen(climb)
    _ = session.respond(edit climb, "rh c2")
    expected = "{wording.welcome(7)}\nYou wake where you left off.\n{screen(climb)}{top}"
    expect run_command("--diary diary.txt", input: "undo\n") == CommandResult { stdout: expected }
    expect read_file("diary.txt") == "7 climb hinted 0 455\n"

    expect run_command("--diary diary.txt", input: "restart\n").exit_code == 0
    expect read_file("diary.txt") == ""
  })
}

test "an unaided descent beats a hinted one that took less effort" with scenarios {
  set_time_limit(120s)
  with_game(() => {
    best = "5 best hinted 285 285 {direct} rh r2\n"
    write_file("diary.txt", "{on_ten}5 climb unaided 291 285 {roundabout}\n{best}")
    result = run_command("5 --diary diary.txt", input: "lh r2\n")
    expect result.exit_code == 0
    expect result.stdout.ends_with("That's 31 over par.\nNew best: 316, unaided.\n")
    expect read_file("diary.txt") == "{on_ten}5 best unaided 316 285 {roundabout} lh r2\n"

    next = run_command("--diary diary.txt").stdout
    expect next.starts_with("THE SLOTH GOES DOWN (tree 10)\n")
    expect next.contains("\nEffort 31 after 2 moves. Par is 431.\n")
  })
}

test "a hint before the last move keeps a descent from beating an unaided one" with scenarios {
  set_time_limit(120s)
  with_game(() => {
    kept = "5 best unaided 316 285 {roundabout} lh r2\n{on_seven}"
    write_file("diary.txt", "{kept}5 climb unaided 260 285 {direct}\n")
    result = run_command("--diary diary.txt", input: "hint\nrh r2\n")
    expect result.exit_code == 0
    expect result.stdout.ends_with("could have done less.\nYour best is still 316, unaided.\n")
    expect read_file("diary.txt") == kept
  })
}

test "a damaged or unreadable diary ends the game before it prints anything" with scenarios {
  set_time_limit(120s)
  with_game(() => {
    for (line, reason) in [
      ("7 climb unaided 13 455 rh c2\n", "its effort isn't what its moves cost"),
      ("10 climb hinted 0 431\n", "an earlier line has the same seed and kind"),
      ("Dear diary\n", `it isn't in the form "7 climb unaided 14 455 rh c2"`),
    ] {
      write_file("saves/diary.txt", on_ten + line)
      expect run_command("7 --diary saves/diary.txt", input: "hint\n")
        == CommandResult { exit_code: 2, stderr: "sloth: can't use the diary: line 2: {reason}\n" }
      expect read_file("saves/diary.txt") == on_ten + line
    }

    result = run_command("7 --diary saves")
    expect result.exit_code == 2 and result.stdout == "" and result.stderr.contains("folder")
  })
}

test "a game whose last save failed plays on, and ends with 1" with scenarios {
  set_time_limit(120s)
  with_game(() => {
    result = run_command("7 --diary missing/diary.txt", input: "hint\nquit\n")
    expect result.exit_code == 1 and result.stdout == run_command("7", input: "hint\nquit\n").stdout
    expect result.stderr.starts_with("sloth: couldn't save the diary: ")
    expect result.stderr.lines().size == 1
  })
}

// What the command `diary` printed.
fn listed(result: CommandResult) -> List<Str> {
  result.stdout.lines().filter(line => line.starts_with("Tree ") or line.contains(" diary"))
}

test "diary lists what was last read or saved, and not what couldn't be saved" with scenarios {
  set_time_limit(120s)
  with_game(() => {
    empty = "Your diary is empty."
    expect listed(run_command("7 --diary diary.txt", input: "diary\nrh c2\nhint\nquit\n"))
      == [empty]
    expect listed(run_command("--diary diary.txt", input: "diary\nundo\ndiary\nrestart\ndiary\n"))
      == ["Tree 7: 14 so far, par 455, hinted.", "Tree 7: 0 so far, par 455, hinted.", empty]
    expect listed(run_command("7 --diary missing/diary.txt", input: "hint\ndiary\n")) == [empty]
    expect listed(run_command("7", input: "diary\nquit\n"))
      == ["You have no diary. Start with --diary FILE to keep one."]
  })
}

// Trees 58 and 59 grow quickly, which suits tests that start many games. From here, `rh s3` gets
// down tree 58 at par.
const nearly = "rh a5 rf a6 lf a7 rh d5 lf d6 rf d4 lh f5 lf f3 rf f4 rh f2 lh h3 rf h2 lf f1 rf h1"
  + " lh g1 rh g2 lf i1 rf i2 lh i3 lf i4 rh i5 rf i6 lh i7 lf i8"

const nearly_down = "58 climb unaided 379 394 {nearly}\n"
const down_at_par = "58 best unaided 394 394 {nearly} rh s3\n"

fn open_game(arguments: Str) -> HostProcess {
  game = start_command(arguments)
  expect scenarios.becomes_true(1m, () => game.stdout().contains("Next grip?"))
  game
}

// Types a line, and returns the reply as soon as it's printed.
fn ask(game: HostProcess, line: Str) -> Text {
  seen = game.stdout().size
  game.type_text("{line}\n")
  expect scenarios.becomes_true(1m, () => game.stdout().size > seen)
  game.stdout()[seen..]
}

test "a change is saved before its reply is printed, even on a slow disk" with scenarios {
  with_game(() => {
    game = open_game("58 --diary diary.txt")
    scenarios.set_disk_fault(:slow(5s))
    _ = ask(game, "rh a5")
    scenarios.power_loss()
    expect read_file("diary.txt") == "58 climb unaided 16 394 rh a5\n"
  })
}

test "a diary that's damaged during play is left alone, and the next change tries again"
    with scenarios {
  with_game(() => {
    game = open_game("58 --diary diary.txt")
    damaged = on_ten + each("oops\n", on_ten)
    write_file("diary.txt", damaged)
    _ = ask(game, "rh a5")
    expect read_file("diary.txt") == damaged and game.stderr().contains("line 2")

    write_file("diary.txt", on_ten)
    for line in ["look", "rh a5", "rh", "diary"] { _ = ask(game, line) }
    expect read_file("diary.txt") == on_ten
    _ = ask(game, "hint")
    expect read_file("diary.txt") == "{on_ten}58 climb hinted 16 394 rh a5\n"
    game.close_input()
    expect game.wait_for_exit(1m) == 0
  })
}

test "if the save on the ground fails, the climb is still there to finish" with scenarios {
  with_game(() => {
    write_file("diary.txt", nearly_down)
    scenarios.set_disk_fault(:full)
    result = run_command("--diary diary.txt", input: "rh s3\n")
    expect result.exit_code == 1 and result.stdout.ends_with("New best: 394, unaided.\n")
    expect read_file("diary.txt") == nearly_down
  })
}

test "on the same tree, the last save sets the climb, and a best is never worsened" with scenarios {
  with_game(() => {
    write_file("diary.txt", nearly_down)
    (first, second) = (open_game("--diary diary.txt"), open_game("--diary diary.txt"))
    expect ask(first, "rh s3").ends_with("New best: 394, unaided.\n")
    expect ask(second, "diary").starts_with("Tree 58: 379 so far, par 394, unaided.\nNext")
    _ = ask(second, "hint")
    expect read_file("diary.txt") == "{down_at_par}58 climb hinted 379 394 {nearly}\n"
    expect ask(second, "rh s3").ends_with("Your best is still 394, unaided.\n")
    expect read_file("diary.txt") == down_at_par
  })
}

test "two games that save at once lose nothing" with scenarios {
  set_time_limit(120s)
  with_game(() => {
    write_file("diary.txt", on_ten + nearly_down)
    scenarios.check_concurrent(
      "58 --diary diary.txt",
      "59 --diary diary.txt",
      first_input: "rh s3\n",
      second_input: "lh a5\n",
    )
  })
}

test "a kill, a power cut or a failing disk leaves the diary as it was, or saved" with scenarios {
  set_time_limit(120s)
  with_game(() => {
    write_file("diary.txt", down_at_par + on_ten)

    // A second game that finds the move already made changes nothing, so it saves nothing. It isn't
    // meant to make a save durable that the first game reported as failed.
    scenarios.check_all_or_nothing(
      "58 --diary diary.txt",
      input: "rh a5\n",
      second_run_lasts: false,
    )
  })
}
