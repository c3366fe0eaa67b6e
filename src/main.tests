// These tests run the real main on a simulated machine.
import sim
import server/scenarios { CommandResult, read_file, run_command, start_command, write_file }
import ./samples { climb_from, tree_seven }
import ./whole_games/diary_lines {
  direct, down_at_par, hinted_best_on_five, nearly, nearly_down, on_seven, on_ten, roundabout,
  unaided_best_on_five,
}
import ./whole_games/helpers { as_typed, ask, listed, open_game, said, screen, with_game }

test "the game stops at quit, or at the end of its input" with scenarios {
  set_time_limit(120s)
  with_game(() => {
    opening = run_command("1")
    expect opening.exit_code == 0 and opening.stdout.starts_with("THE SLOTH GOES DOWN (tree 1)\n")
    expect run_command("1", input: "quit\nhelp\n")
      == CommandResult { stdout: opening.stdout + "It can wait another day.\n" }
  })
}

test "a random tree can be played again by the seed that it shows" with scenarios {
  set_time_limit(120s)
  with_game(() => {
    first = run_command("")
    title = first.stdout.lines()[0]
    expect run_command(title.trim_prefix("THE SLOTH GOES DOWN (tree ").trim_suffix(")")) == first
  })
}

test "a seed has to be a whole number that fits in 64 bits" with scenarios {
  with_game(() => {
    for seed in ["oak", "-1", "1.5", "18446744073709551616", "1 2"] {
      result = run_command(seed)
      expect result.exit_code == 2 and result.stdout == ""
    }
  })
}

test "a reader that goes away ends the game with 141" with scenarios {
  set_time_limit(120s)
  with_game(() => {
    process = start_command("1")
    process.close_output()
    expect process.wait_for_exit(1m) == 141
  })
}

test "a climb is saved, resumed, undone and restarted" with scenarios {
  set_time_limit(120s)
  with_game(() => {
    typed = "rh c2\nhint\nquit\n"
    first = run_command("7 --diary diary.txt", input: typed)
    expect first == run_command("7", input: typed)
    expect read_file("diary.txt") == "7 climb hinted 14 455 rh c2\n"

    var climb = climb_from(tree_seven(), "a1 a4 a2 a3")
    top = screen(climb)
    _ = session.respond(edit climb, "rh c2")
    expected = "{wording.welcome(7)}\nYou wake where you left off.\n{screen(climb)}{top}"
    expect run_command("--diary diary.txt", input: "undo\n") == CommandResult { stdout: expected }
    expect read_file("diary.txt") == "7 climb hinted 0 455\n"

    expect run_command("--diary diary.txt", input: "restart\n").exit_code == 0
    expect read_file("diary.txt") == ""
  })
}

test "an unaided descent beats a hinted one that took less effort" with scenarios {
  set_time_limit(120s)
  with_game(() => {
    write_file("diary.txt", "{on_ten}5 climb unaided 291 285 {roundabout}\n{hinted_best_on_five}")
    result = run_command("5 --diary diary.txt", input: "lh r2\n")
    expect result.exit_code == 0
    expect result.stdout.ends_with("That's 31 over par.\nNew best: 316, unaided.\n")
    expect read_file("diary.txt") == on_ten + unaided_best_on_five

    next = run_command("--diary diary.txt").stdout
    expect next.starts_with("THE SLOTH GOES DOWN (tree 10)\n")
    expect next.contains("\nEffort 31 after 2 moves. Par is 431.\n")
  })
}

test "a hint before the last move keeps a descent from beating an unaided one" with scenarios {
  set_time_limit(120s)
  with_game(() => {
    kept = unaided_best_on_five + on_seven
    write_file("diary.txt", "{kept}5 climb unaided 260 285 {direct}\n")
    result = run_command("--diary diary.txt", input: "hint\nrh r2\n")
    expect result.exit_code == 0
    expect result.stdout.ends_with("could have done less.\nYour best is still 316, unaided.\n")
    expect read_file("diary.txt") == kept
  })
}

test "a damaged or unreadable diary ends the game before it prints anything" with scenarios {
  set_time_limit(120s)
  with_game(() => {
    for (line, reason) in [
      ("7 climb unaided 13 455 rh c2\n", "its effort isn't what its moves cost"),
      ("10 climb hinted 0 431\n", "an earlier line has the same seed and kind"),
      ("Dear diary\n", `it isn't in the form "7 climb unaided 14 455 rh c2"`),
    ] {
      write_file("saves/diary.txt", on_ten + line)
      expect run_command("7 --diary saves/diary.txt", input: "hint\n")
        == CommandResult { exit_code: 2, stderr: "sloth: can't use the diary: line 2: {reason}\n" }
      expect read_file("saves/diary.txt") == on_ten + line
    }

    result = run_command("7 --diary saves")
    expect result.exit_code == 2 and result.stdout == "" and result.stderr.contains("folder")
  })
}

test "a leading zero in another tree's hold is malformed" with scenarios {
  with_game(() => {
    (arguments, contents, line) = each(
      ("58", "7 climb unaided 14 455 rh c02\n", "line 1"),
      ("7 --from f", "{on_seven}5 best unaided 285 285 {direct} rh r02\n", "line 2"),
    )

    write_file("diary.txt", contents)
    result = run_command("{arguments} --diary diary.txt", input: "diary\nrh a5\n")
    expect result.exit_code == 2 and result.stdout == "" and result.stderr.contains(line)
    expect read_file("diary.txt") == contents
  })
}

test "holds such as c0 and c10 are only refused when their own tree starts" with scenarios {
  set_time_limit(120s)
  with_game(() => {
    others = "7 climb unaided 14 455 rh c0\n10 climb unaided 31 431 lh c4 lf c10\n"
    write_file("diary.txt", others)
    expect run_command("58 --diary diary.txt", input: "rh a5\nrf a6\nquit\n").exit_code == 0
    expect read_file("diary.txt") == "{others}58 climb unaided 31 394 rh a5 rf a6\n"
    expect listed(run_command("--diary diary.txt", input: "undo\ndiary\nrestart\n")) == [
      "Tree 7: 14 so far, par 455, unaided.",
      "Tree 10: 31 so far, par 431, unaided.",
      "Tree 58: 16 so far, par 394, unaided.",
    ]

    expect read_file("diary.txt") == others
    stderr = "sloth: can't use the diary: line 1: it names a hold that the tree doesn't have\n"
    expect run_command("7 --diary diary.txt") == CommandResult { exit_code: 2, stderr }
  })
}

test "a game whose last save failed plays on, and ends with 1" with scenarios {
  set_time_limit(120s)
  with_game(() => {
    result = run_command("7 --diary missing/diary.txt", input: "hint\nquit\n")
    expect result.exit_code == 1 and result.stdout == run_command("7", input: "hint\nquit\n").stdout
    expect result.stderr.lines().all(line => line.starts_with("sloth: couldn't save the diary: "))
    expect result.stderr.lines().size == 2
  })
}

test "diary lists what was last read or saved, and not what couldn't be saved" with scenarios {
  set_time_limit(120s)
  with_game(() => {
    empty = "Your diary is empty."
    expect listed(run_command("7 --diary diary.txt", input: "diary\nrh c2\nhint\nquit\n"))
      == [empty]
    expect listed(run_command("--diary diary.txt", input: "diary\nundo\ndiary\nrestart\ndiary\n"))
      == ["Tree 7: 14 so far, par 455, hinted.", "Tree 7: 0 so far, par 455, hinted.", empty]
    expect listed(run_command("7 --diary missing/diary.txt", input: "hint\ndiary\n")) == [empty]
    expect listed(run_command("7", input: "diary\nquit\n"))
      == ["You have no diary. Start with --diary FILE to keep one."]
  })
}

test "a change is saved before its reply is printed, even on a slow disk" with scenarios {
  with_game(() => {
    game = open_game("58 --diary diary.txt")
    scenarios.set_disk_fault(:slow(5s))
    _ = ask(game, "rh a5")
    scenarios.power_loss()
    expect read_file("diary.txt") == "58 climb unaided 16 394 rh a5\n"
  })
}

test "a diary that's damaged during play is left alone, and the next change tries again"
    with scenarios {
  with_game(() => {
    game = open_game("58 --diary diary.txt")
    damaged = on_ten + each("oops\n", on_ten, "7 climb unaided 14 455 rh c02\n")
    write_file("diary.txt", damaged)
    _ = ask(game, "rh a5")
    expect read_file("diary.txt") == damaged and game.stderr().contains("line 2")

    write_file("diary.txt", on_ten)
    for line in ["look", "rh a5", "rh", "diary"] { _ = ask(game, line) }
    expect read_file("diary.txt") == on_ten
    _ = ask(game, "hint")
    expect read_file("diary.txt") == "{on_ten}58 climb hinted 16 394 rh a5\n"
    game.close_input()
    expect game.wait_for_exit(1m) == 0
  })
}

test "quit saves a climb whose folder was made too late" with scenarios {
  with_game(() => {
    game = open_game("58 --diary later/diary.txt")
    for line in as_typed(nearly).lines()[..5] { _ = ask(game, line) }
    write_file("later/other", "")
    expect ask(game, "quit") == "It can wait another day.\n"
    expect game.wait_for_exit(1m) == 0 and game.stderr().lines().size == 5
    expect read_file("later/diary.txt") == "58 climb unaided 72 394 rh a5 rf a6 lf a7 rh d5 lf d6\n"
  })
}

table Typed | line: Str {
  grip      | "rh a5"
  hint      | "hint"
  undo      | "undo"
  restart   | "restart"
  look      | "look"
}

// What keeps a save from working. Each can be mended.
type Trouble = denied | damaged | other_climb

fn make_trouble(trouble: Trouble?) {
  scenarios.main_host()
    .edit_disk(disk => disk.denied = if trouble == :denied { ["diary.txt"] } else { [] })
  write_file("diary.txt", match trouble {
    some(:damaged) => "oops\n"
    some(:other_climb) => nearly_down
    some(:denied) | none => on_ten
  })
}

type Turns = List<(Typed, Trouble?)> where it.size <= 5

test "stopping saves just what's unsaved, and ends with 1 only if it still can't" (
  turns: Turns,
  last_trouble: Trouble?,
  quits: Bool,
) with scenarios {
  set_time_limit(120s)
  with_game(() => {
    // A second game, whose saves all work, shows what there is to save.
    write_file("sound.txt", on_ten)
    (game, sound) = (open_game("58 --diary diary.txt"), open_game("58 --diary sound.txt"))
    var is_unsaved = false
    for (typed, trouble) in turns {
      make_trouble(trouble)
      before = read_file("sound.txt")
      expect ask(game, typed.line) == ask(sound, typed.line)
      if read_file("sound.txt") != before { is_unsaved = trouble is not none }
    }

    make_trouble(last_trouble)
    (untouched, complaints) = (read_file("diary.txt"), game.stderr().lines().size)
    for stopped in [game, sound] {
      if quits { stopped.type_text("quit\n") } else { stopped.close_input() }
    }

    failures = if is_unsaved and last_trouble is not none { 1 } else { 0 }
    expect game.wait_for_exit(1m) == failures and sound.wait_for_exit(1m) == 0
    expect game.stdout() == sound.stdout() and game.stderr().lines().size == complaints + failures
    expect read_file("diary.txt")
      == if is_unsaved and failures == 0 { read_file("sound.txt") } else { untouched }
  })
}

test "a descent that couldn't be saved isn't called a best" with scenarios {
  set_time_limit(120s)
  with_game(() => {
    result = run_command("5 --diary missing/diary.txt", input: as_typed("{direct} rh r2"))
    expect result.stdout.ends_with("could have done less.\nThis descent couldn't be saved.\n")
    expect result.exit_code == 1 and result.stderr.lines().size == 17
  })
}

test "if the save on the ground fails, the climb is still there to finish" with scenarios {
  with_game(() => {
    write_file("diary.txt", nearly_down)
    scenarios.set_disk_fault(:full)
    result = run_command("--diary diary.txt", input: "rh s3\n")
    expect result.exit_code == 1
      and result.stdout.ends_with("less.\nThis descent couldn't be saved.\n")
    expect read_file("diary.txt") == nearly_down and result.stderr.lines().size == 1
  })
}

test "a second game saves once the first is down, and never worsens its best" with scenarios {
  with_game(() => {
    write_file("diary.txt", nearly_down)
    (first, second) = (open_game("--diary diary.txt"), open_game("--diary diary.txt"))
    expect ask(first, "rh s3").ends_with("New best: 394, unaided.\n")
    expect ask(second, "diary").starts_with("Tree 58: 379 so far, par 394, unaided.\nNext")
    _ = ask(second, "hint")
    expect read_file("diary.txt") == "{down_at_par}58 climb hinted 379 394 {nearly}\n"
    expect ask(second, "rh s3").ends_with("Your best is still 394, unaided.\n")
    expect read_file("diary.txt") == down_at_par
  })
}

test "a second window doesn't wipe out the first one's climb" with scenarios {
  with_game(() => {
    second = open_game("58 --diary diary.txt")
    expect run_command("58 --diary diary.txt", input: "{as_typed(nearly)}quit\n").exit_code == 0
    expect ask(second, "hint").starts_with("Try rh a5.\nNext grip?")
    expect read_file("diary.txt") == nearly_down
    expect second.stderr()
      == "sloth: couldn't save the diary: this tree's climb was changed elsewhere\n"

    second.close_input()
    expect second.wait_for_exit(1m) == 1 and read_file("diary.txt") == nearly_down
  })
}

test "a descent is kept or compared, and leaves another game's climb where it is" with scenarios {
  with_game(() => {
    write_file("diary.txt", nearly_down)
    (first, second) = (open_game("--diary diary.txt"), open_game("--diary diary.txt"))
    expect run_command("--diary diary.txt", input: "undo\n").exit_code == 0
    other = read_file("diary.txt") else panic("no diary")

    expect ask(first, "rh s3").ends_with("New best: 394, unaided.\n")
    expect first.wait_for_exit(1m) == 0 and first.stderr() == ""
    expect read_file("diary.txt") == other + down_at_par

    _ = ask(second, "hint")
    expect second.stderr().contains("changed elsewhere")
    expect ask(second, "rh s3").ends_with("Your best is still 394, unaided.\n")
    expect second.wait_for_exit(1m) == 0 and read_file("diary.txt") == other + down_at_par
  })
}

test "a hand-written line with no moves is one that the game opened with" with scenarios {
  with_game(() => {
    write_file("diary.txt", "58 climb unaided 0 394\n")
    expect run_command("--diary diary.txt", input: "rh a5\n").exit_code == 0
    expect read_file("diary.txt") == "58 climb unaided 16 394 rh a5\n"
  })
}

test "of two games that first save one tree at once, one keeps its climb" with scenarios {
  set_time_limit(120s)
  with_game(() => {
    operation = each(1..=30)
    (first, second) = sim.pause_at_file_operation(
      operation,
      1m,
      () => run_command("58 --diary diary.txt", input: "rh a5\n"),
      _ => run_command("58 --diary diary.txt", input: "hint\n"),
    )

    // The one that came later either resumed the other's climb, or was told of it.
    expect read_file("diary.txt") == match (first.exit_code, second?.exit_code) {
      (0, none | some(1)) => "58 climb unaided 16 394 rh a5\n"
      (1, some(0)) => "58 climb hinted 0 394\n"
      (0, some(0)) => "58 climb hinted 16 394 rh a5\n"
      else => panic("neither game saved")
    }

    if operation == 30 { expect second is none }  // So no operation was left out.
  })
}

test "two games that save at once lose nothing" with scenarios {
  set_time_limit(120s)
  with_game(() => {
    write_file("diary.txt", on_ten + nearly_down)
    scenarios.check_concurrent(
      "58 --diary diary.txt",
      "59 --diary diary.txt",
      first_input: "rh s3\n",
      second_input: "lh a5\n",
    )
  })
}

test "a kill, a power cut or a failing disk leaves the diary as it was, or saved" with scenarios {
  set_time_limit(120s)
  with_game(() => {
    write_file("diary.txt", down_at_par + on_ten)

    // A second game that finds the move already made changes nothing, so it saves nothing. It isn't
    // meant to make a save durable that the first game reported as failed.
    scenarios.check_all_or_nothing(
      "58 --diary diary.txt",
      input: "rh a5\n",
      second_run_lasts: false,
    )
  })
}

test "practice checks the diary for damage, as a descent from the top does" with scenarios {
  set_time_limit(120s)
  with_game(() => {
    for line in ["7 climb unaided 13 455 rh c2\n", "Dear diary\n"] {
      write_file("diary.txt", hinted_best_on_five + line)
      result = run_command("7 --from f --diary diary.txt", input: "quit\n")
      expect result.exit_code == 2 and result.stdout == "" and result.stderr.contains("line 2")
    }
  })
}

test "each line gets its answer, in either case and by a command's short name" with scenarios {
  with_game(() => {
    result = run_command("58", input: "rh\nlh a2\nlh z9\njump\nRH A5\n\nu\nu\n?\nq\n")
    answers = """
      Effort 0 after 0 moves. Par is 394.
      Suppose that your right hand lets go.
      The tip of branch a sinks 5 cm.
      It can grip a5, for 16 effort.
      No: your right foot is already on a2.
      There's no such hold. Give a branch's letter and a number, like a2.
      That isn't a command. Try help.
      Effort 16 after 1 move. Par is 394.
      Your right hand closes on a5, for 16 effort.
      The tip of branch a sinks 13 cm.
      Effort 16 after 1 move. Par is 394.
      Effort 0 after 0 moves. Par is 394.
      There's no move to undo.
      {wording.help}
      It can wait another day.
      """

    expect result.exit_code == 0 and said(result) == answers.lines()
  })
}

test "a sloth that's stuck is told to undo, and then gets a grip for a hint" with scenarios {
  with_game(() => {
    result = run_command("15", input: "rh b1\nrf b2\nh\nundo\nhint\n")
    expect result.exit_code == 0
    expect said(result) == [
      "Effort 0 after 0 moves. Par is 370.",
      "Effort 18 after 1 move. Par is 370.",
      "Your right hand closes on b1, for 18 effort.",
      "The tip of branch a springs up 7 cm.",
      "Effort 36 after 2 moves. Par is 370.",
      "Your right foot closes on b2, for 18 effort.",
      "The tip of branch a springs up 3 cm.",
      "The tip of branch b sinks 1 cm.",
      "No limb can move. Type undo, restart or quit.",
      "There's no way down from here. Undo 1 move.",
      "No limb can move. Type undo, restart or quit.",
      "Effort 18 after 1 move. Par is 370.",
      "Try rh a4.",
    ]
  })
}

test "a resumed climb saves an undo and a new move, and none that's refused" with scenarios {
  with_game(() => {
    write_file("diary.txt", "58 climb unaided 64 394 rh a5 lh a6 lf a4 rf a7 lh d6\n")
    result = run_command("58 --diary diary.txt", input: "rh d4\nundo\nrh d5\nlh\nlh a1\ndiary\n")
    expect result.exit_code == 0
    expect said(result) == [
      "You wake where you left off.",
      "Effort 64 after 5 moves. Par is 394.",
      "No: settling onto d4 would stretch your left foot to 73 cm, past its 70.",
      "Effort 52 after 4 moves. Par is 394.",
      "Effort 65 after 5 moves. Par is 394.",
      "Your right hand closes on d5, for 13 effort.",
      "The tip of branch a springs up 2 cm.",
      "Letting go would stretch your left foot to 71 cm, past its 70.",
      "No: letting go would stretch your left foot to 71 cm, past its 70.",
      "Tree 58: 65 so far, par 394, unaided.",
    ]

    expect read_file("diary.txt") == "58 climb unaided 65 394 rh a5 lh a6 lf a4 rf a7 rh d5\n"
  })
}

test "a descent that ties with the best leaves just that best" with scenarios {
  with_game(() => {
    write_file("diary.txt", down_at_par + nearly_down)
    result = run_command("--diary diary.txt", input: "diary\nrh s3\nhelp\n")
    expect result.exit_code == 0
    expect said(result) == [
      "You wake where you left off.",
      "Effort 379 after 24 moves. Par is 394.",
      "Tree 58: best 394, par 394, unaided.",
      "Tree 58: 379 so far, par 394, unaided.",
      "Effort 394 after 25 moves. Par is 394.",
      "Your right hand closes on s3, for 15 effort.",
      "The ground! You do what you came for. No sloth could have done less.",
      "Your best is still 394, unaided.",
    ]

    expect read_file("diary.txt") == down_at_par
  })
}

test "a hand-written line with no moves or newline resumes at the top" with scenarios {
  with_game(() => {
    write_file("diary.txt", "58 climb unaided 0 394")
    result = run_command("--diary diary.txt", input: "diary\nundo\nrh a5\ndiary\n")
    expect result.exit_code == 0
    expect said(result) == [
      "You wake where you left off.",
      "Effort 0 after 0 moves. Par is 394.",
      "Tree 58: 0 so far, par 394, unaided.",
      "There's no move to undo.",
      "Effort 16 after 1 move. Par is 394.",
      "Your right hand closes on a5, for 16 effort.",
      "The tip of branch a sinks 13 cm.",
      "Tree 58: 16 so far, par 394, unaided.",
    ]

    expect read_file("diary.txt") == "58 climb unaided 16 394 rh a5\n"
  })
}

test "a repeated line for another tree keeps the game from starting" with scenarios {
  with_game(() => {
    contents = "{on_seven}7 best hinted 1 1 lh r1\n7 climb hinted 0 455\n"
    write_file("diary.txt", contents)
    result = run_command("58 --diary diary.txt", input: "quit\n")
    expect result.exit_code == 2 and result.stdout == "" and result.stderr.contains("line 3")
    expect read_file("diary.txt") == contents
  })
}
