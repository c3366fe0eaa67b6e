// What a game says, keeps and tries again when a save fails.
import server/scenarios { read_file, run_command, write_file }
import ./diary_lines { direct, down_at_par, nearly, nearly_down, on_ten }
import ./helpers { as_typed, ask, open_game, with_game }

table Typed | line: Str {
  grip      | "rh a5"
  hint      | "hint"
  undo      | "undo"
  restart   | "restart"
  look      | "look"
}

// What keeps a save from working. Each can be mended.
type Trouble = denied | damaged | other_climb

fn make_trouble(trouble: Trouble?) {
  denied: List<Text> = if trouble == :denied { ["diary.txt"] } else { [] }
  scenarios.main_host().edit_disk(disk => disk.denied = denied)
  write_file("diary.txt", match trouble {
    some(:damaged) => "oops\n"
    some(:other_climb) => nearly_down
    some(:denied) | none => on_ten
  })
}

type Turns = List<(Typed, Trouble?)> where it.size <= 5

test "a game whose last save failed plays on, and ends with 1" with scenarios {
  with_game(() => {
    result = run_command("7 --diary missing/diary.txt", input: "hint\nquit\n")
    expect result.exit_code == 1 and result.stdout == run_command("7", input: "hint\nquit\n").stdout
    expect result.stderr.lines().all(line => line.starts_with("sloth: couldn't save the diary: "))
    expect result.stderr.lines().size == 2
  })
}

test "quit saves a climb whose folder was made too late" with scenarios {
  with_game(() => {
    game = open_game("58 --diary later/diary.txt")
    for line in as_typed(nearly).lines()[..5] { _ = ask(game, line) }
    write_file("later/other", "")
    expect ask(game, "quit") == "It can wait another day.\n"
    expect game.wait_for_exit(1m) == 0 and game.stderr().lines().size == 5
    expect read_file("later/diary.txt") == "58 climb unaided 72 394 rh a5 rf a6 lf a7 rh d5 lf d6\n"
  })
}

test "stopping saves just what's unsaved, and ends with 1 only if it still can't" (
  turns: Turns,
  last_trouble: Trouble?,
  quits: Bool,
) with scenarios {
  with_game(() => {
    // A second game, whose saves all work, shows what there is to save.
    write_file("sound.txt", on_ten)
    (game, sound) = (open_game("58 --diary diary.txt"), open_game("58 --diary sound.txt"))
    var is_unsaved = false
    for (typed, trouble) in turns {
      make_trouble(trouble)
      before = read_file("sound.txt")
      expect ask(game, typed.line) == ask(sound, typed.line)
      if read_file("sound.txt") != before { is_unsaved = trouble is not none }
    }

    make_trouble(last_trouble)
    (untouched, complaints) = (read_file("diary.txt"), game.stderr().lines().size)
    for stopped in [game, sound] {
      if quits { stopped.type_text("quit\n") } else { stopped.close_input() }
    }

    failures = if is_unsaved and last_trouble is not none { 1 } else { 0 }
    expect game.wait_for_exit(1m) == failures and sound.wait_for_exit(1m) == 0
    expect game.stdout() == sound.stdout() and game.stderr().lines().size == complaints + failures
    expect read_file("diary.txt")
      == if is_unsaved and failures == 0 { read_file("sound.txt") } else { untouched }
  })
}

test "a descent that couldn't be saved isn't called a best" with scenarios {
  with_game(() => {
    result = run_command("5 --diary missing/diary.txt", input: as_typed("{direct} rh r2"))
    expect result.stdout.ends_with("could have done less.\nThis descent couldn't be saved.\n")
    expect result.exit_code == 1 and result.stderr.lines().size == 17
  })
}

test "if the save on the ground fails, the climb is still there to finish" with scenarios {
  with_game(() => {
    write_file("diary.txt", nearly_down)
    scenarios.set_disk_fault(:full)
    result = run_command("--diary diary.txt", input: "rh s3\n")
    expect result.exit_code == 1
      and result.stdout.ends_with("less.\nThis descent couldn't be saved.\n")
    expect read_file("diary.txt") == nearly_down and result.stderr.lines().size == 1
  })
}

test "a kill, a power cut or a failing disk leaves the diary as it was, or saved" with scenarios {
  with_game(() => {
    write_file("diary.txt", down_at_par + on_ten)

    // A second game that finds the move already made changes nothing, so it saves nothing. It isn't
    // meant to make a save durable that the first game reported as failed.
    scenarios.check_all_or_nothing(
      "58 --diary diary.txt",
      input: "rh a5\n",
      second_run_lasts: false,
    )
  })
}
