// Each change to a climb is saved, and the next game resumes from there.
import server/scenarios { CommandResult, read_file, run_command, write_file }
import /src/samples { climb_from, tree_seven }
import /src/session
import /src/wording
import ./helpers { ask, listed, open_game, said, screen, with_game }

test "a climb is saved, resumed, undone and restarted" with scenarios {
  set_time_limit(120s)
  with_game(() => {
    typed = "rh c2\nhint\nquit\n"
    first = run_command("7 --diary diary.txt", input: typed)
    expect first == run_command("7", input: typed)
    expect read_file("diary.txt") == "7 climb hinted 14 455 rh c2\n"

    var climb = climb_from(tree_seven(), "a1 a4 a2 a3")
    top = screen(climb)
    _ = session.respond(edit climb, "rh c2")
    expected = "{wording.welcome(7)}\nYou wake where you left off.\n{screen(climb)}{top}"
    expect run_command("--diary diary.txt", input: "undo\n") == CommandResult { stdout: expected }
    expect read_file("diary.txt") == "7 climb hinted 0 455\n"

    expect run_command("--diary diary.txt", input: "restart\n").exit_code == 0
    expect read_file("diary.txt") == ""
  })
}

test "a resumed climb saves an undo and a new move, and none that's refused" with scenarios {
  with_game(() => {
    write_file("diary.txt", "58 climb unaided 64 394 rh a5 lh a6 lf a4 rf a7 lh d6\n")
    result = run_command("58 --diary diary.txt", input: "rh d4\nundo\nrh d5\nlh\nlh a1\ndiary\n")
    expect result.exit_code == 0
    expect said(result) == [
      "You wake where you left off.",
      "Effort 64 after 5 moves. Par is 394.",
      "No: settling onto d4 would stretch your left foot to 73 cm, past its 70.",
      "Effort 52 after 4 moves. Par is 394.",
      "Effort 65 after 5 moves. Par is 394.",
      "Your right hand closes on d5, for 13 effort.",
      "The tip of branch a springs up 2 cm.",
      "Letting go would stretch your left foot to 71 cm, past its 70.",
      "No: letting go would stretch your left foot to 71 cm, past its 70.",
      "Tree 58: 65 so far, par 394, unaided.",
    ]

    expect read_file("diary.txt") == "58 climb unaided 65 394 rh a5 lh a6 lf a4 rf a7 rh d5\n"
  })
}

test "a change is saved before its reply is printed, even on a slow disk" with scenarios {
  with_game(() => {
    game = open_game("58 --diary diary.txt")
    scenarios.set_disk_fault(:slow(5s))
    _ = ask(game, "rh a5")
    scenarios.power_loss()
    expect read_file("diary.txt") == "58 climb unaided 16 394 rh a5\n"
  })
}

test "a hand-written line with no moves or newline resumes at the top" with scenarios {
  with_game(() => {
    write_file("diary.txt", "58 climb unaided 0 394")
    result = run_command("--diary diary.txt", input: "diary\nundo\nrh a5\ndiary\n")
    expect result.exit_code == 0
    expect said(result) == [
      "You wake where you left off.",
      "Effort 0 after 0 moves. Par is 394.",
      "Tree 58: 0 so far, par 394, unaided.",
      "There's no move to undo.",
      "Effort 16 after 1 move. Par is 394.",
      "Your right hand closes on a5, for 16 effort.",
      "The tip of branch a sinks 13 cm.",
      "Tree 58: 16 so far, par 394, unaided.",
    ]

    expect read_file("diary.txt") == "58 climb unaided 16 394 rh a5\n"
  })
}

test "a hand-written line with no moves is one that the game opened with" with scenarios {
  with_game(() => {
    write_file("diary.txt", "58 climb unaided 0 394\n")
    expect run_command("--diary diary.txt", input: "rh a5\n").exit_code == 0
    expect read_file("diary.txt") == "58 climb unaided 16 394 rh a5\n"
  })
}

test "diary lists what was last read or saved, and not what couldn't be saved" with scenarios {
  set_time_limit(120s)
  with_game(() => {
    empty = "Your diary is empty."
    expect listed(run_command("7 --diary diary.txt", input: "diary\nrh c2\nhint\nquit\n"))
      == [empty]
    expect listed(run_command("--diary diary.txt", input: "diary\nundo\ndiary\nrestart\ndiary\n"))
      == ["Tree 7: 14 so far, par 455, hinted.", "Tree 7: 0 so far, par 455, hinted.", empty]
    expect listed(run_command("7 --diary missing/diary.txt", input: "hint\ndiary\n")) == [empty]
    expect listed(run_command("7", input: "diary\nquit\n"))
      == ["You have no diary. Start with --diary FILE to keep one."]
  })
}
