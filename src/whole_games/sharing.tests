// Games that run at once, and share a diary.
import sim
import server/scenarios { read_file, run_command, write_file }
import ./diary_lines { down_at_par, nearly, nearly_down, on_ten }
import ./helpers { as_typed, ask, open_game, with_game }

test "a second window doesn't wipe out the first one's climb" with scenarios {
  with_game(() => {
    second = open_game("58 --diary diary.txt")
    expect run_command("58 --diary diary.txt", input: "{as_typed(nearly)}quit\n").exit_code == 0
    expect ask(second, "hint").starts_with("Try rh a5.\nNext grip?")
    expect read_file("diary.txt") == nearly_down
    expect second.stderr()
      == "sloth: couldn't save the diary: this tree's climb was changed elsewhere\n"

    second.close_input()
    expect second.wait_for_exit(1m) == 1 and read_file("diary.txt") == nearly_down
  })
}

test "a descent is kept or compared, and leaves another game's climb where it is" with scenarios {
  with_game(() => {
    write_file("diary.txt", nearly_down)
    (first, second) = (open_game("--diary diary.txt"), open_game("--diary diary.txt"))
    expect run_command("--diary diary.txt", input: "undo\n").exit_code == 0
    other = read_file("diary.txt") else panic("no diary")

    expect ask(first, "rh s3").ends_with("New best: 394, unaided.\n")
    expect first.wait_for_exit(1m) == 0 and first.stderr() == ""
    expect read_file("diary.txt") == other + down_at_par

    _ = ask(second, "hint")
    expect second.stderr().contains("changed elsewhere")
    expect ask(second, "rh s3").ends_with("Your best is still 394, unaided.\n")
    expect second.wait_for_exit(1m) == 0 and read_file("diary.txt") == other + down_at_par
  })
}

test "a second game saves once the first is down, and never worsens its best" with scenarios {
  with_game(() => {
    write_file("diary.txt", nearly_down)
    (first, second) = (open_game("--diary diary.txt"), open_game("--diary diary.txt"))
    expect ask(first, "rh s3").ends_with("New best: 394, unaided.\n")
    expect ask(second, "diary").starts_with("Tree 58: 379 so far, par 394, unaided.\nNext")
    _ = ask(second, "hint")
    expect read_file("diary.txt") == "{down_at_par}58 climb hinted 379 394 {nearly}\n"
    expect ask(second, "rh s3").ends_with("Your best is still 394, unaided.\n")
    expect read_file("diary.txt") == down_at_par
  })
}

test "of two games that first save one tree at once, one keeps its climb" with scenarios {
  with_game(() => {
    operation = each(1..=30)
    (first, second) = sim.pause_at_file_operation(
      operation,
      1m,
      () => run_command("58 --diary diary.txt", input: "rh a5\n"),
      _ => run_command("58 --diary diary.txt", input: "hint\n"),
    )

    // The one that came later either resumed the other's climb, or was told of it.
    expect read_file("diary.txt") == match (first.exit_code, second?.exit_code) {
      (0, none | some(1)) => "58 climb unaided 16 394 rh a5\n"
      (1, some(0)) => "58 climb hinted 0 394\n"
      (0, some(0)) => "58 climb hinted 16 394 rh a5\n"
      else => panic("neither game saved")
    }

    if operation == 30 { expect second is none }  // So no operation was left out.
  })
}

test "two games that save at once lose nothing" with scenarios {
  with_game(() => {
    write_file("diary.txt", on_ten + nearly_down)
    scenarios.check_concurrent(
      "58 --diary diary.txt",
      "59 --diary diary.txt",
      first_input: "rh s3\n",
      second_input: "lh a5\n",
    )
  })
}
