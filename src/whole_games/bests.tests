// Which descent is kept as a tree's best.
import server/scenarios { read_file, run_command, write_file }
import ./diary_lines {
  direct, down_at_par, hinted_best_on_five, nearly_down, on_seven, on_ten, roundabout,
  unaided_best_on_five,
}
import ./helpers { said, with_game }

test "an unaided descent beats a hinted one that took less effort" with scenarios {
  set_time_limit(120s)
  with_game(() => {
    write_file("diary.txt", "{on_ten}5 climb unaided 291 285 {roundabout}\n{hinted_best_on_five}")
    result = run_command("5 --diary diary.txt", input: "lh r2\n")
    expect result.exit_code == 0
    expect result.stdout.ends_with("That's 31 over par.\nNew best: 316, unaided.\n")
    expect read_file("diary.txt") == on_ten + unaided_best_on_five

    next = run_command("--diary diary.txt").stdout
    expect next.starts_with("THE SLOTH GOES DOWN (tree 10)\n")
    expect next.contains("\nEffort 31 after 2 moves. Par is 431.\n")
  })
}

test "a hint before the last move keeps a descent from beating an unaided one" with scenarios {
  with_game(() => {
    kept = unaided_best_on_five + on_seven
    write_file("diary.txt", "{kept}5 climb unaided 260 285 {direct}\n")
    result = run_command("--diary diary.txt", input: "hint\nrh r2\n")
    expect result.exit_code == 0
    expect result.stdout.ends_with("could have done less.\nYour best is still 316, unaided.\n")
    expect read_file("diary.txt") == kept
  })
}

test "a descent that ties with the best leaves just that best" with scenarios {
  with_game(() => {
    write_file("diary.txt", down_at_par + nearly_down)
    result = run_command("--diary diary.txt", input: "diary\nrh s3\nhelp\n")
    expect result.exit_code == 0
    expect said(result) == [
      "You wake where you left off.",
      "Effort 379 after 24 moves. Par is 394.",
      "Tree 58: best 394, par 394, unaided.",
      "Tree 58: 379 so far, par 394, unaided.",
      "Effort 394 after 25 moves. Par is 394.",
      "Your right hand closes on s3, for 15 effort.",
      "The ground! You do what you came for. No sloth could have done less.",
      "Your best is still 394, unaided.",
    ]

    expect read_file("diary.txt") == down_at_par
  })
}
