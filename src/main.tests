// Starts, plays and stops the real main. whole_games/ does the same for each rule of the diary and
// of practice.
import server/scenarios { CommandResult, run_command, start_command }
import ./whole_games/helpers { said, with_game }

test "the game stops at quit, or at the end of its input" with scenarios {
  set_time_limit(120s)
  with_game(() => {
    opening = run_command("1")
    expect opening.exit_code == 0 and opening.stdout.starts_with("THE SLOTH GOES DOWN (tree 1)\n")
    expect run_command("1", input: "quit\nhelp\n")
      == CommandResult { stdout: opening.stdout + "It can wait another day.\n" }
  })
}

test "each line gets its answer, in either case and by a command's short name" with scenarios {
  with_game(() => {
    result = run_command("58", input: "rh\nlh a2\nlh z9\njump\nRH A5\n\nu\nu\n?\nq\n")
    answers = """
      Effort 0 after 0 moves. Par is 394.
      Suppose that your right hand lets go.
      The tip of branch a sinks 5 cm.
      It can grip a5, for 16 effort.
      No: your right foot is already on a2.
      There's no such hold. Give a branch's letter and a number, like a2.
      That isn't a command. Try help.
      Effort 16 after 1 move. Par is 394.
      Your right hand closes on a5, for 16 effort.
      The tip of branch a sinks 13 cm.
      Effort 16 after 1 move. Par is 394.
      Effort 0 after 0 moves. Par is 394.
      There's no move to undo.
      {wording.help}
      It can wait another day.
      """

    expect result.exit_code == 0 and said(result) == answers.lines()
  })
}

test "a sloth that's stuck is told to undo, and then gets a grip for a hint" with scenarios {
  with_game(() => {
    result = run_command("15", input: "rh b1\nrf b2\nh\nundo\nhint\n")
    expect result.exit_code == 0
    expect said(result) == [
      "Effort 0 after 0 moves. Par is 370.",
      "Effort 18 after 1 move. Par is 370.",
      "Your right hand closes on b1, for 18 effort.",
      "The tip of branch a springs up 7 cm.",
      "Effort 36 after 2 moves. Par is 370.",
      "Your right foot closes on b2, for 18 effort.",
      "The tip of branch a springs up 3 cm.",
      "The tip of branch b sinks 1 cm.",
      "No limb can move. Type undo, restart or quit.",
      "There's no way down from here. Undo 1 move.",
      "No limb can move. Type undo, restart or quit.",
      "Effort 18 after 1 move. Par is 370.",
      "Try rh a4.",
    ]
  })
}

test "a random tree can be played again by the seed that it shows" with scenarios {
  set_time_limit(120s)
  with_game(() => {
    first = run_command("")
    title = first.stdout.lines()[0]
    expect run_command(title.trim_prefix("THE SLOTH GOES DOWN (tree ").trim_suffix(")")) == first
  })
}

test "a seed has to be a whole number that fits in 64 bits" with scenarios {
  with_game(() => {
    for seed in ["oak", "-1", "1.5", "18446744073709551616", "1 2"] {
      result = run_command(seed)
      expect result.exit_code == 2 and result.stdout == ""
    }
  })
}

test "a reader that goes away ends the game with 141" with scenarios {
  with_game(() => {
    process = start_command("1")
    process.close_output()
    expect process.wait_for_exit(1m) == 141
  })
}
