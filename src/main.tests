// These tests run the real main on a simulated machine.
import server/scenarios { CommandResult, run_command, start_command }

fn with_game(scene: fn()) { scenarios.run(main, autostart: false, scene) }

test "the game stops at quit, or at the end of its input" with scenarios {
  set_time_limit(120s)
  with_game(() => {
    opening = run_command("1")
    expect opening.exit_code == 0 and opening.stdout.starts_with("THE SLOTH GOES DOWN (tree 1)\n")
    expect run_command("1", input: "quit\nhelp\n")
      == CommandResult { stdout: opening.stdout + "It can wait another day.\n" }
  })
}

test "a random tree can be played again by the seed that it shows" with scenarios {
  set_time_limit(120s)
  with_game(() => {
    first = run_command("")
    title = first.stdout.lines()[0]
    expect run_command(title.trim_prefix("THE SLOTH GOES DOWN (tree ").trim_suffix(")")) == first
  })
}

test "a seed has to be a whole number that fits in 64 bits" with scenarios {
  with_game(() => {
    for seed in ["oak", "-1", "1.5", "18446744073709551616", "1 2"] {
      result = run_command(seed)
      expect result.exit_code == 2 and result.stdout == ""
    }
  })
}

test "a reader that goes away ends the game with 141" with scenarios {
  set_time_limit(120s)
  with_game(() => {
    process = start_command("1")
    process.close_output()
    expect process.wait_for_exit(1m) == 141
  })
}
