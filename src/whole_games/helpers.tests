// Runs the real main on a simulated machine, and reads what it prints.
import server/scenarios { CommandResult, HostProcess, start_command }
import /src/climb { Climb }
import /src/main
import /src/wording

// Growing a tree takes most of a test's time, so one that grows several slow ones needs more than
// the usual 30 s to be safe. Stet only takes `set_time_limit` in the test's own block.
pub fn with_game(scene: fn()) { scenarios.run(main.main, autostart: false, scene) }

// Starts a game, and waits for its first prompt.
pub fn open_game(arguments: Str) -> HostProcess {
  game = start_command(arguments)
  expect scenarios.becomes_true(1m, () => game.stdout().contains("Next grip?"))
  game
}

// Types a line, and returns the reply as soon as it's printed.
pub fn ask(game: HostProcess, line: Str) -> Text {
  seen = game.stdout().size
  game.type_text("{line}\n")
  expect scenarios.becomes_true(1m, () => game.stdout().size > seen)
  game.stdout()[seen..]
}

// What a player types to make these moves.
pub fn as_typed(grips: Str) -> Text {
  grips.words().list().chunks(2).map(words => words.join(" ") + "\n").join("")
}

pub fn screen(climb: Climb) -> Text { "{wording.scene(climb)}\n{wording.prompt(climb)}\n" }

// What the game said after its welcome, without the pictures, the limbs' lines and the usual
// prompt.
pub fn said(result: CommandResult) -> List<Str> {
  result.stdout.lines()[3..].filter(line => {
    is_drawn = line.starts_with(" ") or line.contains("|#|") or line.contains("/###\\")
    not is_drawn and not line.contains(" g  ") and not line.starts_with("Next grip?")
  })
}

// What the command `diary` printed.
pub fn listed(result: CommandResult) -> List<Str> {
  result.stdout.lines().filter(line => line.starts_with("Tree ") or line.contains(" diary"))
}
