import random
import ./diary_text
import ./pose { Pose }
import ./puzzle { Puzzle }
import ./samples { branch, climb_from, small_climb, stance, tree_seven }
import ./selection
import ./tree { Tree }

// Returns the reply to the last of these lines, which commas separate.
fn play(edit climb: Climb, typed: Str) -> Reply {
  var reply = Reply { text: "" }
  for line in typed.split(',') { reply = respond(edit climb, line) }
  reply
}

fn reply_to(typed: Str) -> Reply {
  var climb = small_climb()
  play(edit climb, typed)
}

test "a move redraws the tree, and reports the loads, the effort and the bending" {
  expect reply_to("lh a5").text.lines() == [
    `                                    &&&&&&&`,
    `                                  &&&&\|/&&&&`,
    `                                      |#|a1~~`,
    `                                      |#|    LF~~RF~~RH~LH~~`,
    `                                      |#|      \__(-.-)_/   a6~~~7 a`,
    `                                      |#|`,
    `                                      |#|`,
    `                                      |#|`,
    `                                      |#|`,
    `_____________________________________/###\1___2___3___4__5___6___7 r___________`,
    `lh left hand  on a5  1,322 g  47/80 cm  -> a1`,
    `rh right hand on a4  1,679 g  22/80 cm  -> a6`,
    `lf left foot  on a2  1,322 g  52/70 cm  -> a6`,
    `rf right foot on a3  1,677 g  27/70 cm`,
    `Effort 16 after 1 move. Par is 63.`,
    `Your left hand closes on a5, for 16 effort.`,
    `The tip of branch a sinks 14 cm.`,
  ]
}

test "a line that can't be followed gets a reason" {
  expect reply_to("lh a2") == Reply { text: "No: your left foot is already on a2." }
  expect reply_to("lh r3").text
    == "No: reaching r3 would stretch your left hand to 103 cm, past its 80."
  expect reply_to("lh z9").text.starts_with("There's no such hold.")
  expect reply_to("jump").text == "That isn't a command. Try help."
  expect reply_to("undo").text == "There's no move to undo."
}

test "undo and restart draw the earlier scene again" {
  expect reply_to("lh a5, lf a6, undo") == reply_to("lh a5, look")
  expect reply_to("lh a5, lf a6, restart") == reply_to("look")
}

test "the game ends on the ground, and compares the effort with par" {
  best = small_climb().puzzle.descent.map(move => move.name()).join(",")
  (direct, wandering) = (reply_to(best), reply_to("lh a5, lh a1, {best}"))
  expect direct.is_last and direct.text.ends_with("No sloth could have done less.")
  expect wandering.is_last and wandering.text.ends_with("That's 32 over par.")
}

test "a hint names a move, and doesn't make it" {
  expect reply_to("hint") == Reply { text: "Try {small_climb().puzzle.descent[0].name()}." }
  expect reply_to("hint, look") == reply_to("look")
}

test "a hint marks the climb, which a restart clears and an undo doesn't" {
  var climb = small_climb()
  _ = play(edit climb, "lh a5, lf, lh a2, look, help")
  expect climb.aid == :unaided
  _ = play(edit climb, "hint, lf a6, undo, undo")
  expect climb.aid == :hinted
  _ = play(edit climb, "restart")
  expect climb.aid == :unaided
}

test "the route has the moves that were made and not undone" {
  var climb = small_climb()
  _ = play(edit climb, "lh a5, lh a2, rh a6, undo, lf a6")
  expect climb.route.map(move => move.name()) == ["lh a5", "lf a6"]
}

test "a preview shows a limb's choices, and changes nothing" {
  shown = reply_to("lh").text
  expect not shown.contains("LH") and shown.ends_with("It can grip a5, for 16 effort.")
  expect reply_to("rh").text.contains("The tip of branch a springs up")
  expect reply_to("rh").text.ends_with("It has nowhere else to go.")
  expect reply_to("lh, look") == reply_to("look")
}

test "a limb that can't let go says which other would be overstretched" {
  tree = Tree {
    holds: branch('a', 220, :stiff) + branch('b', 100, :whippy) + branch('r', 0, :root),
  }

  var climb = climb_from(tree, "b5 a6 a5 b6")
  reason = "would stretch your left foot to 71 cm, past its 70."
  expect play(edit climb, "rh").text == "Letting go {reason}"
  expect play(edit climb, "rh b4").text == "No: letting go {reason}"
}

fn check_pictures_while_wandering(puzzle: Puzzle, seed: u64, turns: Int) {
  var climb = Climb(puzzle), rng = random.new(seed)
  for _ in 0..turns {
    choice = rng.choice(moves.allowed(climb.puzzle.tree, climb.now.pose.stance))
    typed = if not climb.is_down() and choice is some(move) {
      "{move.limb.code}, {move.name()}"
    } else {
      "restart"
    }

    shown = play(edit climb, typed).text
    expect ["(-.-)", "LH", "RH", "LF", "RF"].all(part => shown.contains(part))
  }
}

test "wherever a player wanders, the picture shows the sloth's face and all four claws" {
  set_time_limit(120s)
  seed = u64(each(0..3))
  check_pictures_while_wandering(selection.puzzle_for(seed), seed, 500)
}

test "the picture shows them wherever a player wanders in practice, too" {
  set_time_limit(120s)
  puzzle = Puzzle.from_branch(tree_seven(), each('b', 'd', 'e', 'f', 'i'))
  check_pictures_while_wandering(puzzle, 7, 200)
}

test "help says that a claw's load depends on the middle, and not just on its height" {
  pose = Pose(stance(tree_seven(), "a1 a4 a2 a3"))
  expect pose.stance[1].y > pose.stance[2].y and pose.loads[1] < pose.loads[2]
  expect reply_to("help").text.contains("near the middle")
}

test "diary lists the trees by rising seed, with a best before a climb" {
  var climb = small_climb()
  diary =
    diary_text.parse("10 climb unaided 31 431\n5 climb unaided 291 285\n5 best hinted 285 285\n")
  expect respond(edit climb, "diary", diary).text.lines() == [
    "Tree 5: best 285, par 285, hinted.",
    "Tree 5: 291 so far, par 285, unaided.",
    "Tree 10: 31 so far, par 431, unaided.",
  ]

  expect respond(edit climb, "Diary", Diary()) == Reply { text: "Your diary is empty." }
  expect reply_to("diary").text == "You have no diary. Start with --diary FILE to keep one."
}

expect reply_to("help").text.contains(each("\ndiary ", "--diary FILE"))

test "help explains practice, and what restart does in it" {
  help = reply_to("help").text
  expect help.contains("--from d to practice") and help.lines().all(line => line.size <= 80)
  expect help.lines().has("restart  go back to the top, or in practice to your starting branch")
}
