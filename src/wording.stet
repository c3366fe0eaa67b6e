// What the game says to the player. No text here ends with a newline.
import ./climb { Climb, Hint }
import ./diary { Diary }
import ./diary_file { Outcome }
import ./moves { Move, Refusal, Strain }
import ./opening { Opening }
import ./picture
import ./pose { Limb, Pose, weight }
import ./tree { Tree }

pub fn welcome(seed: u64) -> Text {
  """
    THE SLOTH GOES DOWN (tree {seed})
    It's that day of the week. Get a claw to a root, r or s, one limb at a time.
    You weigh {weight.with_commas()} g, and branches bend: === is stiff, --- springy, ~~~ whippy.
    """
}

// All that's printed before the first prompt.
pub fn greeting(opening: Opening) -> Text {
  remark: Text = match opening.origin {
    :top => ""
    :saved_climb => "You wake where you left off.\n"
    :practice(branch) => "You practice from branch {Char(branch)}.\n"
  }

  "{welcome(opening.seed)}\n{remark}{scene(opening.climb)}"
}

pub const help: Text = """
  lh c3    move a limb (lh, rh, lf or rf) to hold 3 on branch c
  lh       see the tree as it would be if that limb let go, and each grip's cost
  hint     ask for the best next grip (or h)
  undo     take back a move, and its effort (or u)
  restart  go back to the top, or in practice to your starting branch
  look     draw the tree again (or an empty line)
  diary    list your best descents and unfinished climbs
  quit     stop (or q)

  A branch sinks more the further out you hang, and springs back as you leave it.
  === is stiff, --- is springy and ~~~ is whippy.
  A claw carries more if it's high up, and if it's near the middle of your body.
  A move costs 1 for each 10 cm that the claw travels, and 1 for each kilogram
  on your hardest-working claw meanwhile. Par is the least that gets you down.

  Start with --diary FILE to come back to a climb, and keep each tree's best.
  A hint marks a climb until you restart. An unaided descent beats a hinted one.

  Start with --from d to practice from branch d, or from another by its letter.
  Par is then counted from there. Practice never changes your diary.
  """

// The tree, each limb's state and choices, and the effort so far.
pub fn scene(climb: Climb) -> Text {
  pose = climb.now.pose
  choices = moves.allowed(climb.puzzle.tree, pose.stance)
  offered = if climb.is_down() { choices[..0] } else { choices[..] }

  var lines: List<Text> = [picture.draw(climb.puzzle.tree, pose, offered.map(move => move.hold))]
  for limb in Limb.all {
    names = offered.filter(move => move.limb == limb).map(move => move.hold.name()).join(" ")
    lines.push(limb_state(pose, limb) + if names.is_empty() { "" } else { "  -> {names}" })
  }

  made = climb.past.size.with_noun("move", "moves")
  lines.push("Effort {climb.now.effort} after {made}. Par is {climb.puzzle.par()}.")
  lines.join("\n")
}

fn limb_state(pose: Pose, limb: Limb) -> Text {
  hold = pose.stance[Int(limb)]
  load = pose.loads[Int(limb)].with_commas().pad_start(5)
  stretch = "{pose.stretch_to(hold)}".pad_start(2)
  "{limb.code} {limb.title.pad_end(10)} on {hold.name()}  {load} g  {stretch}/{limb.reach} cm"
}

// The tree as it would be if `limb` let go, which is when its reach is measured.
pub fn preview(climb: Climb, limb: Limb) -> Text {
  tree = climb.puzzle.tree
  stance = climb.now.pose.stance
  reaching = Pose(stance, limb)
  if moves.strain(reaching) is some(strain) { return "Letting go {overstretches(strain)}." }

  choices = moves.allowed(tree, stance).filter(move => move.limb == limb)
  var lines: List<Text> = [
    picture.draw(tree, reaching, choices.map(move => move.hold)),
    "Suppose that your {limb.title} lets go.",
  ]
  lines += bending(tree, climb.now.pose, reaching)
  for move in choices {
    lines.push("It can grip {move.hold.name()}, for {moves.effort(stance, move)} effort.")
  }

  if choices.is_empty() { lines.push("It has nowhere else to go.") }
  lines.join("\n")
}

pub fn prompt(climb: Climb) -> Text {
  example = moves.allowed(climb.puzzle.tree, climb.now.pose.stance).first()
    else return "No limb can move. Type undo, restart or quit."

  "Next grip? Type one like \"{example.name()}\", or hint, undo, help or quit."
}

pub fn moved(move: Move, effort: Int) -> Text {
  "Your {move.limb.title} closes on {move.hold.name()}, for {effort} effort."
}

// A line for each branch whose tip has moved.
pub fn bending(tree: Tree, before: Pose, after: Pose) -> List<Text> {
  tree.holds.chunks_by(hold => hold.branch).filter_map(branch => {
    tip = branch[branch.size - 1]
    rise = after.place(tip).y - before.place(tip).y
    if rise == 0 { return none }
    verb = if rise > 0 { "springs up" } else { "sinks" }
    "The tip of branch {Char(tip.branch)} {verb} {rise.abs()} cm."
  })
}

pub fn refused(move: Move, refusal: Refusal) -> Text {
  hold = move.hold.name()
  match refusal {
    :taken(limb) => "No: your {limb.title} is already on {hold}."
    :cannot_let_go(strain) => "No: letting go {overstretches(strain)}."
    :out_of_reach(strain) => "No: reaching {hold} {overstretches(strain)}."
    :cannot_hold(strain) => "No: settling onto {hold} {overstretches(strain)}."
  }
}

fn overstretches(strain: Strain) -> Text {
  "would stretch your {strain.limb.title} to {strain.stretch} cm, past its {strain.limb.reach}"
}

pub fn advice(hint: Hint) -> Text {
  match hint {
    :grip(move) => "Try {move.name()}."
    :go_back(count) => "There's no way down from here. Undo {count.with_noun("move", "moves")}."
  }
}

pub fn arrival(climb: Climb) -> Text {
  over = climb.now.effort - climb.puzzle.par()
  verdict = if over == 0 { "No sloth could have done less." } else { "That's {over} over par." }
  "The ground! You do what you came for. {verdict}"
}

pub fn standing(outcome: Outcome) -> Text {
  match outcome {
    :saved(:new_best(best)) => "New best: {best.effort}, {best.aid.name}."
    :saved(:old_best(best)) => "Your best is still {best.effort}, {best.aid.name}."
    :unsaved => "This descent couldn't be saved."
  }
}

// By rising seed, with a best before a climb.
pub fn listing(diary: read Diary?) -> Text {
  kept = diary else return "You have no diary. Start with --diary FILE to keep one."
  if kept.records.is_empty() { return "Your diary is empty." }

  headings = kept.records.keys().sorted_by(heading => (heading.seed, heading.kind == :climb))
  lines = headings.map(heading => {
    record = kept.records[heading]
    effort = match heading.kind {
      :best => "best {record.effort}"
      :climb => "{record.effort} so far"
    }

    "Tree {heading.seed}: {effort}, par {record.par}, {record.aid.name}."
  })

  lines.join("\n")
}
