// Answers each line that the player types.
import ./climb { Aid, Climb }
import ./commands
import ./diary { Diary }
import ./moves { Move }
import ./pose { Limb }
import ./wording

pub data Reply { text: Text, is_last: Bool = false }

pub fn respond(edit climb: Climb, line: Str, diary: read Diary? = none) -> Reply {
  spec typed = commands.parse(line)
  spec stance = (old climb).now.pose.stance

  // Only a grip, an undo or a restart moves the sloth, so hints and previews are free.
  claim typed is some(:grip(_, _) | :undo | :restart | :hint) or identical(climb, old climb)
  claim climb.puzzle == (old climb).puzzle
  claim if typed is some(:hint) {
    climb.now == (old climb).now
      and climb.past == (old climb).past
      and climb.route == (old climb).route
  }

  // Any hint marks the climb, and only a restart clears that.
  claim climb.aid == match typed {
    some(:hint) => Aid.hinted
    some(:restart) => Aid.unaided
    else => (old climb).aid
  }

  // The move that was typed is made if it's allowed, and otherwise nothing changes. Only the ground
  // or a quit ends the game.
  claim if typed is some(:grip(limb, name)) {
    if climb.puzzle.tree.hold_named(name) is some(hold)
        and moves.is_allowed(stance, Move { limb, hold }) {
      climb.now.pose.stance == moves.after(stance, Move { limb, hold })
        and climb.now.effort == (old climb).now.effort + moves.effort(stance, Move { limb, hold })
        and climb.past == (old climb).past + [(old climb).now]
        and climb.route == (old climb).route + [Move { limb, hold }]
        and result.is_last == climb.is_down()
    } else {
      identical(climb, old climb) and not result.is_last
    }
  } else {
    result.is_last == (typed is some(:quit))
  }

  // Undo takes back one move, and restart takes back all of them.
  claim if typed is some(:undo) {
    if (old climb).past.is_empty() {
      identical(climb, old climb)
    } else {
      (old climb).past == climb.past + [climb.now]
    }
  }

  claim if typed is some(:restart) {
    climb.now.pose.stance == climb.puzzle.start and climb.now.effort == 0 and climb.past.is_empty()
  }

  command = commands.parse(line) else return Reply { text: "That isn't a command. Try help." }
  match command {
    :grip(limb, hold) => grip(edit climb, limb, hold)
    :preview(limb) => Reply { text: wording.preview(climb, limb) }
    :hint => {
      climb.mark_hinted()
      Reply { text: wording.advice(climb.hint()) }
    }
    :undo => Reply {
      text: if climb.undo() { wording.scene(climb) } else { "There's no move to undo." },
    }
    :restart => {
      climb.restart()
      Reply { text: wording.scene(climb) }
    }
    :look => Reply { text: wording.scene(climb) }
    :diary => Reply { text: wording.listing(diary) }
    :help => Reply { text: wording.help }
    :quit => Reply { text: "It can wait another day.", is_last: true }
  }
}

fn grip(edit climb: Climb, limb: Limb, name: Str) -> Reply {
  hold = climb.puzzle.tree.hold_named(name) else return Reply {
    text: "There's no such hold. Give a branch's letter and a number, like a2.",
  }

  (move, before) = (Move { limb, hold }, climb.now.pose)
  effort = climb.make(move) catch refusal { return Reply { text: wording.refused(move, refusal) } }

  var lines: List<Text> = [wording.scene(climb), wording.moved(move, effort)]
  lines += wording.bending(climb.puzzle.tree, before, climb.now.pose)
  if climb.is_down() { lines.push(wording.arrival(climb)) }
  Reply { text: lines.join("\n"), is_last: climb.is_down() }
}
