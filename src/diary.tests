import ./climb { Aid }
import ./diary_text { parse, spell }
import ./record { Grip }
import ./samples { small_climb }

const seven = "7 climb unaided 14 455 rh c2\n"

expect parse("9 climb hinted 0 1\n{seven}8 best hinted 1 1\n").latest_seed() == 7
expect parse(each("", "8 best hinted 1 1\n")).latest_seed() is none

test "resuming checks both of the tree's lines against the rules, and no others" {
  puzzle = small_climb().puzzle
  lines = "{seven}1 climb hinted 16 63 lh a5\n"
  climb = parse(lines).resume(1, puzzle) else panic("no climb")
  expect climb.now.effort == 16 and climb.aid == :hinted
  expect parse(lines).resume(2, puzzle) is none
  expect parse(lines).resume(7, puzzle) fails FlawedLine { line: 1, flaw: :unknown_hold }

  expect parse("{lines}1 best hinted 16 63 lh a5\n").resume(1, puzzle) fails FlawedLine {
    line: 3,
    flaw: :unfinished,
  }
}

// With so few values, generated entries often share a tree or tie.
type Few = Int where 0 <= it <= 2
data Entry { seed: Few, aid: Aid, effort: Few, moves: Few, kind: LineKind }

// The rules for one game at a time, on plain lines.
fn enter_in_model(edit lines: List<Text>, entry: Entry) {
  rest = "{entry.aid.name} {entry.effort} 9" + " lh a5".repeat(entry.moves)
  (climb, best) = ("{entry.seed} climb ", "{entry.seed} best ")
  if entry.kind == :climb and lines.has(climb + rest) { return }
  lines.retain(line => not line.starts_with(climb))
  if entry.kind == :climb {
    if entry.aid == :hinted or entry.moves > 0 { lines.push(climb + rest) }
    return
  }

  if lines.any(line => line.starts_with(best) and rank(line) <= rank(best + rest)) { return }
  lines.retain(line => not line.starts_with(best))
  lines.push(best + rest)
}

fn rank(line: Str) -> (Bool, Text) { (line.contains("hinted"), line.words().list()[3]) }

test "a diary agrees with a plain list of lines" (entries: List<Entry>) {
  var diary = Diary(), lines = List<Text>()
  for entry in entries {
    grips = List.filled(entry.moves, Grip { limb: :left_hand, hold: "a5" })
    record = Record { aid: entry.aid, effort: entry.effort, par: 9, grips: Frozen.of(grips) }
    seed = u64(entry.seed)
    _ = diary.enter(seed, record, entry.kind, OwnLines { opened_with: diary.climb_on(seed) })
    enter_in_model(edit lines, entry)
    expect spell(diary) == lines.map(line => line + "\n").join("")
  }
}
