import ./pose { Limb }
import ./samples { small_climb }

const seven = "7 climb unaided 14 455 rh c2\n"

test "a line has the seed, the kind, the hint mark, the effort, par and the moves" {
  grip = Grip { limb: :right_hand, hold: "c2" }
  record = Record { aid: :unaided, effort: 14, par: 455, grips: [grip] }
  expect Diary.parse(seven).records == Map.of_pairs([(Heading { seed: 7, kind: :climb }, record)])
  expect Diary.parse(seven.trim()).contents() == seven
  expect Diary.parse("7 climb hinted 0 455\n").contents() == "7 climb hinted 0 455\n"
  expect Diary.parse("").records.is_empty()
}

test "a malformed line is named" {
  bad = each(
    "",
    "8 climb unaided 14",
    "8 walk unaided 14 455 rh c2",
    "8 climb helped 14 455 rh c2",
    "-8 climb unaided 14 455 rh c2",
    "08 climb unaided 14 455 rh c2",
    "18446744073709551616 climb unaided 14 455 rh c2",
    "8 climb unaided -14 455 rh c2",
    "8 climb unaided 14 +455 rh c2",
    "8 climb unaided 14 455 rh",
    "8 climb unaided 14 455 RH c2",
    "8 climb unaided 14 455 rh C2",
    "8 climb unaided 14 455 rh c",
    "8 climb unaided 14 455 rh 22",
    "8 climb unaided 14 455 rh é2",
    "8 climb unaided 14 455  rh c2",
    "8 climb unaided 14 455 rh c2 ",
    "8 climb unaided 14 455 rh c2\r",
  )

  expect Diary.parse("{seven}{bad}\n") fails Damage { line: 2, fault: :malformed }
}

expect Diary.parse(concat([seven, [u8(0xff)]])) fails Damage { line: 2, fault: :malformed }

test "a tree has at most one line of each kind" {
  both = seven + "7 best hinted 1 1 lh r1\n"
  expect Diary.parse(both).records.size == 2
  kind = each("climb", "best")
  expect Diary.parse("{both}7 {kind} hinted 0 455\n") fails Damage { line: 3, fault: :repeated }
}

test "what's written reads back" (lines: List<(Heading, Aid, Size, Size, List<(Limb, u8)>)>) {
  var diary = Diary()
  for (heading, aid, effort, par, picks) in lines {
    grips = picks.map(((limb, pick)) => Grip { limb, hold: "{Char('a' + pick % 26)}{pick / 26}" })
    diary.records[heading] = Record { aid, effort, par, grips }
  }

  expect Diary.parse(diary.contents()).records.entry_list() == diary.records.entry_list()
}

// Ways to begin a number that people and other programs take to mean the same.
table Padding | prefix: Str {
  zero        | "0"
  zeros       | "00"
  plus        | "+"
  space       | " "
}

test "each number in a line has just one spelling" (
  seed: u64,
  effort: Size,
  par: Size,
  holds: List<u64>,
  padding: Padding,
) {
  // Each number, with what comes before it.
  var numbers: List<(Str, u64)> = [("", seed), (" best hinted ", u64(effort)), (" ", u64(par))]
  for hold in holds { numbers.push((" rh c", hold)) }
  plain = numbers.map(((lead, number)) => "{lead}{number}")
  expect Diary.parse(plain.join("")).records.size == 1

  for at, (lead, number) in numbers {
    line = plain[..at].join("") + "{lead}{padding.prefix}{number}" + plain[at + 1..].join("")
    expect Diary.parse(line) fails Damage { line: 1, fault: :malformed }
  }
}

test "a diary with one byte changed is either malformed, or written back as it is" {
  for at in 0..seven.size - 1 {
    for byte in 0..256 {
      var edited = copy seven.bytes
      edited[at] = u8(byte)
      diary = Diary.parse(edited) catch _ { continue }
      expect diary.contents().bytes == edited
    }
  }
}

expect Diary.parse("9 climb hinted 0 1\n{seven}8 best hinted 1 1\n").latest_seed() == 7
expect Diary.parse(each("", "8 best hinted 1 1\n")).latest_seed() is none

test "resuming checks both of the tree's lines against the rules, and no others" {
  puzzle = small_climb().puzzle
  lines = "{seven}1 climb hinted 16 63 lh a5\n"
  climb = Diary.parse(lines).resume(1, puzzle) else panic("no climb")
  expect climb.now.effort == 16 and climb.aid == :hinted
  expect Diary.parse(lines).resume(2, puzzle) is none
  expect Diary.parse(lines).resume(7, puzzle) fails Damage {
    line: 1,
    fault: :flawed(:unknown_hold),
  }

  expect Diary.parse("{lines}1 best hinted 16 63 lh a5\n").resume(1, puzzle) fails Damage {
    line: 3,
    fault: :flawed(:unfinished),
  }
}

// With so few values, generated entries often share a tree or tie.
type Few = Int where 0 <= it <= 2
data Entry { seed: Few, aid: Aid, effort: Few, moves: Few, is_down: Bool }

// The rules for one game at a time, on plain lines.
fn enter_in_model(edit lines: List<Text>, entry: Entry) {
  rest = "{entry.aid.name} {entry.effort} 9" + " lh a5".repeat(entry.moves)
  (climb, best) = ("{entry.seed} climb ", "{entry.seed} best ")
  if not entry.is_down and lines.has(climb + rest) { return }
  lines.retain(line => not line.starts_with(climb))
  if not entry.is_down {
    if entry.aid == :hinted or entry.moves > 0 { lines.push(climb + rest) }
    return
  }

  if lines.any(line => line.starts_with(best) and rank(line) <= rank(best + rest)) { return }
  lines.retain(line => not line.starts_with(best))
  lines.push(best + rest)
}

fn rank(line: Str) -> (Bool, Text) { (line.contains("hinted"), line.words().list()[3]) }

test "a diary agrees with a plain list of lines" (entries: List<Entry>) {
  var diary = Diary(), lines = List<Text>()
  for entry in entries {
    grips = List.filled(entry.moves, Grip { limb: :left_hand, hold: "a5" })
    record = Record { aid: entry.aid, effort: entry.effort, par: 9, grips }
    seed = u64(entry.seed)
    _ = diary.enter(seed, record, entry.is_down, OwnLines { opened_with: diary.climb_on(seed) })
    enter_in_model(edit lines, entry)
    expect diary.contents() == lines.map(line => line + "\n").join("")
  }
}
