import ./pose { Limb }

const seven = "7 climb unaided 14 455 rh c2\n"

test "a line has the seed, the kind, the hint mark, the effort, par and the moves" {
  grip = Grip { limb: :right_hand, hold: "c2" }
  record = Record { aid: :unaided, effort: 14, par: 455, grips: Frozen.of([grip]) }
  expect parse(seven).records == Map.of_pairs([(Heading { seed: 7, kind: :climb }, record)])
  expect spell(parse(seven.trim())) == seven
  expect spell(parse("7 climb hinted 0 455\n")) == "7 climb hinted 0 455\n"
  expect parse("").records.is_empty()
}

test "a malformed line is named" {
  bad = each(
    "",
    "8 climb unaided 14",
    "8 walk unaided 14 455 rh c2",
    "8 climb helped 14 455 rh c2",
    "-8 climb unaided 14 455 rh c2",
    "08 climb unaided 14 455 rh c2",
    "18446744073709551616 climb unaided 14 455 rh c2",
    "8 climb unaided -14 455 rh c2",
    "8 climb unaided 14 +455 rh c2",
    "8 climb unaided 14 455 rh",
    "8 climb unaided 14 455 RH c2",
    "8 climb unaided 14 455 rh C2",
    "8 climb unaided 14 455 rh c",
    "8 climb unaided 14 455 rh 22",
    "8 climb unaided 14 455 rh é2",
    "8 climb unaided 14 455  rh c2",
    "8 climb unaided 14 455 rh c2 ",
    "8 climb unaided 14 455 rh c2\r",
  )

  expect parse("{seven}{bad}\n") fails Damage { line: 2, fault: :malformed }
}

expect parse(concat([seven, [u8(0xff)]])) fails Damage { line: 2, fault: :malformed }

test "a tree has at most one line of each kind" {
  both = seven + "7 best hinted 1 1 lh r1\n"
  expect parse(both).records.size == 2
  kind = each("climb", "best")
  expect parse("{both}7 {kind} hinted 0 455\n") fails Damage { line: 3, fault: :repeated }
}

test "what's written reads back" (lines: List<(Heading, Aid, Size, Size, List<(Limb, u8)>)>) {
  var records = Map<Heading, Record>()
  for (heading, aid, effort, par, picks) in lines {
    grips = picks.map(((limb, pick)) => Grip { limb, hold: "{Char('a' + pick % 26)}{pick / 26}" })
    records[heading] = Record { aid, effort, par, grips: Frozen.of(grips) }
  }

  expect parse(spell(Diary(records))).records.entry_list() == records.entry_list()
}

// Ways to begin a number that people and other programs take to mean the same.
table Padding | prefix: Str {
  zero        | "0"
  zeros       | "00"
  plus        | "+"
  space       | " "
}

test "each number in a line has just one spelling" (
  seed: u64,
  effort: Size,
  par: Size,
  holds: List<u64>,
  padding: Padding,
) {
  // Each number, with what comes before it.
  var numbers: List<(Str, u64)> = [("", seed), (" best hinted ", u64(effort)), (" ", u64(par))]
  for hold in holds { numbers.push((" rh c", hold)) }
  plain = numbers.map(((lead, number)) => "{lead}{number}")
  expect parse(plain.join("")).records.size == 1

  for at, (lead, number) in numbers {
    line = plain[..at].join("") + "{lead}{padding.prefix}{number}" + plain[at + 1..].join("")
    expect parse(line) fails Damage { line: 1, fault: :malformed }
  }
}

test "a diary with one byte changed is either malformed, or written back as it is" {
  for at in 0..seven.size - 1 {
    for byte in 0..256 {
      var edited = copy seven.bytes
      edited[at] = u8(byte)
      diary = parse(edited) catch _ { continue }
      expect spell(diary).bytes == edited
    }
  }
}
