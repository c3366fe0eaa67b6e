import ./pose { Limb }

const seven = "7 climb unaided 14 455 rh c2\n"

test "a line has the seed, the kind, the hint mark, the effort, par and the moves" {
  grip = Grip { limb: :right_hand, hold: "c2" }
  record = Record { aid: :unaided, effort: 14, par: 455, grips: [grip] }
  expect Diary.parse(seven).records == Map.of_pairs([(Heading { seed: 7, kind: :climb }, record)])
  expect Diary.parse(seven.trim()).contents() == seven
  expect Diary.parse("7 climb hinted 0 455\n").contents() == "7 climb hinted 0 455\n"
  expect Diary.parse("").records.is_empty()
}

test "a malformed line is named" {
  bad = each(
    "",
    "8 climb unaided 14",
    "8 walk unaided 14 455 rh c2",
    "8 climb helped 14 455 rh c2",
    "-8 climb unaided 14 455 rh c2",
    "08 climb unaided 14 455 rh c2",
    "18446744073709551616 climb unaided 14 455 rh c2",
    "8 climb unaided -14 455 rh c2",
    "8 climb unaided 14 +455 rh c2",
    "8 climb unaided 14 455 rh",
    "8 climb unaided 14 455 RH c2",
    "8 climb unaided 14 455 rh C2",
    "8 climb unaided 14 455 rh c",
    "8 climb unaided 14 455 rh 22",
    "8 climb unaided 14 455 rh é2",
    "8 climb unaided 14 455  rh c2",
    "8 climb unaided 14 455 rh c2 ",
    "8 climb unaided 14 455 rh c2\r",
  )

  expect Diary.parse("{seven}{bad}\n") fails Damage { line: 2, fault: :malformed }
}

expect Diary.parse(concat([seven, [u8(0xff)]])) fails Damage { line: 2, fault: :malformed }

test "a tree has at most one line of each kind" {
  both = seven + "7 best hinted 1 1 lh r1\n"
  expect Diary.parse(both).records.size == 2
  kind = each("climb", "best")
  expect Diary.parse("{both}7 {kind} hinted 0 455\n") fails Damage { line: 3, fault: :repeated }
}

test "what's written reads back" (lines: List<(Heading, Aid, Size, Size, List<(Limb, u8)>)>) {
  var diary = Diary { records: Map() }
  for (heading, aid, effort, par, picks) in lines {
    grips = picks.map(((limb, pick)) => Grip { limb, hold: "{Char('a' + pick % 26)}{pick / 26}" })
    diary.records[heading] = Record { aid, effort, par, grips }
  }

  expect Diary.parse(diary.contents()).records.entry_list() == diary.records.entry_list()
}

test "a diary with one byte changed is either malformed, or written back as it is" {
  for at in 0..seven.size - 1 {
    for byte in 0..256 {
      var edited = copy seven.bytes
      edited[at] = u8(byte)
      diary = Diary.parse(edited) catch _ { continue }
      expect diary.contents().bytes == edited
    }
  }
}
