// Reads and writes a diary's text. Each line is like "7 climb unaided 14 455 rh c2".
import ./climb { Aid }
import ./commands { limb_coded }
import ./diary { Diary, Heading }
import ./record { Grip, Kind, Record }

pub table Fault | message: LogLine {
  malformed     | "it isn't in the form \"7 climb unaided 14 455 rh c2\""
  repeated      | "an earlier line has the same seed and kind"
}

// A line that can't be read. `line` counts from 1.
pub data Damage { line: Int, fault: Fault }

pub Damage is Shown {
  fn text(self) -> LogLine { "line {@line}: {@fault.message}" }
}

// Checks only the form, since growing each line's tree would take too long. Fails with Damage.
pub fn parse(contents: [u8]) -> Diary {
  var records = Map<Heading, Record>()
  if contents.is_empty() { return Diary(records) }

  for bytes in (contents.strip_suffix("\n") else contents).split('\n') {
    line = records.size + 1
    (heading, record) = parse_line(bytes) else fail Damage { line, fault: :malformed }
    if records.has(heading) { fail Damage { line, fault: :repeated } }
    records[heading] = record
  }

  Diary(records)
}

fn parse_line(bytes: [u8]) -> (Heading, Record)? {
  line = try bytes.utf8()
  words = line.split(' ').list()
  [seed, kind, aid, effort, par, ..] = words else return none
  heading = Heading { seed: try seed.to_u64(), kind: try Kind.from_name(kind) }
  var record = Record {
    aid: try Aid.from_name(aid),
    effort: try effort.parse_digits(10),
    par: try par.parse_digits(10),
    grips: [],
  }

  for pair in words[5..].chunks(2) { record.grips.push(try parse_grip(pair)) }

  // A save would alter a line that's spelled any other way, as with a leading zero.
  if line_of(heading, record) != line { return none }
  (heading, record)
}

fn parse_grip(words: [Str]) -> Grip? {
  [limb, hold] = words else return none
  [letter, _, ..] = hold.bytes else return none
  if letter is not 'a'..='z' or not hold.bytes[1..].all(byte => byte.is_digit()) { return none }

  // A hold is kept as text, so writing the line back wouldn't show a leading zero.
  if hold.bytes is [_, '0', _, ..] { return none }
  Grip { limb: try limb_coded(limb), hold }
}

fn line_of(heading: Heading, record: Record) -> Text {
  var line = "{heading.seed} {heading.kind.name} {record.aid.name} {record.effort} {record.par}"
  for grip in record.grips { line.add(" {grip.limb.code} {grip.hold}") }
  line
}

pub fn spell(diary: Diary) -> Text {
  diary.records.map((heading, record) => line_of(heading, record) + "\n").join("")
}
