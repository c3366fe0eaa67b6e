// Reads and writes a diary's text. Each line is like "7 climb unaided 14 455 rh c2".
import ./climb { Aid }
import ./commands { limb_coded }
import ./diary { Diary, Heading }
import ./record { Grip, LineKind, Record }

pub table Fault | message: LogLine {
  malformed     | "it isn't in the form \"7 climb unaided 14 455 rh c2\""
  repeated      | "an earlier line has the same seed and kind"
}

// A line that can't be read. `line` counts from 1.
pub data Damage { line: Int, fault: Fault }

pub Damage is Shown {
  fn text(self) -> LogLine { "line {@line}: {@fault.message}" }
}

// Checks only the form, since growing each line's tree would take too long. Fails with Damage.
pub fn parse(contents: [u8]) -> Diary {
  var records = Map<Heading, Record>()
  if contents.is_empty() { return Diary(records) }

  for bytes in (contents.strip_suffix("\n") else contents).split('\n') {
    line = records.size + 1
    (heading, record) = parse_line(bytes) else fail Damage { line, fault: :malformed }
    if records.has(heading) { fail Damage { line, fault: :repeated } }
    records[heading] = record
  }

  Diary(records)
}

// Each word has to be spelled as `line_of` would, or a save would alter the line.
fn parse_line(bytes: [u8]) -> (Heading, Record)? {
  words = (try bytes.utf8()).split(' ').list()
  [seed, kind, aid, effort, par, ..] = words else return none
  if not [seed, effort, par].all(word => is_plain_number(word)) { return none }

  var grips = List<Grip>()
  for pair in words[5..].chunks(2) { grips.push(try parse_grip(pair)) }

  heading = Heading { seed: try seed.to_u64(), kind: try LineKind.from_name(kind) }
  record = Record {
    aid: try Aid.from_name(aid),
    effort: try effort.parse_digits(10),
    par: try par.parse_digits(10),
    grips: Frozen.of(grips),
  }

  (heading, record)
}

fn parse_grip(words: [Str]) -> Grip? {
  [limb, hold] = words else return none
  if hold.bytes is not ['a'..='z', ..] or not is_plain_number(hold.bytes[1..]) { return none }
  Grip { limb: try limb_coded(limb), hold }
}

// Just digits, with no leading zero.
fn is_plain_number(word: [u8]) -> Bool {
  word is not [] | ['0', _, ..] and word.all(byte => byte.is_digit())
}

fn line_of(heading: Heading, record: Record) -> Text {
  var line = "{heading.seed} {heading.kind.name} {record.aid.name} {record.effort} {record.par}"
  for grip in record.grips { line.add(" {grip.limb.code} {grip.hold}") }
  line
}

pub fn spell(diary: Diary) -> Text {
  diary.records.map((heading, record) => line_of(heading, record) + "\n").join("")
}
