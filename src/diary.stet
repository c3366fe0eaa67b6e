// The rules for a diary's unfinished climbs and best descents. Its text is in diary_text.stet.
import ./climb { Climb }
import ./puzzle { Puzzle }
import ./record { Flaw, LineKind, Record, bears_out }

pub data Heading { seed: u64, kind: LineKind }

// The records are in the order of their lines.
pub type Diary { pub readonly records: Map<Heading, Record> }

pub fn Diary.new(take records: Map<Heading, Record> = Map()) -> Diary { Diary { records } }

// The tree of the last unfinished climb.
pub fn Diary.latest_seed(self) -> u64? {
  @records.keys().last_where(heading => heading.kind == :climb)?.seed
}

// A line that the rules don't bear out. `line` counts from 1.
pub data FlawedLine { line: Int, flaw: Flaw }

pub FlawedLine is Shown {
  fn text(self) -> LogLine { "line {@line}: {@flaw.message}" }
}

spec fn is_borne_out(record: Record, puzzle: Puzzle, kind: LineKind) -> Bool {
  any climb: Climb { bears_out(climb, record, puzzle, kind) }
}

spec fn Diary.is_true_of(self, seed: u64, puzzle: Puzzle) -> Bool {
  every heading, record in @records {
    heading.seed != seed or is_borne_out(record, puzzle, heading.kind)
  }
}

// Fails with a FlawedLine unless the rules bear out both of this tree's lines.
pub fn Diary.check(self, seed: u64, puzzle: Puzzle) {
  claim succeeds == @is_true_of(seed, puzzle)

  // A line can only be checked by replaying it, which is all that resuming does.
  _ = @resume(seed, puzzle)
}

// Returns this tree's unfinished climb, if it has one. Fails as `check` does.
pub fn Diary.resume(self, seed: u64, puzzle: Puzzle) -> Climb? {
  spec saved = @records.get(Heading { seed, kind: :climb })
  claim if succeeds { (result is none) == (saved is none) }
  claim if succeeds and result is some(climb) and saved is some(record) {
    bears_out(climb, record, puzzle, :climb)
  }

  claim succeeds == @is_true_of(seed, puzzle)

  var resumed: Climb? = none
  for at, heading in @records.keys() {
    invariant (resumed is none) == not @records.keys()[..at].has(Heading { seed, kind: :climb })

    if heading.seed != seed { continue }
    climb = @records[heading].replay(puzzle, heading.kind) catch flaw {
      fail FlawedLine { line: at + 1, flaw }
    }

    if heading.kind == :climb { resumed = climb }
  }

  resumed
}

// A lower rank is better: unaided comes before hinted, and then less effort before more.
spec fn rank(record: Record) -> (Bool, Int) { (record.aid == :hinted, record.effort) }

fn beats(descent: Record, best: Record) -> Bool {
  if descent.aid == best.aid { descent.effort < best.effort } else { descent.aid == :unaided }
}

// How a descent compares with the tree's best.
pub type Verdict = new_best(Record) | old_best(Record)

// Which is the tree's best, once this descent has been made.
fn Diary.judge(self, seed: u64, descent: Record) -> Verdict {
  claim if @records.get(Heading { seed, kind: :best }) is some(kept)
      and rank(kept) <= rank(descent) {
    result == :old_best(kept)
  } else {
    result == :new_best(descent)
  }

  best = @records.get(Heading { seed, kind: :best }) else return :new_best(descent)
  if beats(descent, best) { :new_best(descent) } else { :old_best(best) }
}

spec fn Diary.other_trees(self, seed: u64) -> [MapEntry<Heading, Record>] {
  @records.entry_list().filter(entry => entry.key.seed != seed)
}

pub fn Diary.climb_on(self, seed: u64) -> Record? { @records.get(Heading { seed, kind: :climb }) }

// A climb has no line once it's down, or while it has neither a move nor a hint.
pub fn climb_line(record: Record, kind: LineKind) -> Record? {
  is_blank = record.aid == :unaided and record.grips.is_empty()
  if kind == :best or is_blank { none } else { record }
}

// The climb lines that one game may replace or remove.
pub data OwnLines { opened_with: Record?, last_saved: Record? = none }

// The line that the game is now saving is its own too, whoever put it there.
fn OwnLines.has(self, found: Record, now_saving: Record?) -> Bool {
  found == @opened_with or found == @last_saved or found == now_saving
}

pub data ChangedElsewhere {}

pub ChangedElsewhere is Shown {
  fn text(self) -> LogLine { "this tree's climb was changed elsewhere" }
}

// Brings this tree's lines up to date with a climb's record, and returns the verdict if it's a
// descent. A climb line that isn't the game's own stays, and then only a descent can be entered: an
// unfinished climb fails with ChangedElsewhere.
pub fn Diary.enter(
  edit self,
  seed: u64,
  record: Record,
  kind: LineKind,
  own: OwnLines,
) -> Verdict? {
  spec climb = Heading { seed, kind: :climb }
  spec best = Heading { seed, kind: :best }
  spec found = (old @records).get(climb)
  spec has_line = kind == :climb and (record.aid == :hinted or record.grips.size > 0)
  spec is_not_own = found is not none and found != own.opened_with and found != own.last_saved
  spec is_foreign = is_not_own and not (has_line and found == record)
  claim fails == (is_foreign and kind == :climb)
  claim if fails { identical(self, old self) }
  claim if not is_foreign {
    if has_line { @records.get(climb) == record } else { not @records.has(climb) }
  }

  // A climb that isn't this game's own is never replaced or removed.
  claim if is_not_own { @records.get(climb) == found }

  claim if succeeds {
    if kind == :best { result == (old self).judge(seed, record) } else { result is none }
  }

  claim if kind == :best and (old self).judge(seed, record) is :new_best(_) {
    @records.get(best) == record
  } else {
    @records.get(best) == (old @records).get(best)
  }

  // A best is never lost or worsened, and other trees' lines stay as they are, in the same order.
  claim if (old @records).get(best) is some(before) {
    @records.get(best) is some(after) and rank(after) <= rank(before)
  }

  claim @other_trees(seed) == (old self).other_trees(seed)

  line = climb_line(record, kind)
  is_in_the_way = @climb_on(seed) is some(kept) and not own.has(kept, line)
  if is_in_the_way and kind == :climb { fail ChangedElsewhere {} }
  if not is_in_the_way { @set(Heading { seed, kind: :climb }, line) }
  if kind == :climb { return none }

  verdict = @judge(seed, record)
  if verdict is :new_best(_) { @set(Heading { seed, kind: :best }, record) }
  verdict
}

// A line that's added or changed goes last.
fn Diary.set(edit self, heading: Heading, record: Record?) {
  claim @other_trees(heading.seed) == (old self).other_trees(heading.seed)

  if @records.get(heading) == record { return }
  proof removal_spares_other_trees(@records.entry_list(), heading)
  @records.retain((other, _) => other != heading)
  prove not @records.has(heading)
  prove @other_trees(heading.seed) == (old self).other_trees(heading.seed)
  if record is some(added) { @records[heading] = added }
}

proof fn removal_spares_other_trees(entries: [MapEntry<Heading, Record>], gone: Heading) {
  decreases entries.size
  claim entries.filter(entry => entry.key != gone).filter(entry => entry.key.seed != gone.seed)
    == entries.filter(entry => entry.key.seed != gone.seed)

  if entries.last() is some(last) {
    earlier = entries[..entries.size - 1]
    removal_spares_other_trees(earlier, gone)
  }
}
