// Keeps one game's climb in a diary's file, which other games may be using too.
import io
import ./climb { Climb }
import ./diary { Diary, OwnLines, Verdict, climb_line }
import ./diary_text
import ./record { LineKind, Record, kind_for }

// A missing file is an empty diary.
pub fn load(path: Path) -> Diary {
  diary_text.parse(io.read(path) catch io.Error { reason: :missing, .. } { [] })
}

// What became of a descent.
pub type Outcome = saved(Verdict) | unsaved

pub type DiaryFile {
  path: Path,
  seed: u64,
  latest: Record,  // The climb as of its last change, whether or not that could be saved.
  own: OwnLines,
  pub readonly diary: Diary,  // As this game last read or saved it.
  pub readonly last_save_failed: Bool = false,
}

pub fn DiaryFile.new(take path: Path, take diary: Diary, seed: u64, climb: Climb) -> DiaryFile {
  own = OwnLines { opened_with: diary.climb_on(seed) }
  DiaryFile { path, seed, latest: Record(climb), own, diary }
}

// Saves the climb if it has changed. Returns an outcome if that change reached the ground.
pub fn DiaryFile.keep(edit self, climb: Climb) -> Outcome? {
  if Record(climb) == @latest { none } else { @save(climb) }
}

// Gives an unfinished climb one more try, if its last save failed.
pub fn DiaryFile.retry(edit self, climb: Climb) {
  claim (io.update called) == (old @last_save_failed and not climb.is_down())

  if @last_save_failed and not climb.is_down() { _ = @save(climb) }
}

fn DiaryFile.save(edit self, climb: Climb) -> Outcome? {
  @latest = Record(climb)
  kind = kind_for(climb)
  line = climb_line(@latest, kind)
  attempt = @try_to_write(kind)

  @last_save_failed = not attempt.has_worked
  if attempt.has_worked or @was_added_anyway(line, attempt) { @own.last_saved = line }
  last_seen = if attempt.has_worked { take attempt.draft } else { take attempt.found }
  if take last_seen is some(diary) { @diary = diary }

  if kind == :climb { return none }
  if attempt.has_worked and attempt.verdict is some(verdict) { :saved(verdict) } else { :unsaved }
}

// One try at a save. Each field is filled in as the try gets that far.
data Attempt {
  found: Diary? = none,      // The diary that was in the file.
  verdict: Verdict? = none,  // How a descent compared with the best in that.
  draft: Diary? = none,      // The diary to replace it with.
  has_worked: Bool = false,
}

// Other games wait from the read to the write, so nothing that they've saved is lost.
fn DiaryFile.try_to_write(self, kind: LineKind) -> Attempt {
  var attempt = Attempt {}
  io.update(@path, contents => {
    var diary = diary_text.parse(contents else [])
    attempt.found = diary
    attempt.verdict = diary.enter(@seed, @latest, kind, @own)
    text = diary_text.spell(diary)
    attempt.draft = diary
    text.into_bytes()
  }) catch e {
    Log.line("sloth: couldn't save the diary: {e}")
    return attempt
  }

  attempt.has_worked = true
  attempt
}

// A write can fail after the new file is in place, and a line that it added is then this game's
// own. If the file can't be read back, the line is in doubt, and is left alone.
fn DiaryFile.was_added_anyway(self, line: Record?, failed: Attempt) -> Bool {
  was_adding =
    line is not none and failed.draft is not none and failed.found?.climb_on(@seed) != line
  was_adding and (load(@path) catch _ { return false }).climb_on(@seed) == line
}
