// Keeps one game's climb in a diary's file, which other games may be using too.
import io
import ./climb { Climb }
import ./diary { Diary, OwnLines, Verdict, climb_line }
import ./record { Record }

// A missing file is an empty diary.
pub fn load(path: Path) -> Diary {
  Diary.parse(io.read(path) catch io.Error { reason: :missing, .. } { [] })
}

pub type DiaryFile {
  path: Path,
  seed: u64,
  latest: Record,  // The climb as of its last change, whether or not that could be saved.
  own: OwnLines,
  pub readonly diary: Diary,  // As this game last read or saved it.
  pub readonly last_save_failed: Bool = false,
}

pub fn DiaryFile.new(take path: Path, take diary: Diary, seed: u64, climb: Climb) -> DiaryFile {
  own = OwnLines { opened_with: diary.climb_on(seed) }
  DiaryFile { path, seed, latest: Record(climb), own, diary }
}

// Saves the climb if it has changed. Returns a verdict if that change reached the ground.
pub fn DiaryFile.keep(edit self, climb: Climb) -> Verdict? {
  if Record(climb) == @latest { none } else { @save(climb) }
}

// Gives an unfinished climb one more try, if its last save failed.
pub fn DiaryFile.retry(edit self, climb: Climb) {
  claim (io.update called) == (old @last_save_failed and not climb.is_down())

  if @last_save_failed and not climb.is_down() { _ = @save(climb) }
}

fn DiaryFile.save(edit self, climb: Climb) -> Verdict? {
  @latest = Record(climb)
  line = climb_line(@latest, climb.is_down())

  // Other games wait from the read to the write, so nothing that they've saved is lost.
  var written: Diary? = none, verdict: Verdict? = none
  io.update(@path, contents => {
    @diary = Diary.parse(contents else [])
    var changed = copy @diary
    verdict = changed.enter(@seed, @latest, climb.is_down(), @own)
    bytes = changed.contents().into_bytes()
    written = changed
    bytes
  }) catch e {
    Log.line("sloth: couldn't save the diary: {e}")
    @last_save_failed = true

    // A write can fail after the new file is in place, and a line that it added is this game's own.
    is_adding = written is not none and line != @diary.climb_on(@seed)
    if is_adding and line is some(added) and @has_line(added) { @own.last_saved = line }
    return if climb.is_down() { :unsaved } else { none }
  }

  @diary = written else panic("an update worked without calling its closure")
  @own.last_saved = line
  @last_save_failed = false
  verdict
}

// False if the file can't be read, so that a line in doubt is left alone.
fn DiaryFile.has_line(self, line: Record) -> Bool {
  (load(@path) catch _ { return false }).climb_on(@seed) == line
}
