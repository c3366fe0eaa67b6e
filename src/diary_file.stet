// Keeps one game's climb in a diary's file, which other games may be using too.
import io
import ./climb { Climb }
import ./diary { Diary, Verdict }
import ./record { Record }

// A missing file is an empty diary.
pub fn load(path: Path) -> Diary {
  Diary.parse(io.read(path) catch io.Error { reason: :missing, .. } { [] })
}

pub type DiaryFile {
  path: Path,
  seed: u64,
  latest: Record,  // The climb as of its last change, whether or not that could be saved.
  pub readonly diary: Diary,  // As this game last read or saved it.
  pub readonly last_save_failed: Bool = false,
}

pub fn DiaryFile.new(take path: Path, take diary: Diary, seed: u64, climb: Climb) -> DiaryFile {
  DiaryFile { path, seed, latest: Record(climb), diary }
}

// Saves the climb if it has changed. Returns a verdict if that change reached the ground.
pub fn DiaryFile.keep(edit self, climb: Climb) -> Verdict? {
  record = Record(climb)
  if record == @latest { return none }
  @latest = record

  // Other games wait from the read to the write, so nothing that they've saved is lost.
  @last_save_failed = false
  io.update(@path, contents => {
    @diary = Diary.parse(contents else [])
    var changed = copy @diary
    changed.enter(@seed, record, climb.is_down())
    changed.contents().into_bytes()
  }) catch e {
    Log.line("sloth: couldn't save the diary: {e}")
    @last_save_failed = true
  }

  verdict: Verdict? = if climb.is_down() { @diary.judge(@seed, record) } else { none }
  if not @last_save_failed { @diary.enter(@seed, record, climb.is_down()) }
  verdict
}
