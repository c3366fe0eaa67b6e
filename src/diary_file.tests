// Several games play one tree, and share a diary on a disk that may fail.
import system { FakeDisk, FakeLog }
import ./samples { small_climb }

with Fs, Disk, FileInfo, FileControl = FakeDisk.new(), Log = FakeLog.new()

// With so few choices, two games often have the same climb.
type Action = advance | finish | hint | undo | restart | reopen
type Seat = Int where 0 <= it <= 2

// How many changes to the disk work before one fails. A save makes fewer than 8.
type WorkingChanges = Int where 0 <= it <= 8

data Step { seat: Seat, action: Action, fails_after: WorkingChanges? }

// A game, and the climb lines that it has had to do with.
data Window {
  climb: Climb,
  file: DiaryFile,
  opened_with: Text?,
  last_saved: Text?,
  made: Set<Text>,
  outcome: Outcome? = none,
}

fn line_in_file(kind: Str) -> Text? {
  contents = Fs.files.get("diary.txt") else return none
  contents.utf8_lossy().lines().first_where(line => line.starts_with("1 {kind} "))
}

fn spelled(climb: Climb, kind: Str) -> Text {
  grips = climb.route.map(move => " {move.name()}").join("")
  "1 {kind} {climb.aid.name} {climb.now.effort} 63{grips}"
}

fn line_for(climb: Climb) -> Text? {
  is_blank = climb.aid == :unaided and climb.route.is_empty()
  if climb.is_down() or is_blank { none } else { spelled(climb, "climb") }
}

fn open_window(top: Climb) -> Window {
  diary = load("diary.txt")
  climb = diary.resume(1, top.puzzle) else top
  file = DiaryFile("diary.txt", diary, 1, climb)
  Window { climb, file, opened_with: line_in_file("climb"), last_saved: none, made: Set() }
}

fn advance(edit climb: Climb) { _ = climb.make(climb.puzzle.descent[climb.route.size]) }

fn fail_after(working: WorkingChanges?) {
  Fs.failing_changes = if working is some(count) { [count] } else { [] }
}

// Plays the steps. `check` gets each window whose climb changed, once it has tried to save that,
// with the step and the climb line that was in the file before.
fn play<E>(steps: [Step], check: fn(edit Window, Step, Text?) fails E) {
  top = small_climb()
  var windows = List.filled_by(3, _ => open_window(top))
  for step in steps {
    edit window = windows[step.seat]
    if step.action == :reopen or window.climb.is_down() { window = open_window(top) }
    (before, found) = (window.climb, line_in_file("climb"))
    match step.action {
      :advance => advance(edit window.climb)
      :finish => while not window.climb.is_down() { advance(edit window.climb) }
      :hint => window.climb.mark_hinted()
      :undo => _ = window.climb.undo()
      :restart => window.climb.restart()
      :reopen => {}
    }

    fail_after(step.fails_after)
    window.outcome = window.file.keep(window.climb)
    fail_after(none)
    if window.climb == before {
      expect line_in_file("climb") == found
    } else {
      check(edit window, step, found)
    }
  }
}

test "no game replaces or removes a climb that it didn't open with or make" (steps: List<Step>) {
  play(steps, (edit window, _, found) => {
    if found is some(line) and line_in_file("climb") != line {
      expect window.opened_with == line or window.made.has(line)
    }

    if line_for(window.climb) is some(line) { window.made.add(line) }
  })
}

test "a save sets the climb line just when the file's is missing or the game's own" (
  steps: List<Step>,
) {
  play(steps, (edit window, step, found) => {
    (line, left) = (line_for(window.climb), line_in_file("climb"))
    is_own = found is none or [window.opened_with, window.last_saved, line].has(found)
    if is_own {
      expect left == line or (window.file.last_save_failed and left == found)
      was_added = left is not none and left != found
      if was_added or not window.file.last_save_failed { window.last_saved = line }
    } else {
      expect left == found
    }

    if not is_own and not window.climb.is_down() {
      expect window.file.last_save_failed
    } else if step.fails_after is none {
      expect not window.file.last_save_failed
    }
  })
}

test "a best that the player is told of is the one in the file" (steps: List<Step>) {
  play(steps, (edit window, _, _) => {
    (descent, best) = (spelled(window.climb, "best"), line_in_file("best"))
    expect (window.outcome is none) == not window.climb.is_down()
    expect (window.outcome is some(:saved(_)))
      == (window.climb.is_down() and not window.file.last_save_failed)

    if window.outcome is some(:saved(:new_best(_))) { expect best == descent }
    if window.outcome is some(:saved(:new_best(told) | :old_best(told))) {
      expect load("diary.txt").records.get(diary.Heading { seed: 1, kind: :best }) == told
    }
  })
}

test "a save that fails at any point doesn't keep the next from working" {
  var window = open_window(small_climb())
  for working in [some(each(0..8)), some(each(0..8)), none] {
    advance(edit window.climb)
    fail_after(working)
    _ = window.file.keep(window.climb)
  }

  expect not window.file.last_save_failed and line_in_file("climb") == line_for(window.climb)
}

fn advance_and_save(edit window: Window) {
  advance(edit window.climb)
  _ = window.file.keep(window.climb)
}

test "another game's line becomes this one's by saving the same, and not by failing to" {
  var first = open_window(small_climb()), second = open_window(small_climb())
  advance_and_save(edit first)
  fail_after(each(0..8))
  advance_and_save(edit second)
  has_failed = second.file.last_save_failed

  fail_after(none)
  advance_and_save(edit second)
  expect second.file.last_save_failed == has_failed
  expect line_in_file("climb") == line_for(if has_failed { first.climb } else { second.climb })
}

test "the line that a game opened with stays its own, but of those it saved, only the last" {
  Fs.files["diary.txt"] = copy "1 climb hinted 0 63\n".bytes
  var window = open_window(small_climb()), earlier = List<List<u8>>()
  for _ in 0..2 {
    earlier.push(Fs.files["diary.txt"])
    advance_and_save(edit window)
  }

  // Another game goes back to one of those lines.
  (at, is_own) = each((0, true), (1, false))
  Fs.files["diary.txt"] = earlier[at]
  advance_and_save(edit window)
  expect window.file.last_save_failed == not is_own
  expect (Fs.files["diary.txt"] == earlier[at]) == not is_own
}
