// Two windows share a folder and take random keys. After each key, the test looks at the screens
// and the files to see that nothing was lost or replaced without a yes.
import io
import random
import system { FakeDisk }
import ./app { App }
import ./drawing { Drawing }
import ./shelf
import ./window { Window, folder }

with Fs, Disk, FileInfo, FileControl = FakeDisk.new()

fn on_disk() -> Map<Text, Drawing> {
  Map.of(shelf.titles(folder), title => (Text(title), shelf.load(folder, title)))
}

// The ways that a drawing may rightly be replaced or left behind.
type Outcome =
  | saved_new
  | saved_over_own
  | replaced_after_yes
  | quit_with_nothing_to_lose
  | quit_after_yes
  | opened_with_nothing_to_lose
  | opened_after_yes

// Follows which piece of work is on the screen. Each wipe starts another, and undo and redo go back
// and forth among them.
type Pieces { current: Int = 0, newest: Int = 0, undone: List<Int> = [], done: List<Int> = [] }

fn Pieces.follow(edit self, key: Str, has_changed: Bool) {
  if has_changed {
    match key {
      "u" => @undone.push(replace(edit @current, @done.pop() else panic("nothing was done")))
      "r" => @done.push(replace(edit @current, @undone.pop() else panic("nothing was undone")))
      else => {
        @done.push(@current)
        @undone.clear()
      }
    }
  }

  if key == "w" {
    @newest += 1
    @current = @newest
  }
}

// Someone at a window, and what the test has seen them do there.
type User {
  window: Window = Window(),
  screen: Text = "",
  pieces: Pieces = Pieces {},
  // What this window last opened or saved, its title, and which piece of work that was.
  kept: Drawing = Drawing.new(),
  kept_as: Text? = none,
  kept_piece: Int = 0,
  // Whether the user has said to lose the drawing, and hasn't gone back to it since.
  has_agreed: Bool = false,
}

fn User.press(edit self, key: Str) -> Outcome? {
  (before, files, question) = (copy @window.app, on_disk(), copy @screen)
  work = @work()
  @screen = @window.press(key)

  // Choosing to save a wiped drawing undoes the wipe.
  meaning = if key == "s" and question.contains("that you wiped") { "u" } else { key }
  if before.takes_commands() or meaning != key {
    @pieces.follow(meaning, has_changed: @window.app.sketch().drawing != before.sketch().drawing)
  }

  if key == "y" and question.contains("and lose it?") { @has_agreed = true }

  saved = @check_files(files, key, question)
  left = @check_drawing(before, work, meaning, question)
  if @screen.contains("and lose it?") and not question.contains("and lose it?") {
    expect not @has_another_copy(work)
    expect @screen.contains("is missing or has changed") == (work == @kept)
  }

  if not @screen.contains("Gallery") { @has_agreed = false }
  if @window.app.takes_commands() and not @screen.is_empty() {
    mark = if @is_kept_or_blank(@window.app.sketch().drawing) { "" } else { " (unsaved)" }
    heading = @screen.trim_prefix("╭ ").cut_text(" ─").0.cut(':').0
    expect heading == "{@title() else "Sketchpad"}{mark}"
  }

  saved else left
}

// A title belongs to the piece of work that it was given to, and to no other.
fn User.title(self) -> Text? {
  if @pieces.current == @kept_piece { @kept_as } else { none }
}

// On a grid that's blank because of a wipe, the work is what one undo would bring back.
fn User.work(self) -> Drawing {
  var back = copy @window.app
  is_after_wipe = @pieces.done.last() is some(earlier) and earlier != @pieces.current
  if is_after_wipe and @window.app.sketch().drawing == Drawing.new() { back.undo() }
  back.sketch().drawing
}

fn User.is_kept_or_blank(self, drawing: Drawing) -> Bool {
  drawing == @kept or drawing == Drawing.new()
}

// What was kept with no title is an example.
fn User.has_another_copy(self, drawing: Drawing) -> Bool {
  if drawing == Drawing.new() { return true }
  title = @kept_as else return drawing == @kept
  drawing == @kept and on_disk().get(title) == drawing
}

fn User.check_files(edit self, before: Map<Text, Drawing>, key: Str, question: Str) -> Outcome? {
  after = on_disk()
  drawing = @window.app.sketch().drawing
  is_save = (key == "\r" and question.contains("Save as"))
    or (key == "y" and question.contains("Replace it?"))
  notice = @screen.cut_text("Saved as “").1

  // The notice of an earlier save may still be showing.
  if not is_save or not @window.app.takes_commands() or notice is none {
    expect after == before
    return none
  }

  saved_as = (notice else "").cut_text("”").0
  var expected = copy before
  expected[saved_as] = drawing
  expect after == expected
  is_own = @title() == saved_as and before.get(saved_as) == @kept
  (@kept, @kept_as, @kept_piece) = (drawing, saved_as, @pieces.current)
  if not before.has(saved_as) { return :saved_new }
  if is_own { return :saved_over_own }

  // The title may be on the question's next line.
  asked_about = question.cut_text("already saved as").1?.cut_text("“").1?.cut_text("”").0
  expect key == "y" and asked_about == saved_as
  :replaced_after_yes
}

fn User.check_drawing(edit self, before: App, work: Drawing, key: Str, question: Str) -> Outcome? {
  (was, now) = (before.sketch().drawing, @window.app.sketch().drawing)
  is_chosen = key == "\r" and question.contains("Gallery")
  refused = @screen.cut_text("Can't open “").1?.cut_text("”").0
  is_opened = is_chosen and refused is none and not @screen.contains("and lose it?")
  if is_chosen and not is_opened {
    expect now == was and @window.app.title() == before.title()
    if @window.app.takes_commands() and refused is some(title) { expect not on_disk().has(title) }
  }

  if not is_opened and not @window.session.has_quit() {
    var back = copy @window.app
    if key == "u" { back.redo() } else { back.undo() }
    expect now == was or back.sketch().drawing == was
    return none
  }

  is_safe = @has_another_copy(work)
  expect is_safe or @has_agreed
  if @window.session.has_quit() {
    self = User {}
    return if is_safe { :quit_with_nothing_to_lose } else { :quit_after_yes }
  }

  (@kept, @kept_as) = (now, @window.app.title().map(title => Text(title)))
  (@pieces, @kept_piece) = (Pieces {}, 0)
  if @kept_as is some(title) { expect on_disk().get(title) == now }
  if is_safe { :opened_with_nothing_to_lose } else { :opened_after_yes }
}

// Whole saves and opens are here too, since single keys would seldom add up to one. Any of these
// may land in the middle of a dialog. A ↓ stands for that arrow, and a ⌫ for Backspace.
const phrases: List<Str> = [
  "6", "2", "o", "=", "x", "w", "u", "r", "e", "?", "q", "g", "s", "y", "y", "n", "\r", "\x1b",
  "\x1b", "s\r", "s⌫a\r", "s⌫a\r", "s⌫b\r", "g\r", "g↓\r", "↓",
]

// These keep to the drawing, so that undo and redo often cross a wipe and a save.
const wiping_phrases: List<Str> = [
  "6", "6o", "x", "w", "6w", "u", "uuu", "r", "rrr", "s\r\x1b", "s⌫a\ry", "s⌫b\ry", "q\x1b",
  "qs\x1b", "g\r\x1b",
]

// These often leave a saved drawing whose file has since gone. A ✂ deletes one of the files.
const deleting_phrases: List<Str> = [
  "6", "6o", "w", "u", "s⌫a\ry", "s⌫a\ry", "s⌫b\ry", "✂", "q\x1b", "✂q\x1b", "qs\r", "qy",
  "g\r\x1b", "g✂↓\r\x1b", "g↓\ry\r", "gy\r",
]

fn delete_a_file(edit rng: random.Rng) {
  if rng.choice(shelf.titles(folder)) is some(title) { io.remove("{folder}/{title}.sketch") }
}

fn play(seed: u64, choices: [Str]) -> Set<Outcome> {
  var rng = random.new(seed), users = [User {}, User {}], outcomes = Set<Outcome>()
  var turn = 0
  for _ in 0..40 {
    if rng.below(5) == 0 { turn = 1 - turn }

    // A save that fails must leave the work unsaved.
    Fs.free_bytes = if rng.below(8) == 0 { 0 } else { 1_000_000 }
    for char in choices[rng.below(choices.size)].chars {
      if char == '✂' {
        delete_a_file(edit rng)
        continue
      }

      key = "{char}".replace("↓", "\x1b[B").replace("⌫", "\x7f")
      if users[turn].press(key) is some(outcome) { outcomes.add(outcome) }
    }
  }

  outcomes
}

test "no run of keys in two windows loses or replaces a drawing without a yes" (seed: u64) {
  run_as_written()
  _ = play(seed, phrases)
}

test "a run that replaces a drawing whose title wraps in the question" {
  run_as_written()
  expect play(917519, phrases).has(:replaced_after_yes)
}

test "the same holds when wipes are undone and redone" (seed: u64) {
  run_as_written()
  _ = play(seed, wiping_phrases)
}

test "the same holds when files are deleted behind the windows' backs" (seed: u64) {
  set_time_limit(120s)
  run_as_written()
  _ = play(seed, deleting_phrases)
}

test "a run that chooses a drawing whose file was deleted while the gallery was open" {
  run_as_written()
  _ = play(32, deleting_phrases)
}

// Without this, the keys could stop reaching a dialog, and the random tests would still pass.
test "the random keys reach every way to save and to leave" {
  run_as_written()
  var met = Set<Outcome>()
  for seed in 0..20 { met.add_all(play(u64(seed), phrases)) }
  expect Outcome.all.filter(outcome => not met.has(outcome)) == []
}
