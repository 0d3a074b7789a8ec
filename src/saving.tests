// Saves, opens and leaves drawings through the screen, one example at a time.
import io
import system { FakeDisk }
import ./window { Window, screen_after }

with Fs, Disk, FileInfo, FileControl = FakeDisk.new()

test "a drawing is saved, and reopened from the gallery in a later run" {
  expect screen_after("66o").contains("Sketchpad (unsaved)")
  expect screen_after("66osproblem 1\r").contains("Saved as “problem 1”.")
  reopened = screen_after("g\r")
  expect reopened.contains("╭ problem 1 ─") and reopened.contains("CH₃───CH₂───OH")
}

test "saving over another drawing needs a yes, and saving over its own doesn't" {
  _ = screen_after("6sa\r6s\r")
  expect screen_after("g\r").contains("propane")
  expect screen_after("6osa\r").contains("Replace it?")
  _ = screen_after("6osa\rn\x1b")
  expect screen_after("g\r").contains("propane")
  _ = screen_after("6osa\ry")
  expect screen_after("g\r").contains("methanol")
}

test "a wiped drawing can be undone, and the next isn't saved over it" {
  expect screen_after("66w").contains("│ methane")
  expect screen_after("66wu").contains("│ propane")
  expect screen_after("66sa\rw6sa\r").contains("Replace it?")
}

test "a drawing that's brought back from before a wipe isn't saved over the one after it" {
  _ = screen_after("66sa\rw6osb\ruuus\r")
  expect screen_after("g\x1b[B\r").contains("│ methanol")
}

test "a wipe that's redone starts a new drawing too" {
  _ = screen_after("66wusa\rr6os\r")
  expect screen_after("g\r").contains("│ propane")
}

test "undoing a wipe gives the title back" { expect screen_after("66sa\rwu").contains("╭ a ─") }

test "unsaved work isn't dropped without a yes" {
  _ = screen_after("6osa\r")
  expect screen_after("66q").contains("Quit and lose it?")
  expect screen_after("66g").contains("Open another and lose it?")
  expect screen_after("66gn") == screen_after("66")
  expect screen_after("66gy\x1b") == screen_after("66")
  expect screen_after("66gy\r").contains("methanol")
}

test "a wipe isn't a yes, since w is next to q" {
  expect screen_after(each("66wq", "66wwq", "66w6uq")).contains("Quit and lose it?")
  expect screen_after("66wg").contains("Open another and lose it?")
}

test "the question after a wipe offers to save what was wiped" {
  expect screen_after("66wq").contains("The drawing that you wiped isn't saved")
  _ = screen_after("66wqsa\r")
  expect screen_after("g\r").contains("│ propane")
}

test "there's no question if what was wiped is saved, or another drawing has been begun" {
  expect not screen_after("66sa\rwq").contains("lose it?")
  expect not screen_after("66w6sb\rq").contains("lose it?")
}

const lost_copy = "The saved copy is missing or has changed."

test "q asks if the drawing's file was deleted, and s saves it again" {
  run_as_written()
  var window = Window()
  _ = window.press("668o26sp4\r")
  io.remove("sketches/p4.sketch")
  question = window.press("q")
  expect question.contains("Quit and lose it?") and question.contains(lost_copy)
  expect not question.contains("Saved as")
  expect window.press("s\r").contains("Saved as “p4”.")
  _ = window.press("q")
  expect window.session.has_quit()
  expect screen_after("g\r").contains("│ butan-2-ol")
}

test "g asks if another window has replaced the drawing's file, and so does saving over that" {
  run_as_written()
  var window = Window()
  _ = window.press("668o26sp4\r")
  _ = screen_after("6osp4\ry")
  question = window.press("g")
  expect question.contains("Open another and lose it?") and question.contains(lost_copy)
  expect window.press("s\r").contains("Replace it?")
}

test "q asks about a wiped drawing whose file was damaged, and a yes leaves the file alone" {
  run_as_written()
  _ = screen_after("668o26sp4\r")
  var window = Window()
  _ = window.press("g\r")
  io.save("sketches/p4.sketch", "junk")
  question = window.press("wq")
  expect question.contains("The drawing that you wiped") and question.contains(lost_copy)
  _ = window.press("y")
  expect window.session.has_quit() and io.read_text("sketches/p4.sketch") == "junk"
}

test "the gallery asks if the drawing's file was deleted while it was open" {
  run_as_written()
  var window = Window()
  expect window.press("668o26sp4\rg").contains("Gallery")
  io.remove("sketches/p4.sketch")
  expect window.press("\x1b[B\r").contains(lost_copy)
  expect window.press("y\r").contains("│ 3-methylhexane")
}

test "q quits at once if the file still holds the drawing, or it's an untouched example" {
  run_as_written()
  var window = Window()
  _ = window.press(each("668o26sp4\rq", "g\rq", "g\rwq"))
  expect window.session.has_quit()
}

test "a bad title, a damaged file and a full disk are reported, and the drawing is kept" {
  expect screen_after("6s../a\r").contains("A title can't")
  Fs.files["sketches/a.sketch"] = copy "shopping list".bytes
  damaged = screen_after("6gy\r")
  expect damaged.contains("Can't open “a”") and damaged.contains("│ ethane")
  Fs.free_bytes = 0
  full = screen_after("6sb\r")
  expect full.contains("Not saved") and full.contains("(unsaved)")
}

test "the gallery says so if it can't list the saved drawings" {
  Fs.files["sketches"] = copy "a file, where the folder should be".bytes
  expect screen_after("g").contains("Can't list your saved drawings")
}

test "whichever use of the folder fails, the reason can be read at any usual size" (
  extra_columns: u8,
  extra_rows: u8,
) {
  run_as_written()
  _ = screen_after("6sa\r")
  (path, typed) = each(("sketches", "g"), ("sketches/a.sketch", "g\r"), ("sketches", "6sb\r"))
  Fs.denied = [path]
  screen = screen_after(typed, (80 + Int(extra_columns) / 2, 24 + Int(extra_rows) / 8))
  for word in "\"{path}\": access is denied".words() { expect screen.contains(word) }
}

test "the gallery has the examples, after the user's own drawings" {
  expect screen_after("g\r").contains("3-methylhexane")
  _ = screen_after("6sa\r")
  expect screen_after("g\x1b[B\r").contains("3-methylhexane")
  expect not screen_after("g\x1b[B\rg").contains("lose it?")
}
