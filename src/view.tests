import io
import system { FakeDisk }
import ./analysis { Analysis }
import ./panels
import ./window { Window, screen_after }

with Fs, Disk, FileInfo, FileControl = FakeDisk.new()

// Returns the screen down to the formula. What's below that depends on how the drawing was reached.
fn result_after(typed: Str) -> Text { screen_after(typed).cut_text("Rings:").0 }

test "arrows and digits grow a chain" {
  expect screen_after("\x1b[C\x1b[C").contains("CH₃───CH₂───CH₃")
  expect screen_after("66") == screen_after("\x1b[C\x1b[C")
}

test "a refused key says why, until the next key" {
  expect screen_after("381").contains("would cross")
  expect not screen_after("3816").contains("would cross")
}

test "the cursor stays in view when the drawing is larger than the screen" {
  out = each("6", "3", "2", "1", "4", "7", "8", "9").repeat(30)
  var window = Window()
  expect ui.highlighted_text(window.frame_after(out)).contains("C")
}

test "an upright triple bond at the left edge has three strokes" {
  (columns, length, name) =
    each((77, 12, "tetradec-1-yne"), (78, 12, "tetradec-1-yne"), (83, 13, "pentadec-1-yne"))
  typed = "8==2" + "6".repeat(length) + each("", "e", "\t", "\te")
  screen = screen_after(typed, (columns, 24))
  expect screen.contains("│ {name} ")

  // The top atom is alone in its row, so the bond is the only thing in the next.
  rows = panels.drawing_panel(screen).rows
  top = rows.find_where(row => row.contains("C")) else panic("there's no atom")
  if rows.count(row => row.contains("C")) == 2 {
    expect rows[top + 1].trim() == "│││"
  } else {
    // The chain is a column too long, so the view has scrolled to the cursor at its other end.
    expect columns != 78 and not typed.ends_with("e") and not typed.ends_with("\t")
  }
}

test "hydrogens and the formula follow each edit" {
  expect screen_after("66o").contains("CH₃───CH₂───OH")
  expect screen_after("66o=").contains("CH₃───CH════O")
  expect screen_after("66o=").contains("C₂H₄O")
  expect screen_after("6==").contains("CH≡≡≡≡CH")
}

test "each element has a key" {
  for (key, label) in [
    ("n", "NH₂"),
    ("f", "F"),
    ("l", "Cl"),
    ("b", "Br"),
    ("i", "I"),
    ("oc", "CH₃"),
  ] {
    expect screen_after("6{key}").contains("CH₃───{label} ")
  }
}

test "an overbonded atom is flagged without relying on color" {
  expect screen_after("6l6").contains("CH₃───Cl!───CH₃")
}

test "Tab and Shift-Tab move without drawing, Space picks a bond, and x erases" {
  expect screen_after("66\to").contains("OH────CH₂───CH₃")
  expect screen_after("66\x1b[Zo").contains("CH₃───O─────CH₃")
  expect screen_after("664 =").contains("CH₂═══CH────CH₃")
  expect result_after("66x") == result_after("6")
}

test "u undoes and r redoes, and moving the cursor isn't a step" {
  expect result_after("66o=uu") == result_after("66")
  expect result_after("66o=uur") == result_after("66o")
  expect result_after("66o44u") == result_after("66")
  expect screen_after("u").contains("nothing to undo")
  expect screen_after("6u2r").contains("nothing to redo")
}

test "a ring is reported when it's closed, and not once it's opened" {
  expect screen_after("631479").contains("a ring of 6")
  expect screen_after("631479").contains("C₆H₁₂")
  expect not screen_after("631479-").contains("a ring of")
}

test "the name follows each edit, with the one before it for comparison" {
  expect screen_after("").contains("│ methane")
  expect screen_after("6642").contains("│ 2-methylpropane")
  expect screen_after("6642l").contains("│ 2-chloropropane")
  expect screen_after("6642l8").contains("Before the change: 2-methylpropane")
}

test "an invalid drawing shows the reason, and no name at all" {
  expect screen_after("6l6").contains("No name. This isn't a valid molecule: an atom marked !")
  expect screen_after("66-").contains("in separate pieces")
  screen = screen_after(each("6l6", "66-"))
  expect not screen.contains("ane") and screen.contains("Formula: none")
}

test "a screen of any size can be drawn" (columns: u8, rows: u8) {
  _ = screen_after(each("6642l", "6642lej"), (Int(columns), Int(rows)))
}

test "the explanation numbers the parent, and a rival when its step is selected" {
  chlorobutane = "66642l"
  expect screen_after("{chlorobutane}e").contains("C4────C3────C2────C1")
  expect screen_after("{chlorobutane}e").contains("Counting from the other end loses by rule 9")
  expect screen_after("{chlorobutane}ejj").contains("C1────C2────C3────C4")
  expect screen_after("{chlorobutane}ejj").contains("a rival, which lost")
  expect screen_after("{chlorobutane}ejjk").contains("C4────C3────C2────C1")
  expect screen_after("{chlorobutane}ee") == screen_after(chlorobutane)
}

test "the explanation shows the parent, even if the cursor is far from it" {
  screen = screen_after("o663147988888e")
  expect screen.contains("│ 1-pentylcyclohexan-1-ol") and screen.contains("the numbered ring")
  drawing = panels.drawing_panel(screen).rows.join("\n")
  for locant in 1..=6 { expect drawing.contains("C{locant}") }
}

test "the explanation follows an edit, and has nothing to say about an invalid drawing" {
  expect screen_after("66ejjjjjjj6o").contains("C3────C2────C1────OH")
  expect screen_after("6ejl6").contains("No name.") and not screen_after("6ejl6").contains("Parent")
}

test "a drawing is saved, and reopened from the gallery in a later run" {
  expect screen_after("66o").contains("Sketchpad (unsaved)")
  expect screen_after("66osproblem 1\r").contains("Saved as “problem 1”.")
  reopened = screen_after("g\r")
  expect reopened.contains("╭ problem 1 ─") and reopened.contains("CH₃───CH₂───OH")
}

test "saving over another drawing needs a yes, and saving over its own doesn't" {
  _ = screen_after("6sa\r6s\r")
  expect screen_after("g\r").contains("propane")
  expect screen_after("6osa\r").contains("Replace it?")
  _ = screen_after("6osa\rn\x1b")
  expect screen_after("g\r").contains("propane")
  _ = screen_after("6osa\ry")
  expect screen_after("g\r").contains("methanol")
}

test "a wiped drawing can be undone, and the next isn't saved over it" {
  expect screen_after("66w").contains("│ methane")
  expect screen_after("66wu").contains("│ propane")
  expect screen_after("66sa\rw6sa\r").contains("Replace it?")
}

test "a drawing that's brought back from before a wipe isn't saved over the one after it" {
  _ = screen_after("66sa\rw6osb\ruuus\r")
  expect screen_after("g\x1b[B\r").contains("│ methanol")
}

test "a wipe that's redone starts a new drawing too" {
  _ = screen_after("66wusa\rr6os\r")
  expect screen_after("g\r").contains("│ propane")
}

test "undoing a wipe gives the title back" { expect screen_after("66sa\rwu").contains("╭ a ─") }

test "unsaved work isn't dropped without a yes" {
  _ = screen_after("6osa\r")
  expect screen_after("66q").contains("Quit and lose it?")
  expect screen_after("66g").contains("Open another and lose it?")
  expect screen_after("66gn") == screen_after("66")
  expect screen_after("66gy\x1b") == screen_after("66")
  expect screen_after("66gy\r").contains("methanol")
}

test "a wipe isn't a yes, since w is next to q" {
  expect screen_after(each("66wq", "66wwq", "66w6uq")).contains("Quit and lose it?")
  expect screen_after("66wg").contains("Open another and lose it?")
}

test "the question after a wipe offers to save what was wiped" {
  expect screen_after("66wq").contains("The drawing that you wiped isn't saved")
  _ = screen_after("66wqsa\r")
  expect screen_after("g\r").contains("│ propane")
}

test "there's no question if what was wiped is saved, or another drawing has been begun" {
  expect not screen_after("66sa\rwq").contains("lose it?")
  expect not screen_after("66w6sb\rq").contains("lose it?")
}

const lost_copy = "The saved copy is missing or has changed."

test "q asks if the drawing's file was deleted, and s saves it again" {
  run_as_written()
  var window = Window()
  _ = window.press("668o26sp4\r")
  io.remove("sketches/p4.sketch")
  question = window.press("q")
  expect question.contains("Quit and lose it?") and question.contains(lost_copy)
  expect not question.contains("Saved as")
  expect window.press("s\r").contains("Saved as “p4”.")
  _ = window.press("q")
  expect window.session.has_quit()
  expect screen_after("g\r").contains("│ butan-2-ol")
}

test "g asks if another window has replaced the drawing's file, and so does saving over that" {
  run_as_written()
  var window = Window()
  _ = window.press("668o26sp4\r")
  _ = screen_after("6osp4\ry")
  question = window.press("g")
  expect question.contains("Open another and lose it?") and question.contains(lost_copy)
  expect window.press("s\r").contains("Replace it?")
}

test "q asks about a wiped drawing whose file was damaged, and a yes leaves the file alone" {
  run_as_written()
  _ = screen_after("668o26sp4\r")
  var window = Window()
  _ = window.press("g\r")
  io.save("sketches/p4.sketch", "junk")
  question = window.press("wq")
  expect question.contains("The drawing that you wiped") and question.contains(lost_copy)
  _ = window.press("y")
  expect window.session.has_quit() and io.read_text("sketches/p4.sketch") == "junk"
}

test "the gallery asks if the drawing's file was deleted while it was open" {
  run_as_written()
  var window = Window()
  expect window.press("668o26sp4\rg").contains("Gallery")
  io.remove("sketches/p4.sketch")
  expect window.press("\x1b[B\r").contains(lost_copy)
  expect window.press("y\r").contains("│ 3-methylhexane")
}

test "q quits at once if the file still holds the drawing, or it's an untouched example" {
  run_as_written()
  var window = Window()
  _ = window.press(each("668o26sp4\rq", "g\rq", "g\rwq"))
  expect window.session.has_quit()
}

test "a bad title, a damaged file and a full disk are reported, and the drawing is kept" {
  expect screen_after("6s../a\r").contains("A title can't")
  Fs.files["sketches/a.sketch"] = copy "shopping list".bytes
  damaged = screen_after("6gy\r")
  expect damaged.contains("Can't open “a”") and damaged.contains("│ ethane")
  Fs.free_bytes = 0
  full = screen_after("6sb\r")
  expect full.contains("Not saved") and full.contains("(unsaved)")
}

test "the gallery says so if it can't list the saved drawings" {
  Fs.files["sketches"] = copy "a file, where the folder should be".bytes
  expect screen_after("g").contains("Can't list your saved drawings")
}

test "whichever use of the folder fails, the reason can be read at any usual size" (
  extra_columns: u8,
  extra_rows: u8,
) {
  run_as_written()
  _ = screen_after("6sa\r")
  (path, typed) = each(("sketches", "g"), ("sketches/a.sketch", "g\r"), ("sketches", "6sb\r"))
  Fs.denied = [path]
  screen = screen_after(typed, (80 + Int(extra_columns) / 2, 24 + Int(extra_rows) / 8))
  for word in "\"{path}\": access is denied".words() { expect screen.contains(word) }
}

test "the gallery has the examples, after the user's own drawings" {
  expect screen_after("g\r").contains("3-methylhexane")
  _ = screen_after("6sa\r")
  expect screen_after("g\x1b[B\r").contains("3-methylhexane")
  expect not screen_after("g\x1b[B\rg").contains("lose it?")
}

test "the help states the convention, and numbers its rules as the explanation does" {
  help = screen_after("?", (100, 120))
  expect help.contains("IUPAC 1979") and help.contains("an ester or an anhydride")
  expect help.contains("9.  the lowest numbers for substituents")
  expect screen_after("?\x1b[F").contains("aldehyde groups on one branched chain")
  expect screen_after("?6o\x1b") == screen_after("")
}

test "a C=O doesn't count as one of a chain's double bonds, as the help says" {
  expect screen_after("?", (100, 120)).contains("so a C=O doesn't")
  expect screen_after("o68o=2666644422o=86").contains("│ 2-acetylpentanoic acid")
}

test "the help's rings are what it says" {
  expect screen_after("631479").contains("│ cyclohexane")
  expect screen_after("93148").contains("│ cyclopentane")
}

test "a molecule has one name, whichever atom it's started from and whichever way it points" {
  typed = each("o66826", "68266o", "622o886", "o33913", "24622o", "666uuu68266lo")
  expect screen_after(typed).contains("│ 2-methylpropan-1-ol ")
}

const any_keys = "66224831979conflbi==- \txwurrejjk?sgyna\r\x1b"

test "after any keys, the screen has the name of the drawing as it is now" (choices: List<u8>) {
  set_time_limit(120s)
  var window = Window((120, 30))
  for choice in choices {
    index = choice % any_keys.size
    screen = window.press(any_keys[index..index + 1])
    fresh = Analysis.of(window.app.sketch().drawing)
    expect window.app.analysis == fresh
    if window.app.dialog is none {
      expect screen.contains(fresh.name()?.first_bytes(20) else "No name.")
    }
  }
}
