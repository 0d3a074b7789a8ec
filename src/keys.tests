// Sends the bytes that a terminal sends for each key, and looks at what's drawn.
import system { FakeDisk }
import ./window { screen_after }

with Fs, Disk, FileInfo, FileControl = FakeDisk.new()

// Returns the column and the row where this label first appears.
fn place_of(screen: Str, label: Str) -> (Int, Int) {
  before = screen.cut_text(label).0
  (before.cut_last('\n').1?.char_count() else panic("it's in the heading"), before.count("\n"))
}

table Arrow | sent: Str | digit: Str | rightward: Int | downward: Int {
  up        | "\x1b[A"  | "8"        | 0              | -1
  down      | "\x1b[B"  | "2"        | 0              | 1
  left      | "\x1b[D"  | "4"        | -1             | 0
  right     | "\x1b[C"  | "6"        | 1              | 0
  home      | "\x1b[H"  | "7"        | -1             | -1
  page_up   | "\x1b[5~" | "9"        | 1              | -1
  end       | "\x1b[F"  | "1"        | -1             | 1
  page_down | "\x1b[6~" | "3"        | 1              | 1
}

test "each arrow, each corner of the number pad and each digit draws the way that it points" {
  arrow = each(Arrow.all)
  screen = screen_after("o" + each(arrow.sent, arrow.digit))
  (oxygen, carbon) = (place_of(screen, "OH"), place_of(screen, "CH₃"))
  expect screen.contains("│ methanol ")
  expect (carbon.0 - oxygen.0, carbon.1 - oxygen.1) == (arrow.rightward * 6, arrow.downward * 2)
}

test "x, Backspace and Delete each erase the atom" {
  expect screen_after("66" + each("x", "\x7f", "\x1b[3~")).contains("│ ethane ")
}

test "= and + raise the bond, and - lowers it" {
  expect screen_after("6" + each("=", "+", "==-")).contains("│ ethene ")
}

test "arrows and digits grow a chain" {
  expect screen_after("\x1b[C\x1b[C").contains("CH₃───CH₂───CH₃")
  expect screen_after("66") == screen_after("\x1b[C\x1b[C")
}

test "each element has a key" {
  for (key, label) in [
    ("n", "NH₂"),
    ("f", "F"),
    ("l", "Cl"),
    ("b", "Br"),
    ("i", "I"),
    ("oc", "CH₃"),
  ] {
    expect screen_after("6{key}").contains("CH₃───{label} ")
  }
}

// Returns the screen down to the formula. What's below that depends on how the drawing was reached.
fn result_after(typed: Str) -> Text { screen_after(typed).cut_text("Rings:").0 }

test "Tab and Shift-Tab move without drawing, Space picks a bond, and x erases" {
  expect screen_after("66\to").contains("OH────CH₂───CH₃")
  expect screen_after("66\x1b[Zo").contains("CH₃───O─────CH₃")
  expect screen_after("664 =").contains("CH₂═══CH────CH₃")
  expect result_after("66x") == result_after("6")
}

test "u undoes and r redoes, and moving the cursor isn't a step" {
  expect result_after("66o=uu") == result_after("66")
  expect result_after("66o=uur") == result_after("66o")
  expect result_after("66o44u") == result_after("66")
  expect screen_after("u").contains("nothing to undo")
  expect screen_after("6u2r").contains("nothing to redo")
}

test "a refused key says why, until the next key" {
  expect screen_after("381").contains("would cross")
  expect not screen_after("3816").contains("would cross")
}

test "x and = say why they can't be used" {
  expect screen_after("x").contains("That's the only atom, so it can be changed but not erased.")
  expect screen_after("=").contains("This atom has no bond to change.")
  expect screen_after("6===").contains("A bond can't be more than triple.")
}
