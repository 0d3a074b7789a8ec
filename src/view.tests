// A Session runs the view with no terminal.
import extra/tui { Frame }

fn frame_after(typed: Str, size: (Int, Int) = (80, 24)) -> Frame {
  var app = App.new(), session = ui.Session.new(size)
  session.send_keys(typed, uses_alt: false)
  session.render((edit provider) => with ui.View = edit provider { show(edit app) })
}

fn screen_after(typed: Str) -> Text { frame_after(typed).text() }

test "arrows and digits grow a chain" {
  expect screen_after("\x1b[C\x1b[C").contains("CH₃───CH₂───CH₃")
  expect screen_after("66") == screen_after("\x1b[C\x1b[C")
}

test "a refused key says why, until the next key" {
  expect screen_after("381").contains("would cross")
  expect not screen_after("3816").contains("would cross")
}

test "the cursor stays in view when the drawing is larger than the screen" {
  out = each("6", "3", "2", "1", "4", "7", "8", "9").repeat(30)
  expect ui.highlighted_text(frame_after(out)).contains("C")
}

test "hydrogens and the formula follow each edit" {
  expect screen_after("66o").contains("CH₃───CH₂───OH")
  expect screen_after("66o=").contains("CH₃───CH════O")
  expect screen_after("66o=").contains("C₂H₄O")
  expect screen_after("6==").contains("CH≡≡≡≡CH")
}

test "each element has a key" {
  for (key, label) in [
    ("n", "NH₂"),
    ("f", "F"),
    ("l", "Cl"),
    ("b", "Br"),
    ("i", "I"),
    ("oc", "CH₃"),
  ] {
    expect screen_after("6{key}").contains("CH₃───{label} ")
  }
}

test "an overbonded atom is flagged without relying on color" {
  expect screen_after("6l6").contains("CH₃───Cl!───CH₃")
}

test "Tab and Shift-Tab move without drawing, Space picks a bond, and x erases" {
  expect screen_after("66\to").contains("OH────CH₂───CH₃")
  expect screen_after("66\x1b[Zo").contains("CH₃───O─────CH₃")
  expect screen_after("664 =").contains("CH₂═══CH────CH₃")
  expect screen_after("66x") == screen_after("6")
}

test "u undoes and r redoes, and moving the cursor isn't a step" {
  expect screen_after("66o=uu") == screen_after("66")
  expect screen_after("66o=uur") == screen_after("66o")
  expect screen_after("66o44u") == screen_after("66")
  expect screen_after("u").contains("nothing to undo")
  expect screen_after("6u2r").contains("nothing to redo")
}

test "a ring is reported when it's closed, and not once it's opened" {
  expect screen_after("631479").contains("a ring of 6")
  expect screen_after("631479").contains("C₆H₁₂")
  expect not screen_after("631479-").contains("a ring of")
}
