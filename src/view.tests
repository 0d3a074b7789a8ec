// Looks at the screen's layout, and at what its panels say about a drawing.
import system { FakeDisk }
import ./analysis { Analysis }
import ./panels
import ./window { Window, screen_after }

with Fs, Disk, FileInfo, FileControl = FakeDisk.new()

test "hydrogens and the formula follow each edit" {
  expect screen_after("66o").contains("CH₃───CH₂───OH")
  expect screen_after("66o=").contains("CH₃───CH════O")
  expect screen_after("66o=").contains("C₂H₄O")
  expect screen_after("6==").contains("CH≡≡≡≡CH")
}

test "an overbonded atom is flagged without relying on color" {
  expect screen_after("6l6").contains("CH₃───Cl!───CH₃")
}

test "a ring is reported when it's closed, and not once it's opened" {
  expect screen_after("631479").contains("a ring of 6")
  expect screen_after("631479").contains("C₆H₁₂")
  expect not screen_after("631479-").contains("a ring of")
}

test "the name follows each edit, with the one before it for comparison" {
  expect screen_after("").contains("│ methane")
  expect screen_after("6642").contains("│ 2-methylpropane")
  expect screen_after("6642l").contains("│ 2-chloropropane")
  expect screen_after("6642l8").contains("Before the change: 2-methylpropane")
}

test "there's no earlier name after opening a drawing, or after one that had no name" {
  expect screen_after("66").contains("Before the change: ethane")
  (typed, name) = each(("66gy\r", "3-methylhexane"), ("6l6x", "chloromethane"))
  screen = screen_after(typed)
  expect screen.contains("│ {name} ") and not screen.contains("Before the change")
}

test "the name's panel is beside the drawing from 110 columns, and below it until then" {
  expect screen_after("668o26", (110, 24)).lines()[0].contains("╮╭ Name")
  expect screen_after("668o26", (109, 24)).contains("╯\n╭ Name")
}

test "a name's prefixes, stem and suffix each have a color" {
  var window = Window()
  row = window.frame_after("682286o")
      .runs()
      .first_where(runs => runs.any(run => run.style.bold and run.text == "2-methyl"))
    else panic("there's no name")
  expect row.filter(run => run.style.bold).map(run => (run.text, run.style.color))
    == [("2-methyl", :green), ("propan", :cyan), ("-2-ol", :magenta)]
}

test "an invalid drawing shows the reason, and no name at all" {
  expect screen_after("6l6").contains("No name. This isn't a valid molecule: an atom marked !")
  expect screen_after("66-").contains("in separate pieces")
  screen = screen_after(each("6l6", "66-"))
  expect not screen.contains("ane") and screen.contains("Formula: none")
}

test "a screen of any size can be drawn" (columns: u8, rows: u8) {
  _ = screen_after(each("6642l", "6642lej"), (Int(columns), Int(rows)))
}

test "the explanation numbers the parent, and a rival when its step is selected" {
  chlorobutane = "66642l"
  expect screen_after("{chlorobutane}e").contains("C4────C3────C2────C1")
  expect screen_after("{chlorobutane}e").contains("Counting from the other end loses by rule 9")
  expect screen_after("{chlorobutane}ejj").contains("C1────C2────C3────C4")
  expect screen_after("{chlorobutane}ejj").contains("a rival, which lost")
  expect screen_after("{chlorobutane}ejjk").contains("C4────C3────C2────C1")
  expect screen_after("{chlorobutane}ee") == screen_after(chlorobutane)
}

test "the explanation shows the parent, even if the cursor is far from it" {
  screen = screen_after("o663147988888e")
  expect screen.contains("│ 1-pentylcyclohexan-1-ol") and screen.contains("the numbered ring")
  drawing = panels.drawing_panel(screen).rows.join("\n")
  for locant in 1..=6 { expect drawing.contains("C{locant}") }
}

test "the explanation follows an edit, and has nothing to say about an invalid drawing" {
  expect screen_after("66ejjjjjjj6o").contains("C3────C2────C1────OH")
  expect screen_after("6ejl6").contains("No name.") and not screen_after("6ejl6").contains("Parent")
}

test "a molecule has one name, whichever atom it's started from and whichever way it points" {
  typed = each("o66826", "68266o", "622o886", "o33913", "24622o", "666uuu68266lo")
  expect screen_after(typed).contains("│ 2-methylpropan-1-ol ")
}

const any_keys = "66224831979conflbi==- \txwurrejjk?sgyna\r\x1b"

test "after any keys, the screen has the name of the drawing as it is now" (choices: List<u8>) {
  set_time_limit(120s)
  var window = Window((120, 30))
  for choice in choices {
    index = choice % any_keys.size
    screen = window.press(any_keys[index..index + 1])
    fresh = Analysis.of(window.app.sketch().drawing)
    expect window.app.analysis == fresh
    if window.app.takes_commands() {
      expect screen.contains(fresh.name()?.first_bytes(20) else "No name.")
    }
  }
}

const readme: Str = embed "../README.md"

test "the first steps in README.md run as shown" {
  var window = Window()
  expect readme.contains(window.press("668o26").replace("\u{a0}", " "))
  verdict = window.press("eabutan-3-ol\r").cut_text("╭ Name").1 else panic("there's no panel")
  expect readme.contains(verdict.cut_text("╰").0)
}
