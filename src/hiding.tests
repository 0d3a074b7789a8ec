// Practices with the name hidden, through the screen.
import random
import system { FakeDisk }
import ./panels { drawing_panel, name_panel }
import ./window { Window }

with Fs, Disk, FileInfo, FileControl = FakeDisk.new()

const hidden = "Hidden. Press h to show the name."
const butanol = "668o26"

test "h hides the name and the one before it, and h shows them again" {
  var window = Window()
  expect name_panel(window.press("{butanol}h")) == "{hidden} Formula: C₄H₁₀O Rings: none "
  screen = window.press("6")
  expect name_panel(screen) == "{hidden} Formula: C₅H₁₂O Rings: none "
    and not screen.contains("-ol")
  expect name_panel(window.press("h"))
    == "pentan-3-ol Formula: C₅H₁₂O Rings: none Before the change: butan-2-ol"
}

test "a verdict gives the hidden name only if the answer is Right, and h keeps it" {
  var window = Window()
  _ = window.press("{butanol}h")
  wrong = window.answer("butan-3-ol")
  expect name_panel(wrong)
    .contains("rule 5, the lowest numbers for principal groups: your 3 against")
  expect name_panel(wrong).ends_with("2. Your answer:    butan-3-ol Program's name: {hidden}")
  expect wrong.contains("C1────C2────C3────C4") and not wrong.contains("butan-2-ol")
  shown = window.press("h")
  expect name_panel(shown) == name_panel(wrong).replace(hidden, "butan-2-ol")
  expect drawing_panel(shown) == drawing_panel(wrong)
  expect window.press("h") == wrong

  right = name_panel(window.answer("2-butanol"))
  expect right.starts_with("Verdict: Right That's") and right.ends_with("name: butan-2-ol")
  expect name_panel(window.press(each("\x1b", "6", "6u"))).starts_with(hidden)
}

test "all else in a verdict stays as it is, even a correction that spells out the name" {
  answer = each("butan2ol", "2-hydroxybutane", "1-butanol", "butan-5-ol", "butanol", "")
  var plain = Window(), hiding = Window()
  _ = plain.press(butanol)
  _ = hiding.press("{butanol}h")
  (before, some(_)) =
    name_panel(plain.answer(answer)).cut_text("Program's name") else panic("no name")
  expect name_panel(hiding.answer(answer)) == "{before}Program's name: {hidden}"
  expect before.contains("“butan-2-ol”") == (answer == "butan2ol")
}

test "hiding closes the explanation, and e then asks for h" {
  var window = Window()
  expect window.press("666644228848e").contains("C3")
  closed = window.press("h")
  expect name_panel(closed) == "{hidden} Formula: C₈H₁₈ Rings: none " and not closed.contains("C3")
  refused = window.press("e")
  expect refused.contains("Press h first.")
  expect name_panel(refused) == name_panel(closed) and not refused.contains("C3")

  _ = window.press("a")
  for char in "3-ethyl-2-methylhexane".chars { _ = window.press("{char}") }
  verdict = name_panel(window.press("\r"))
  expect verdict.starts_with("Verdict: A different molecule Your answer describes C₉H₂₀")
  expect verdict.ends_with("3-ethyl-2-methylhexane Program's name: {hidden}")
  expect name_panel(window.press("e")) == verdict

  shown = window.press("h")
  expect not shown.contains("Press h") and not shown.contains("▸ Group")
  expect window.press("e").contains("▸ Group")
}

test "an example opens with its name hidden" {
  var window = Window()
  screen = window.press("hg\r")
  expect screen.contains("Formula: C₇H₁₆") and not screen.contains("3-methylhexane")
  expect window.press("h").contains("│ 3-methylhexane ")
}

test "hiding leaves undo and the save alone, and isn't saved itself" {
  run_as_written()
  var window = Window()
  saved = window.press("{butanol}shw 4\rh")
  expect saved.contains("╭ hw 4 ─") and saved.contains(hidden)
  expect name_panel(window.press("u")).starts_with("{hidden} Formula: C₃H₈O ")
  expect window.press("r") == saved
  _ = window.press("q")
  expect window.session.has_quit()

  var next = Window()
  expect next.press("").contains("│ methane ")
  expect next.press("g\r").contains("│ butan-2-ol ")
}

test "the name stays hidden through a wipe, a save and the other dialogs" {
  run_as_written()
  var window = Window()
  screen = window.press("{butanol}h{each("w", "wu", "sh\r", "sh\rg\r", "?h\x1b", "qh\x1b")}")
  expect name_panel(screen).starts_with(hidden)
}

test "a drawing with no name still says what stopped it, and that there's none to explain" {
  (drawing, reason) = each(("6l6", "an atom marked !"), ("68o=26o66", "an ester"))
  var window = Window()
  shown = name_panel(window.press("h{drawing}"))
  expect shown.starts_with("No name.") and shown.contains(reason)
  refused = window.press("e")
  expect refused.contains("There's no name to explain.") and not refused.contains("Press h")
  expect name_panel(refused) == shown
  expect name_panel(window.press("w")).starts_with(hidden)
}

test "whatever stops a name, no key says that there's one to show" {
  drawing = each("6l6", "66-", "68o=26o66", "6n6", "6o6o", "62483", "o")
  var window = Window()
  reason = name_panel(window.press("h{drawing}"))
  expect reason.starts_with("No name.")
  for key in ["e", "j", "k", "a", "\x1b", "e", "h", "e", "h", "e"] {
    screen = window.press(key)
    expect name_panel(screen) == reason and not screen.contains("Press h")
  }
}

test "the hints show h, and take no more rows for it" {
  (keys, hint, rows) = each(
    ("", "h hide", 2),
    ("h", "h show", 2),
    ("e", "h hide", 1),
    ("aethane\r", "h hide", 1),
    ("haethane\r", "h show", 1),
  )

  var window = Window()
  screen = window.press(keys).replace("\u{a0}", " ")
  below = screen.lines().reversed().find_where(row => row.starts_with("╰"))
  expect screen.contains(hint) and screen.contains("q quit")
  expect below == rows + 1  // One row is for a notice.
}

// Each of these leaves no dialog open. The answers aren't spelled as the program's names are, so a
// name on the screen can only have come from the program.
const phrases: List<Str> = [
  "h", "h", "6", "6", "2", "4", "o", "=", "-", "x", "w", "u", "r", "\t", "e", "e", "j", "\x1b",
  "s\x15hw\ry", "gy\r", "gy\x1b[B\r", "a\x15METHANE\r", "a\x15ETHANE\r", "a\x151-METHYLETHANE\r",
]

test "after any keys, a hidden name is on the screen only with a Right answer" (seed: u64) {
  run_as_written()
  var rng = random.new(seed), is_hidden = false
  var window = Window((each(80, 200), 30))
  for _ in 0..25 {
    keys = phrases[rng.below(phrases.size)]

    // With no name to check, the answer's letters would draw.
    if keys.starts_with("a") and window.app.analysis.name() is none { continue }
    if keys == "h" { is_hidden = not is_hidden }
    screen = window.press(keys)

    // Nothing says that there's a name to show when there isn't, or the other way round.
    name = window.app.analysis.name() else {
      expect screen.contains("No name.") and not screen.contains("Press h")
      continue
    }

    expect not screen.lower_ascii().contains("no name")
    is_withheld = is_hidden and not screen.contains("That's a correct name")
    expect screen.contains(hidden) == is_withheld
    expect screen.contains(" {name} ") == not is_withheld
    if is_hidden {
      expect not screen.contains("Before the change") and not screen.contains("▸")
      expect screen.contains("C1") == screen.contains("your parent, numbered your way")
    }
  }
}
