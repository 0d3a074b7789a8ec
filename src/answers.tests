// Checks answers through the screen, as a student would.
import random
import system { FakeDisk }
import ./analysis { Analysis }
import ./checking/check
import ./panels { drawing_panel, name_panel }
import ./window { Window, screen_after }

with Fs, Disk, FileInfo, FileControl = FakeDisk.new()

fn screen_for(drawing: Str, answer: Str) -> Text {
  var window = Window()
  _ = window.press(drawing)
  window.answer(answer)
}

// Each line has an answer, and then pieces of what's said about it, with bars between them. Both
// names have to be there too, under their labels.
fn expect_verdicts(drawing: Str, name: Str, heading: Str, lines: Str) {
  for line in lines.lines() {
    answer = line.cut('|').0
    shown = name_panel(screen_for(drawing, answer))
    expect shown.starts_with("Verdict: {heading} ")
    expect shown.contains("Your answer:    {answer.trim()} Program's name: {name}")
    for words in line.split('|').list()[1..] { expect shown.contains(words.trim()) }
  }
}

const right = "Right That's"
const wrong_name = "Right molecule, wrong name"
const different = "A different molecule"
const cant_tell = "Can't tell"
const butanol = "668o26"

test "butan-2-ol, named rightly and wrongly" {
  expect_verdicts(butanol, "butan-2-ol", right, "butan-2-ol\n 2-Butanol ")
  expect_verdicts(butanol, "butan-2-ol", wrong_name, """
    butan-3-ol          | rule 5, the lowest numbers for principal groups: your 3 against the winner's 2.
    1-methylpropan-1-ol | rule 3, the most carbons: your 3 against the winner's 4.
    2-hydroxybutane     | The alcohol is the principal group, so it should be the suffix
    """)
}

test "the drawing shows my parent, numbered my way" {
  screen = screen_for(butanol, "butan-3-ol")
  expect screen.contains("your parent, numbered your way")
  rows = drawing_panel(screen).rows.map(row => Text(row.trim_end()))
  top = rows.find_where(row => row.ends_with("OH")) else panic("there's no OH")
  expect rows[top + 2].ends_with("C1────C2────C3────C4")
  expect rows[top + 2].cut_text("C3").0.char_count() == rows[top].cut_text("OH").0.char_count()
  expect screen_for(butanol, "1-methylpropan-1-ol").contains("C3────C2────C1────CH₃")
  expect screen_for(butanol, each("2-butanol", "1-butanol")).contains("CH₃───CH₂───CH────CH₃")
}

test "answers that aren't butan-2-ol" {
  expect_verdicts(butanol, "butan-2-ol", different, """
    1-butanol | C₄H₁₀O, which is an isomer | is butan-1-ol.
    butanone  | C₄H₈O, which is not an isomer | is butan-2-one.
    """)
  expect_verdicts(
    butanol,
    "butan-2-ol",
    "Impossible",
    """
      butan-5-ol             | There's no C5
      2,2-dimethylbutan-2-ol | C2 of your parent would have 5 bonds
      """,
  )
  expect_verdicts(
    butanol,
    "butan-2-ol",
    "Can't tell",
    """
      butanol        | A number is missing
      butan-2-oll    | stopped after “butan-2-ol”, at “l”
      (R)-butan-2-ol | can't be checked against a drawing
      """,
  )
}

test "3-ethyl-2-methylpentane" {
  expect_verdicts("666644228848", "3-ethyl-2-methylpentane", wrong_name, """
    3-isopropylpentane      | rule 8, | your 1 against the winner's 2.
    3-ethyl-4-methylpentane | rule 9, | your 3,4 against the winner's 2,3.
    4-methyl-3-ethylpentane | rule 9, | your 3,4 against the winner's 2,3.
    2-methyl-3-ethylpentane | out of alphabetical order
    """)
}

test "a ring with an isopropyl" {
  (drawing, name) = ("631479826312466", "1-methyl-4-(1-methylethyl)cyclohexane")
  expect_verdicts(drawing, name, right, """
    1-methyl-4-(1-methylethyl)cyclohexane
    1-methyl-4-[1-methylethyl]cyclohexane
    1-isopropyl-4-methylcyclohexane
    """)
  expect_verdicts(drawing, name, wrong_name, """
    4-isopropyl-1-methylcyclohexane | rule 11,
    2-(4-methylcyclohexyl)propane   | The ring should be the parent.
    """)
}

test "book spellings" {
  expect_verdicts("6=668o26", "pent-4-en-2-ol", right, "4-penten-2-ol")
  expect_verdicts("68=o26", "propan-2-one", right, "acetone\npropanone")
  expect_verdicts("l666o", "2-chloroethan-1-ol", right, "2-chloroethanol")
  expect_verdicts("66o", "ethanol", right, "ethan-1-ol")
  expect_verdicts("6=3641479", "3-methylcyclohex-1-ene", right, "3-methylcyclohexene")
  expect_verdicts("6=3641479", "3-methylcyclohex-1-ene", wrong_name, """
    6-methylcyclohexene | rule 9, | your 6 against the winner's 3.
    """)
}

test "a number that's left out of ethanamine or propyne means 1" {
  expect_verdicts("l666n", "2-chloroethan-1-amine", right, "2-chloroethanamine")
  expect_verdicts("l666==", "3-chloroprop-1-yne", right, "3-chloropropyne")
  expect_verdicts("l666==", "3-chloroprop-1-yne", different, """
    1-chloropropyne | C₃H₃Cl, which is an isomer | is 1-chloroprop-1-yne.
    """)
  expect_verdicts("666n", "propan-1-amine", "Can't tell", "propanamine | A number is missing")
}

test "side groups and multipliers" {
  (drawing, name) = ("66666666444424666", "5-(1-methylpropyl)nonane")
  expect_verdicts(drawing, name, right, "5-sec-butylnonane")
  expect_verdicts(drawing, name, different, """
    5-isobutylnonane | C₁₃H₂₈, which is an isomer | is 5-(2-methylpropyl)nonane.
    """)
  expect_verdicts(drawing, name, wrong_name, """
    5-(1-ethylethyl)nonane | side group “1-ethylethyl” should be “1-methylpropyl”.
    """)
  expect_verdicts("682286", "2,2-dimethylpropane", wrong_name, """
    2-methyl-2-methylpropane | should be “2,2-dimethyl”.
    """)
  expect_verdicts(
    "682286",
    "2,2-dimethylpropane",
    "Can't tell",
    """
      2-dimethylpropane | A number is missing
      """,
  )
}

test "a side group with nothing on it needs no brackets, unless it's straight after a prefix" {
  expect_verdicts("66666o66666", "1-(pentyloxy)pentane", right, "1-pentyloxypentane")
  expect_verdicts("6=669=63=14=7", "(prop-2-enyl)benzene", right, "prop-2-enylbenzene")
  expect_verdicts(
    "66666o669=63=14=7",
    "[(pentyloxy)methyl]benzene",
    right,
    "(pentyloxymethyl)benzene",
  )
  expect_verdicts("l66o6", "chloro(methoxy)methane", wrong_name, """
    chloromethoxymethane | Your “methoxy” should be “(methoxy)”.
    """)
}

test "writing allyloxy isn't writing allyl" {
  answer = "3-allyloxy-3-[1-(hydroxymethyl)but-3-enyl]-2,4-dimethylpentane-1,5-diol"
  expect screen_for("o668268o888=2222244o66666=444868266o", answer).contains("Verdict: Right  ")
}

test "writing vinyloxy isn't writing vinyl" {
  drawing = "o668f268o88=222244o6666=44868f266o"
  loser = "2,4-difluoro-3-[1-(hydroxymethyl)prop-2-enyl]-3-vinyloxypentane-1,5-diol"
  shown = name_panel(screen_for(drawing, loser))
  expect shown.contains("by rule 10,")
    and shown.contains("your fluoro against the winner's ethenyl.")
  winner = "2-ethenyl-4-fluoro-3-(1-fluoro-2-hydroxyethyl)-3-vinyloxypentane-1,5-diol"
  expect screen_for(drawing, winner).contains("Verdict: Right  ")
}

test "ethanoyl is as good as acetyl, and is alphabetized under e" {
  expect_verdicts(
    "o68o=269=63=68o=264414=7",
    "4-acetylbenzoic acid",
    right,
    "4-ethanoylbenzoic acid",
  )
  (drawing, name) = ("o68o=269=8l263=68o=264414=7", "4-acetyl-2-chlorobenzoic acid")
  expect_verdicts(drawing, name, right, "2-chloro-4-ethanoylbenzoic acid")
  expect_verdicts(drawing, name, wrong_name, """
    4-ethanoyl-2-chlorobenzoic acid | out of alphabetical order: “chloro” should come before “ethanoyl”.
    """)
}

test "a number that may be a side group's own isn't called impossible" {
  (drawing, name) = ("o66631=479", "(cyclohex-3-enyl)methanol")
  expect_verdicts(drawing, name, cant_tell, """
    3-cyclohexenylmethanol | side group's own number needs brackets
    """)
  expect_verdicts(drawing, name, right, "(3-cyclohexenyl)methanol\ncyclohex-3-enylmethanol")
  expect_verdicts(drawing, name, "Impossible", "3-cyclohexylmethanol\n5-methylbutane")
}

test "a forgotten di is pointed out" {
  expect_verdicts("682286", "2,2-dimethylpropane", cant_tell, """
    2,2-methylpropane | “2,2-methyl” | two numbers need “di”
    """)
  expect_verdicts("o666o", "ethane-1,2-diol", cant_tell, """
    ethane-1,2-ol | “1,2-ol” | two numbers need “di”
    """)
}

test "a book's name with oxy added, or with a number that doesn't fit" {
  expect_verdicts(butanol, "butan-2-ol", cant_tell, """
    1,2-isopropyloxybenzene | two numbers need “bis”
    1,2-ethanoylbenzene     | two numbers need “di”
    """)
  expect_verdicts(butanol, "butan-2-ol", different, "2-ethanoyloxybutane | C₆H₁₂O₂")
  expect_verdicts(butanol, "butan-2-ol", "Impossible", "5-vinylbutane | There's no C5")
}

test "propanal, with a ring's suffix or numbered from the wrong end" {
  expect_verdicts("666o=", "propanal", wrong_name, """
    ethanecarbaldehyde | “carbaldehyde” is only for rings
    propan-3-al        | rule 5, | your 3 against the winner's 1.
    """)
}

test "a side group keeps its brackets in a figure for rule 11" {
  (drawing, name) = ("6822869636644147", "1-(1,1-dimethylethyl)-4-ethylcyclohexane")
  figures = "4-(1,1-dimethylethyl) against the winner's 1-(1,1-dimethylethyl)."
  expect_verdicts(drawing, name, wrong_name, """
    4-(1,1-dimethylethyl)-1-ethylcyclohexane | rule 11, | your {figures}
    """)
  expect name_panel(screen_after("{drawing}e", (100, 50))).contains("its {figures}")
}

test "checking changes nothing, and the verdict lasts until the drawing changes" {
  run_as_written()
  var window = Window()
  saved = window.press("{butanol}sp4\r")
  expect window.press("aqwux6").contains("Your name for the drawing: qwux6")
  expect window.press("\x1b") == saved
  expect window.press("a2-butanol\r").contains("Verdict: Right ")
  expect window.press("4").contains("Verdict: Right ")
  expect not window.press("2").contains("Verdict")
  undone = window.press("u")
  expect undone.contains("│ butan-2-ol ") and not undone.contains("Verdict")
  expect window.press("a").contains("Your name for the drawing: 2-butanol")
  _ = window.press("\x1bq")
  expect window.session.has_quit()
}

test "Esc, e and any change to the drawing end a verdict" {
  run_as_written()
  var window = Window()
  _ = window.press("{butanol}6usp4\r{each("", "e")}")
  expect window.answer("butan-3-ol").contains("Verdict")
  key = each("\x1b", "e", "6", "o", "=", "x", "w", "u", "r", "g\r")
  screen = window.press(key)
  expect not screen.contains("Verdict") and not screen.contains("your parent")
  expect screen.contains("▸ Group") == (key == "e")
}

test "nothing else ends it" {
  run_as_written()
  var window = Window()
  _ = window.press(butanol)
  _ = window.answer("butan-3-ol")
  key = each("4", "\t", "4 ", "c", "r", "j", "sp4\r", "?\x1b", "q\x1b", "axyz\x1b")
  expect name_panel(window.press(key)).contains("Your answer:    butan-3-ol Program's name")
}

test "the last answer can be edited" {
  var window = Window()
  _ = window.press("{butanol}abutan-3-ol\r")
  expect window.press("a\x1b[D\x1b[D\x1b[D\x7f2\r").contains("Verdict: Right ")
}

test "a drawing with no name gets only its reason" {
  var window = Window()
  screen = window.press("68o=26o66a")
  expect screen.contains("There's no name to check.") and screen.contains("an ester")
  expect not screen.contains("Verdict") and window.app.takes_commands()
}

test "the longest chain is checked, and so is a flood of brackets" {
  set_time_limit(120s)
  var window = Window()
  _ = window.press("6".repeat(99))
  expect window.answer("(".repeat(5000)).contains("Verdict: Can't tell")
  expect window.answer("hectane").contains("Verdict: Right ")
}

test "an answer that's longer than any name can still be typed, pasted and erased" {
  var window = Window()
  _ = window.press("{butanol}a\x1b[200~{" ".repeat(3000)}\x1b[201~")
  expect window.press("\x1b[200~2-Buta\x1b[201~Nox\x7fl\r").contains("Your answer:    2-ButaNol ")
}

test "the line shows just the end of an answer of over 2,000 bytes" {
  screen = screen_after("{butanol}a\x1b[200~{"x".repeat(2001)}\x1b[201~")
  expect screen.lines().has("Your name for the drawing: …{"x".repeat(40)}")
}

test "a long verdict leaves room for the drawing, and can be scrolled" {
  var window = Window()
  _ = window.press(butanol)
  locants = List.filled_by(32, index => "{index + 2},{index + 2}").join(",")
  first = window.answer("{locants}-tetrahexacontamethylhexatriacontane")
  expect first.contains("CH₃───CH₂───CH────CH₃") and first.contains("Program's name: butan-2-ol")
  expect not first.contains("triacontane")
  expect window.press("jjj").count("triacontane") == 2
  expect window.press("a\r") == first
}

test "a verdict can be drawn on a screen of any size" (columns: u8, rows: u8) {
  var window = Window((Int(columns), Int(rows)))
  _ = window.press("{butanol}abutan-3-ol\rja")
  expect window.app.check is not none
}

test "the hints show a" {
  var window = Window()
  (keys, hint) = each(("", "a check my answer"), ("e", "a answer"), ("amethane\r", "a answer"))
  expect window.press(keys).replace("\u{a0}", " ").contains(hint)
}

const phrases: List<Str> = [
  "6", "4", "2", "o", "c", "=", "x", "w", "u", "r", "\t", "e", "j", "\x1b", "a", "\r", "gy\r",
  "a\r", "a\x15propane\r", "a\x151-methylethane\r", "a\x15ethanol\r",
]

test "after any keys, a verdict is about the drawing as it is now" (seed: u64) {
  var rng = random.new(seed), window = Window()
  for _ in 0..25 {
    screen = window.press(phrases[rng.below(phrases.size)])
    if not screen.contains("Verdict: ") or not window.app.takes_commands() { continue }
    answer = (window.app.check else panic("there's a verdict")).answer
    fresh = Analysis.of(window.app.sketch().drawing).check(answer) else panic("there's a name")
    expect name_panel(screen).starts_with(
      "Verdict: {check.heading(fresh.outcome)} {check.reason(fresh.outcome).replace("- ", "-")}"
    )
  }
}
