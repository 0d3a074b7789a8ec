// Reads the help through the screen.
import system { FakeDisk }
import ./window { Window, screen_after }

with Fs, Disk, FileInfo, FileControl = FakeDisk.new()

test "the help states the convention, and numbers its rules as the explanation does" {
  help = screen_after("?", (100, 120))
  expect help.contains("IUPAC 1979") and help.contains("an ester or an anhydride")
  expect help.contains("9.  the lowest numbers for substituents")
  expect screen_after("?\x1b[F").contains("aldehyde groups on one branched chain")
  expect screen_after("?6o\x1b") == screen_after("")
}

test "a C=O doesn't count as one of a chain's double bonds, as the help says" {
  expect screen_after("?", (100, 120)).contains("so a C=O doesn't")
  expect screen_after("o68o=2666644422o=86").contains("│ 2-acetylpentanoic acid")
}

test "the help's rings are what it says" {
  expect screen_after("631479").contains("│ cyclohexane")
  expect screen_after("93148").contains("│ cyclopentane")
}

test "the help says what the marks mean" {
  expect screen_after("?", (100, 40)).contains("▲ ▼ ◄ ► on the drawing's border mark each side")
}

test "the help gives the spellings that are read" {
  help = screen_after("?", (100, 140))
  for words in [
    "Check your own name",
    "4-penten-2-ol",
    "sec-butyl",
    "toluene",
    "“Can't",
    "needs brackets",
    "1-pentyloxypentane",
    "tetra drops in tetrol and tetramine",
  ] {
    expect help.contains(words)
  }
}

test "the help gives h" {
  expect screen_after("?", (100, 140)).contains("h        Hide the name while you practice")
}

test "? and q close the help, and q doesn't go on to ask about quitting" {
  var window = Window()
  before = window.press("668o26")
  expect window.press("?").contains("╭ Help")
  expect window.press(each("?", "q")) == before
}
