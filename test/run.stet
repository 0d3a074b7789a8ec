// Types into the built program, PROGRAM, on a terminal of its own, and checks what it draws. This
// covers real files and the largest drawings and answers. Whole screens are tested in src/, in the
// files that window.tests lists.
import exec
import file_details
import io
import net
import settings
import tasks
import extra/tui

// `screen` is a terminal emulator, which is given everything that the program prints.
type Window { terminal: net.ConnId, screen: tui.Pane }

fn Window.text(self) -> Text { @screen.frame(0).text() }

fn Window.press(edit self, keys: Str, expected: Str) {
  @terminal.add(keys.bytes)
  while not @text().contains(expected) {
    output = tasks.limit_waits(60s, () => @terminal.next()) catch _ { none }
    _ = @screen.push(output else panic("it didn't show {expected}, but {@text()}"))
  }
}

fn start() -> (exec.Child, Window) {
  program = settings.program("PROGRAM") else panic("PROGRAM isn't set")
  options = exec.Start {
    input: :terminal,
    output: :terminal,
    rows: 24,
    columns: 80,
    input_permit: exec.any_input(),
  }

  :started(child) = exec.start(program, options) else panic("it didn't start")
  terminal = Exec.stream(child, :input) else panic("it has no terminal")
  var window = Window { terminal, screen: tui.Pane.new(80, 24, 0) }
  window.press("", "methane")
  (child, window)
}

// Starts the program, plays the scene and quits.
fn with_window<E>(scene: fn(edit Window) fails E) {
  var (child, window) = start()
  scene(edit window)
  window.terminal.add("qy".bytes)

  // Read to the end, since it can't end while the terminal's buffer is full.
  while tasks.limit_waits(10s, () => window.terminal.next()) is not none {}
  if not exec.wait_for_end(child) is :exited(0) { panic("it didn't end cleanly") }
}

fn save_and_reopen() {
  with_window((edit window) => {
    window.press("668o26", "butan-2-ol")
    window.press("e", "C4────C3────C2────C1")
    window.press("shomework\r", "Saved as")
  })

  with_window((edit window) => window.press("g\r", "butan-2-ol"))
}

// The drawing's file is deleted, and a folder and a dangling link have the rescue's first names.
fn rescue_the_only_copy() {
  io.make_folders("sketches/unsaved 1.sketch")
  file_details.make_symlink("nowhere", "sketches/unsaved 2.sketch")
  var (child, window) = start()
  window.press("668o26sp4\r", "Saved as")
  saved = io.read("sketches/p4.sketch")
  io.remove("sketches/p4.sketch")
  window.press("q", "The saved copy is missing or has changed.")
  if exec.stop(child, :hup, 10s) is not :killed(1) { panic("it didn't end by the hangup") }
  if io.read("sketches/unsaved 3.sketch") != saved { panic("another drawing was kept") }
  if io.exists("sketches/nowhere") { panic("it wrote through the link") }
}

fn largest_drawings() {
  with_window((edit window) => {
    // 100 atoms, with nearly as many chains to compare as that size allows.
    window.press("68228".repeat(32) + "666", "tetrahexacontamethylhexatriacontane")
    window.press("e", "the numbered chain of 36 carbons")
    window.press("e6", "over 100 atoms")

    // Side groups nested 24 deep, each with two chains that tie.
    window.press("w" + "6o68228".repeat(24), "Formula: C₇₃H₁₄₈O₂₄")
    window.press("ej", "the numbered chain of 3 carbons")
    window.press("ew" + "6".repeat(1000), "Formula: C₁₀₀₁H₂₀₀₄")
    if not window.text().contains("◄") or window.text().contains("►") { panic("it's mismarked") }
    window.press("slong\r", "Saved as")
    window.press("wg\x1b[B\r", "╭ long ─")
  })
}

// Pastes an answer as a terminal would, and closes its verdict.
fn Window.check(edit self, answer: Str, expected: Str) {
  started = Clock.monotonic()
  @press("a\x15\x1b[200~{answer}\x1b[201~\r", expected)

  // The slowest takes about a second. The rest is for a busy machine.
  if Clock.monotonic() - started > 10s { panic("{expected} took too long") }
  @press("\x1b", "Formula:")
}

fn nested(levels: Int, opening: Str, core: Str, closing: Str) -> Text {
  opening.repeat(levels) + core + closing.repeat(levels)
}

fn largest_answers() {
  with_window((edit window) => {
    // The molecule of 100 atoms with the most chains, numbered from the wrong end.
    locants = List.filled_by(32, index => "{index + 4},{index + 4}").join(",")
    crowded = "{locants}-tetrahexacontamethylhexatriacontane"
    window.press("68228".repeat(32) + "666", "tetrahexacontamethylhexatriacontane")
    window.check(crowded, "loses by rule 9")

    // The same chain of 100, as side groups nested 99 deep.
    window.press("w" + "6".repeat(99), "hectane")
    window.check(nested(99, "(", "", "methyl)") + "methane", "loses by rule 3")
    window.check(crowded, "molecule is 2,2,3,3")
    window.check(nested(8, "tris(", "cyclopropyl", ")methyl").trim_suffix("yl") + "ane", "C₂₂₉₆₃")
    window.check(
      nested(99, "tris(", "methyl", ")methyl").trim_suffix("yl") + "ane",
      "100,000 atoms",
    )
    window.check("2-methyl".repeat(100_000) + "butane", "100,000 atoms")
    window.check("2,".repeat(500_000) + "2-methylbutane", "“2,2,2,2")
    window.check("3-cyclohexenyl".repeat(10_000) + "methanol", "needs brackets")
    window.check("(".repeat(1_000_000), "The reading stopped after")
    window.press("a\x15" + "(".repeat(5000) + "\r", "Can't tell")
    window.press("a\x15hectane\r", "Verdict: Right")
  })
}

fn practice_on_the_largest_name() {
  with_window((edit window) => {
    window.press("h" + "68228".repeat(32) + "666", "Formula: C₁₀₀H₂₀₂")
    window.press("e", "Press h first.")
    window.press("ahectane\r", "Program's name: Hidden.")
    if window.text().contains("2,2,3,3") { panic("it gave the name away") }
    window.press("h", "Program's name: 2,2,3,3")

    // A name that has been scrolled doesn't leave its stand-in out of view.
    window.press("j", "tetrahexacontamethylhexatriacontane")
    window.press("h", "Program's name: Hidden.")
  })
}

fn main() {
  save_and_reopen()
  largest_drawings()
  largest_answers()
  practice_on_the_largest_name()
  rescue_the_only_copy()
}
