// Looks at drawings that meet an edge or a dialog's box, to see that labels and bonds stay whole
// and that what's left out is marked.
import random { Rng }
import system { FakeDisk }
import extra/term_ui as ui
import ./app { App, Dialog, Gallery }
import ./keys
import ./panels { drawing_panel }
import ./window { Window, screen_after }

with Fs, Disk, FileInfo, FileControl = FakeDisk.new()

// A label, a cell of a level bond, or all the strokes of any other bond.
data Piece { column: Int, row: Int, text: Text }

fn Piece.end(self) -> Int { @column + @text.char_count() }

// The inside of the drawing's panel, and the arrows on its border.
data Seen { columns: Int, rows: Int, pieces: List<Piece>, marks: Text }

fn Seen.count(self, label: Str) -> Int { @pieces.count(piece => piece.text == label) }

fn is_in_label(cell: Char) -> Bool { cell is 'A'..='Z' | 'a'..='z' | '0'..='9' | '₀'..='₉' | '!' }

fn pieces_in(line: [Char], row: Int) -> List<Piece> {
  var pieces = List<Piece>(), previous = ' '
  for column, cell in line {
    is_joined = (is_in_label(cell) and is_in_label(previous))
      or (cell == previous and cell is not '─' | '═' | '≡')
    previous = cell
    if cell is ' ' | '·' { continue }
    if not is_joined { pieces.push(Piece { column, row, text: "" }) }
    pieces[pieces.size - 1].text.push_char(cell)
  }

  pieces
}

fn look_at(screen: Str) -> Seen {
  panel = drawing_panel(screen)
  var pieces = List<Piece>()
  for row, line in panel.rows { pieces.append(pieces_in(line.char_list(), row)) }
  Seen { columns: panel.columns, rows: panel.rows.size, pieces, marks: panel.marks }
}

test "the cursor stays in view when the drawing is larger than the screen" {
  out = each("6", "3", "2", "1", "4", "7", "8", "9").repeat(30)
  var window = Window()
  expect ui.highlighted_text(window.frame_after(out)).contains("C")
}

test "an upright triple bond at the left edge has three strokes" {
  (columns, length, name) =
    each((77, 12, "tetradec-1-yne"), (78, 12, "tetradec-1-yne"), (83, 13, "pentadec-1-yne"))
  typed = "8==2" + "6".repeat(length) + each("", "e", "\t", "\te")
  screen = screen_after(typed, (columns, 24))
  expect screen.contains("│ {name} ")

  // The top atom is alone in its row, so the bond is the only thing in the next.
  rows = drawing_panel(screen).rows
  top = rows.find_where(row => row.contains("C")) else panic("there's no atom")
  if rows.count(row => row.contains("C")) == 2 {
    expect rows[top + 1].trim() == "│││"
  } else {
    // The chain is a column too long, so the view has scrolled to the cursor at its other end.
    expect columns != 78 and not typed.ends_with("e") and not typed.ends_with("\t")
  }
}

test "a drawing that's cut at the top or the bottom is marked there" {
  hexane = look_at(screen_after("22222"))
  expect (hexane.count("CH₃"), hexane.count("CH₂"), hexane.marks) == (2, 4, "")
  expect look_at(screen_after("668o26e")).marks == ""
  expect look_at(screen_after("22222e")).marks == "▼"
  pentanol = look_at(screen_after("o22222e"))
  expect (pentanol.count("OH"), pentanol.marks) == (0, "▲")
}

test "the mark goes when the window grows" {
  var window = Window()
  expect look_at(window.press("o" + "2".repeat(10))).marks == "▲"
  window.session.resize((80, 50))
  expect look_at(window.press("")).marks == ""
}

test "C13 isn't cut to C1, or Cl to C" {
  chain = look_at(screen_after("6".repeat(13) + "e", (82, 24)))
  expect (chain.count("C1"), chain.marks) == (1, "►")
  chloride = look_at(screen_after("o{"6".repeat(12)}8l266e", (81, 24)))
  expect (chloride.count("C"), chloride.count("C1"), chloride.marks) == (0, 1, "►")
}

fn Piece.moved(self, across: Int, down: Int) -> Piece {
  Piece { ..self, column: @column + across, row: @row + down }
}

// Returns what a panel of this size should show of these pieces.
fn cropped(pieces: [Piece], columns: Int, rows: Int) -> Seen {
  var inside = List<Piece>(), beyond = Set<Text>()
  for piece in pieces {
    sides = [
      ("▲", piece.row < 0),
      ("▼", piece.row >= rows),
      ("◄", piece.column < 0),
      ("►", piece.end() > columns),
    ].filter(side => side.1)

    for (mark, _) in sides { beyond.add(mark) }
    if sides.is_empty() { inside.push(piece) }
  }

  marks = ["▲", "▼", "◄", "►"].filter(mark => beyond.has(mark)).join("")
  Seen { columns, rows, pieces: inside, marks }
}

// This doesn't know where the drawing was scrolled to, so it tries each place that it could be.
fn is_view_of(seen: Seen, whole: Seen) -> Bool {
  first = seen.pieces.first() else return not seen.marks.is_empty()
  whole.pieces.filter(same => same.text == first.text).any(same => {
    moved = whole.pieces.map(piece => piece.moved(first.column - same.column, first.row - same.row))
    cropped(moved, seen.columns, seen.rows) == seen
  })
}

// Each list draws mostly one way, and usually leaves a molecule that has a name.
const sprawls: List<List<Str>> = [
  ["6", "66", "68l2", "62o8", "688==22", "699==11", "63=76", "3", "9"],
  ["4", "44", "48b2", "42n8", "422==88", "47=3", "1", "7"],
  ["2", "22", "26l4", "24o6", "266==44", "3", "1"],
  ["8", "88", "86=4", "84b6", "9", "7"],
]

fn sprawling(edit rng: Rng) -> Text {
  phrases = sprawls[rng.below(sprawls.size)]
  drawn = List.filled_by(rng.below(14), _ => phrases[rng.below(phrases.size)]).join("")
  drawn + "\t".repeat(rng.below(12))
}

fn check_every_view(seed: u64) {
  var rng = random.new(seed), window = Window((320, 70))
  _ = window.press(sprawling(edit rng))
  if rng.below(3) == 0 { window.app.mark_saved("a long title, ".repeat(8).trim()) }
  var views: List<Text> = ["", "e", "jj", "\t"]

  // The stray hyphen makes it a wrong name, whose parent is numbered.
  if window.app.analysis.name() is some(name) { views += ["a\x1b[200~-{name}\x1b[201~", "\r"] }
  for keys in views {
    whole = look_at(window.press(keys))
    expect whole.marks == ""
    for _ in 0..6 {
      size = (5 + rng.below(130), 24 + rng.below(12))
      var small = Window(size, window.app)
      screen = small.press("")

      // In a very narrow window, the hints can take every row.
      if size.0 < 40 and not screen.contains("╭ Name") { continue }
      if not is_view_of(look_at(screen), whole) { panic("this misleads:\n{screen}") }
    }
  }
}

test "each view shows just the whole labels and bonds that fit, and marks where the rest are" (
  seed: u64,
) {
  check_every_view(seed)
}

test "a dialog's box doesn't cut CH₂ to C or CH" {
  expect not screen_after("{"6".repeat(12)}2{"4".repeat(12)}2{"6".repeat(12)}s").contains("─C╭")
  expect not screen_after("{"6".repeat(12)}gy").contains("─CH│")
}

// Each has the start of its title.
const boxes: List<(Text, Dialog)> = [
  ("Save as", :save),
  ("Replace", :replace("p4")),
  ("Replace", :replace("a title that's long enough to make the question take three of the rows")),
  ("This drawing", :discard(:quit, :unsaved)),
  ("This drawing", :discard(:open, :saved_copy_lost)),
  ("Gallery", :open(Gallery { entries: [:saved("p4")], problem: none, has_agreed: true })),
  ("Help", :help),
]

fn check_boxes(drawn: App, size: (Int, Int)) {
  var window = Window(size, drawn)
  uncovered = look_at(window.press(""))
  for (title, dialog) in boxes {
    window.app.dialog = dialog
    screen = window.press("")
    above = screen.cut_text("╭ {title}").0
    (top, left) = (above.count("\n"), (above.cut_last('\n').1 else above).char_count())
    lines = screen.lines().map(line => line.char_list())
    right = left + (lines[top][left..].find('╮') else panic("the box has no top"))
    height = lines[top..].find_where(line => line.get(right) == '╯' and line[left] == '╰')
    bottom = top + (height else panic("the box has no bottom"))
    for piece in uncovered.pieces.map(inside => inside.moved(1, 1)) {
      var shown: Text = "", is_covered = false
      for column in piece.column..piece.end() {
        if top <= piece.row <= bottom and left <= column <= right {
          is_covered = true
        } else {
          shown.push_char(lines[piece.row][column])
        }
      }

      expected = if is_covered { "" } else { piece.text[..] }
      expect (title, size, shown.trim()) == (title, size, expected)
    }
  }
}

test "any box hides all of each label and bond that it touches, and nothing else" {
  set_time_limit(120s)
  var window = Window()

  // This fills the panel with labels, and with double and triple bonds.
  _ = window.press("{"63==7".repeat(18)}2{"42==8".repeat(18)}2".repeat(5) + "\t".repeat(100))
  for columns in 40..=130 { check_boxes(window.app, (columns, 20 + columns % 13)) }
}

// The rest paint straight onto canvases of many widths, so that every kind of bond meets every
// edge.

// From the canvas of a screen that's 40 columns wide, to the widest that has the name below it.
const narrowest = 38
const widest = 107

// Each of these lengthens a chain and hangs a branch on it, and leaves a molecule that has a name.
const branches: List<Str> = [
  "6", "66", "688==22", "622==88", "688==8222", "68=2", "699==11", "677==336", "63=76",
]

// These soon overbond an atom, which is drawn all the same.
const scribbles: List<Str> = [
  "6", "66", "44", "8==2", "2==8", "8==", "2=", "9==1", "7==3", "3=7", "1=9", "o", "l",
]

fn random_sketch(edit rng: Rng) -> Sketch {
  phrases = if rng.below(2) == 0 { branches } else { scribbles }
  var pad = Sketch.new(), typed: Text = ["", "8==2", "88==22"][rng.below(3)]
  for _ in 0..rng.below(20) { typed.add(phrases[rng.below(phrases.size)]) }
  for key in typed.chars {
    pad.apply(keys.edit_for(:char(key)) else panic("it's a drawing key")) catch _ {}
  }

  for _ in 0..rng.below(30) {
    pad.apply(:next_atom) catch _ {}
  }

  pad
}

type Canvas { lines: List<List<Char>>, viewport: Viewport }

// Returns those of the cells that are on the canvas.
fn Canvas.text_at(self, column: Int, row: Int, count: Int) -> Text {
  var text: Text = ""
  for index in column..column + count {
    if @lines.get(row)?.get(index) is some(cell) { text.push_char(cell) }
  }

  text
}

fn Canvas.strokes_of(self, link: Link) -> Int {
  (from, to) = (@viewport.cell(link.from), @viewport.cell(link.to))
  if from.1 == to.1 {
    return ["─", "═", "≡"].find(@text_at(to.0 - 1, to.1, 1)).map(index => index + 1) else 0
  }

  cells = @text_at((from.0 + to.0) / 2 - 1, from.1 + 1, 3)
  cells.count("│") + 2 * cells.count("║") + cells.count("\u{2571}") + cells.count("\u{2572}")
}

fn check_picture(pad: Sketch, analysis: Analysis, highlight: Highlight?, size: (Int, Int)) {
  drawing = pad.drawing
  subject: List<Point> = match highlight {
    some(shown) => shown.skeleton.atoms.map(id => drawing.atoms.key_at(id))
    none => [pad.cursor]
  }

  var frame = Frame.new(size)
  _ = paint(edit frame, pad, analysis, highlight, cover: none)
  canvas = Canvas {
    lines: frame.text().lines().map(line => line.char_list()),
    viewport: viewport_for(drawing, subject, frame),
  }

  on_screen = Set.of(drawing.atoms.keys().filter(point => {
    label = atom_label(analysis, drawing.id_at(point), highlight)
    (column, row) = canvas.viewport.cell(point)
    canvas.text_at(column, row, label.char_count()) == label
  }))

  for link, order in drawing.bonds {
    strokes = canvas.strokes_of(link)
    if on_screen.has(link.from) and on_screen.has(link.to) { expect strokes == order }

    // A bond that runs off the screen mustn't pass for a lower order either.
    expect strokes == order or strokes == 0
  }

  // No stroke is won by hiding what should be seen. A triple bond may need one column more.
  expect on_screen.has(subject[0])
  spare = if drawing.bonds.values().has(3) { 1 } else { 0 }
  for points in [subject, drawing.atoms.keys()] {
    fits = points.all(a => points.all(b => {
      (a.x - b.x) * 6 + 3 + spare <= frame.columns and (a.y - b.y) * 2 + 1 <= frame.rows
    }))

    if fits { expect points.all(point => on_screen.has(point)) }
  }
}

fn check_at_every_width(seed: u64) {
  var rng = random.new(seed)
  pad = random_sketch(edit rng)
  analysis = Analysis.of(pad.drawing)
  highlight: Highlight? = if rng.below(2) == 0 and analysis.name_or_reason is :named(naming) {
    Highlight { skeleton: naming.parent, is_rival: false, is_followed: true }
  } else {
    none
  }

  rows = 3 + rng.below(12)
  for columns in narrowest..=widest { check_picture(pad, analysis, highlight, (columns, rows)) }
}

test "a bond shows all of its strokes if its atoms are on the screen, and never just some" (
  seed: u64,
) {
  check_at_every_width(seed)
}

// A quick run tries few seeds, so these make sure that it meets both edges.
test "the same holds for a fixed set of drawings" {
  set_time_limit(120s)
  check_at_every_width(u64(each(0..40)))
}
