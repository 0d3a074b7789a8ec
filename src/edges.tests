// Looks at drawings that don't fit, through the screen.
import random { Rng }
import system { FakeDisk }
import ./app { App, Dialog, Gallery }
import ./panels { drawing_panel }
import ./window { Window, screen_after }

with Fs, Disk, FileInfo, FileControl = FakeDisk.new()

// A label, a cell of a level bond, or all the strokes of any other bond.
data Piece { column: Int, row: Int, text: Text }

fn Piece.end(self) -> Int { @column + @text.char_count() }

// The inside of the drawing's panel, and the arrows on its border.
data Seen { columns: Int, rows: Int, pieces: List<Piece>, marks: Text }

fn Seen.count(self, label: Str) -> Int { @pieces.count(piece => piece.text == label) }

fn is_in_label(cell: Char) -> Bool { cell is 'A'..='Z' | 'a'..='z' | '0'..='9' | '₀'..='₉' | '!' }

fn pieces_in(line: [Char], row: Int) -> List<Piece> {
  var pieces = List<Piece>(), previous = ' '
  for column, cell in line {
    is_joined = (is_in_label(cell) and is_in_label(previous))
      or (cell == previous and cell is not '─' | '═' | '≡')
    previous = cell
    if cell is ' ' | '·' { continue }
    if not is_joined { pieces.push(Piece { column, row, text: "" }) }
    pieces[pieces.size - 1].text.push_char(cell)
  }

  pieces
}

fn look_at(screen: Str) -> Seen {
  panel = drawing_panel(screen)
  var pieces = List<Piece>()
  for row, line in panel.rows { pieces.append(pieces_in(line.char_list(), row)) }
  Seen { columns: panel.columns, rows: panel.rows.size, pieces, marks: panel.marks }
}

test "a drawing that's cut at the top or the bottom is marked there" {
  hexane = look_at(screen_after("22222"))
  expect (hexane.count("CH₃"), hexane.count("CH₂"), hexane.marks) == (2, 4, "")
  expect look_at(screen_after("668o26e")).marks == ""
  expect look_at(screen_after("22222e")).marks == "▼"
  pentanol = look_at(screen_after("o22222e"))
  expect (pentanol.count("OH"), pentanol.marks) == (0, "▲")
}

test "the mark goes when the window grows" {
  var window = Window()
  expect look_at(window.press("o" + "2".repeat(10))).marks == "▲"
  window.session.resize((80, 50))
  expect look_at(window.press("")).marks == ""
}

test "C13 isn't cut to C1, or Cl to C" {
  chain = look_at(screen_after("6".repeat(13) + "e", (82, 24)))
  expect (chain.count("C1"), chain.marks) == (1, "►")
  chloride = look_at(screen_after("o{"6".repeat(12)}8l266e", (81, 24)))
  expect (chloride.count("C"), chloride.count("C1"), chloride.marks) == (0, 1, "►")
}

fn Piece.moved(self, across: Int, down: Int) -> Piece {
  Piece { ..self, column: @column + across, row: @row + down }
}

// Returns what a panel of this size should show of these pieces.
fn cropped(pieces: [Piece], columns: Int, rows: Int) -> Seen {
  var inside = List<Piece>(), beyond = Set<Text>()
  for piece in pieces {
    sides = [
      ("▲", piece.row < 0),
      ("▼", piece.row >= rows),
      ("◄", piece.column < 0),
      ("►", piece.end() > columns),
    ].filter(side => side.1)

    for (mark, _) in sides { beyond.add(mark) }
    if sides.is_empty() { inside.push(piece) }
  }

  marks = ["▲", "▼", "◄", "►"].filter(mark => beyond.has(mark)).join("")
  Seen { columns, rows, pieces: inside, marks }
}

// This doesn't know where the drawing was scrolled to, so it tries each place that it could be.
fn is_view_of(seen: Seen, whole: Seen) -> Bool {
  first = seen.pieces.first() else return not seen.marks.is_empty()
  whole.pieces.filter(same => same.text == first.text).any(same => {
    moved = whole.pieces.map(piece => piece.moved(first.column - same.column, first.row - same.row))
    cropped(moved, seen.columns, seen.rows) == seen
  })
}

// Each list draws mostly one way, and usually leaves a molecule that has a name.
const strokes: List<List<Str>> = [
  ["6", "66", "68l2", "62o8", "688==22", "699==11", "63=76", "3", "9"],
  ["4", "44", "48b2", "42n8", "422==88", "47=3", "1", "7"],
  ["2", "22", "26l4", "24o6", "266==44", "3", "1"],
  ["8", "88", "86=4", "84b6", "9", "7"],
]

fn sprawling(edit rng: Rng) -> Text {
  phrases = strokes[rng.below(strokes.size)]
  drawn = List.filled_by(rng.below(14), _ => phrases[rng.below(phrases.size)]).join("")
  drawn + "\t".repeat(rng.below(12))
}

fn check_every_view(seed: u64) {
  var rng = random.new(seed), window = Window((320, 70))
  _ = window.press(sprawling(edit rng))
  if rng.below(3) == 0 { window.app.mark_saved("a long title, ".repeat(8).trim()) }
  var views: List<Text> = ["", "e", "jj", "\t"]

  // The stray hyphen makes it a wrong name, whose parent is numbered.
  if window.app.analysis.name() is some(name) { views += ["a\x1b[200~-{name}\x1b[201~", "\r"] }
  for keys in views {
    whole = look_at(window.press(keys))
    expect whole.marks == ""
    for _ in 0..6 {
      size = (5 + rng.below(130), 24 + rng.below(12))
      var small = Window(size, window.app)
      screen = small.press("")

      // In a very narrow window, the hints can take every row.
      if size.0 < 40 and not screen.contains("╭ Name") { continue }
      if not is_view_of(look_at(screen), whole) { panic("this misleads:\n{screen}") }
    }
  }
}

test "each view shows just the whole labels and bonds that fit, and marks where the rest are" (
  seed: u64,
) {
  check_every_view(seed)
}

test "a dialog's box doesn't cut CH₂ to C or CH" {
  expect not screen_after("{"6".repeat(12)}2{"4".repeat(12)}2{"6".repeat(12)}s").contains("─C╭")
  expect not screen_after("{"6".repeat(12)}gy").contains("─CH│")
}

// Each has the start of its title.
const boxes: List<(Text, Dialog)> = [
  ("Save as", :save),
  ("Replace", :replace("p4")),
  ("Replace", :replace("a title that's long enough to make the question take three of the rows")),
  ("This drawing", :discard(:quit, :unsaved)),
  ("This drawing", :discard(:open, :saved_copy_lost)),
  ("Gallery", :open(Gallery { entries: [:saved("p4")], problem: none, has_agreed: true })),
  ("Help", :help),
]

fn check_boxes(drawn: App, size: (Int, Int)) {
  var window = Window(size, drawn)
  uncovered = look_at(window.press(""))
  for (title, dialog) in boxes {
    window.app.dialog = dialog
    screen = window.press("")
    above = screen.cut_text("╭ {title}").0
    (top, left) = (above.count("\n"), (above.cut_last('\n').1 else above).char_count())
    lines = screen.lines().map(line => line.char_list())
    right = left + (lines[top][left..].find('╮') else panic("the box has no top"))
    height = lines[top..].find_where(line => line.get(right) == '╯' and line[left] == '╰')
    bottom = top + (height else panic("the box has no bottom"))
    for piece in uncovered.pieces.map(inside => inside.moved(1, 1)) {
      var shown: Text = "", is_covered = false
      for column in piece.column..piece.end() {
        if top <= piece.row <= bottom and left <= column <= right {
          is_covered = true
        } else {
          shown.push_char(lines[piece.row][column])
        }
      }

      expected = if is_covered { "" } else { piece.text[..] }
      expect (title, size, shown.trim()) == (title, size, expected)
    }
  }
}

test "any box hides all of each label and bond that it touches, and nothing else" {
  set_time_limit(120s)
  var window = Window()

  // This fills the panel with labels, and with double and triple bonds.
  _ = window.press("{"63==7".repeat(18)}2{"42==8".repeat(18)}2".repeat(5) + "\t".repeat(100))
  for columns in 40..=130 { check_boxes(window.app, (columns, 20 + columns % 13)) }
}
