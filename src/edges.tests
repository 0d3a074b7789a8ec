// Looks at drawings that don't fit, through the screen.
import system { FakeDisk }
import extra/term_ui as ui
import ./answers { Window }

with Fs, Disk, FileInfo, FileControl = FakeDisk.new()

fn screen_after(typed: Str, size: (Int, Int) = (80, 24)) -> Text {
  var window = Window { session: ui.Session.new(size) }
  window.press(typed)
}

// A label, a cell of a level bond, or all the strokes of any other bond.
data Piece { column: Int, row: Int, text: Text }

fn Piece.end(self) -> Int { @column + @text.char_count() }

// The inside of the drawing's panel, and the arrows on its border.
data Seen { columns: Int, rows: Int, pieces: List<Piece>, marks: Text }

fn Seen.count(self, label: Str) -> Int { @pieces.count(piece => piece.text == label) }

fn is_in_label(cell: Char) -> Bool { cell is 'A'..='Z' | 'a'..='z' | '0'..='9' | '₀'..='₉' | '!' }

fn pieces_in(line: [Char], row: Int) -> List<Piece> {
  var pieces = List<Piece>(), previous = ' '
  for column, cell in line {
    is_joined = (is_in_label(cell) and is_in_label(previous))
      or (cell == previous and cell is not '─' | '═' | '≡')
    previous = cell
    if cell is ' ' | '·' { continue }
    if not is_joined { pieces.push(Piece { column, row, text: "" }) }
    pieces[pieces.size - 1].text.push_char(cell)
  }

  pieces
}

fn look_at(screen: Str) -> Seen {
  lines = screen.lines().map(line => line.char_list())
  right = lines[0].find('╮') else panic("the panel has no top")
  bottom = lines.find_where(line => line.first() == '╰') else panic("the panel has no bottom")
  sides = [
    ("▲", lines[0].has('▲')),
    ("▼", lines[bottom].has('▼')),
    ("◄", lines[..bottom].any(line => line[0] == '◄')),
    ("►", lines[..bottom].any(line => line[right] == '►')),
  ]

  var pieces = List<Piece>()
  for row, line in lines[1..bottom] { pieces.append(pieces_in(line[1..right], row)) }
  marks = sides.filter(side => side.1).map(side => side.0).join("")
  Seen { columns: right - 1, rows: bottom - 1, pieces, marks }
}

test "a drawing that's cut at the top or the bottom is marked there" {
  hexane = look_at(screen_after("22222"))
  expect (hexane.count("CH₃"), hexane.count("CH₂"), hexane.marks) == (2, 4, "")
  expect look_at(screen_after("668o26e")).marks == ""
  expect look_at(screen_after("22222e")).marks == "▼"
  pentanol = look_at(screen_after("o22222e"))
  expect (pentanol.count("OH"), pentanol.marks) == (0, "▲")
}

test "the mark goes when the window grows" {
  var window = Window {}
  expect look_at(window.press("o" + "2".repeat(10))).marks == "▲"
  window.session.resize((80, 50))
  expect look_at(window.press("")).marks == ""
}

test "C13 isn't cut to C1, or Cl to C" {
  chain = look_at(screen_after("6".repeat(13) + "e", (82, 24)))
  expect (chain.count("C1"), chain.marks) == (1, "►")
  chloride = look_at(screen_after("o{"6".repeat(12)}8l266e", (81, 24)))
  expect (chloride.count("C"), chloride.count("C1"), chloride.marks) == (0, 1, "►")
}
