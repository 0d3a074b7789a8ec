// Paints random drawings on canvases of many widths, so that every kind of bond meets every edge.
import random { Rng }
import ./keys

// From the canvas of a screen that's 40 columns wide, to the widest that has the name below it.
const narrowest = 38
const widest = 107

// Each of these lengthens a chain and hangs a branch on it, and leaves a molecule that has a name.
const branches: List<Str> = [
  "6", "66", "688==22", "622==88", "688==8222", "68=2", "699==11", "677==336", "63=76",
]

// These soon overbond an atom, which is drawn all the same.
const scribbles: List<Str> = [
  "6", "66", "44", "8==2", "2==8", "8==", "2=", "9==1", "7==3", "3=7", "1=9", "o", "l",
]

fn random_sketch(edit rng: Rng) -> Sketch {
  phrases = if rng.below(2) == 0 { branches } else { scribbles }
  var pad = Sketch.new(), typed: Text = ["", "8==2", "88==22"][rng.below(3)]
  for _ in 0..rng.below(20) { typed.add(phrases[rng.below(phrases.size)]) }
  for key in typed.chars {
    pad.apply(keys.edit_for(:char(key)) else panic("it's a drawing key")) catch _ {}
  }

  for _ in 0..rng.below(30) {
    pad.apply(:next_atom) catch _ {}
  }

  pad
}

type Canvas { lines: List<List<Char>>, viewport: Viewport }

// Returns those of the cells that are on the canvas.
fn Canvas.text_at(self, column: Int, row: Int, count: Int) -> Text {
  var text: Text = ""
  for index in column..column + count {
    if @lines.get(row)?.get(index) is some(cell) { text.push_char(cell) }
  }

  text
}

fn Canvas.strokes_of(self, link: Link) -> Int {
  (from, to) = (@viewport.cell(link.from), @viewport.cell(link.to))
  if from.1 == to.1 {
    return ["─", "═", "≡"].find(@text_at(to.0 - 1, to.1, 1)).map(index => index + 1) else 0
  }

  cells = @text_at((from.0 + to.0) / 2 - 1, from.1 + 1, 3)
  cells.count("│") + 2 * cells.count("║") + cells.count("\u{2571}") + cells.count("\u{2572}")
}

fn check_picture(pad: Sketch, analysis: Analysis, highlight: Highlight?, size: (Int, Int)) {
  drawing = pad.drawing
  subject: List<Point> = match highlight {
    some(shown) => shown.skeleton.atoms.map(id => drawing.atoms.key_at(id))
    none => [pad.cursor]
  }

  var frame = Frame.new(size)
  _ = paint(edit frame, pad, analysis, highlight, cover: none)
  canvas = Canvas {
    lines: frame.text().lines().map(line => line.char_list()),
    viewport: viewport_for(drawing, subject, frame),
  }

  on_screen = Set.of(drawing.atoms.keys().filter(point => {
    label = atom_label(analysis, drawing.id_at(point), highlight)
    (column, row) = canvas.viewport.cell(point)
    canvas.text_at(column, row, label.char_count()) == label
  }))

  for link, order in drawing.bonds {
    strokes = canvas.strokes_of(link)
    if on_screen.has(link.from) and on_screen.has(link.to) { expect strokes == order }

    // A bond that runs off the screen mustn't pass for a lower order either.
    expect strokes == order or strokes == 0
  }

  // No stroke is won by hiding what should be seen. A triple bond may need one column more.
  expect on_screen.has(subject[0])
  spare = if drawing.bonds.values().has(3) { 1 } else { 0 }
  for points in [subject, drawing.atoms.keys()] {
    fits = points.all(a => points.all(b => {
      (a.x - b.x) * 6 + 3 + spare <= frame.columns and (a.y - b.y) * 2 + 1 <= frame.rows
    }))

    if fits { expect points.all(point => on_screen.has(point)) }
  }
}

fn check_at_every_width(seed: u64) {
  var rng = random.new(seed)
  pad = random_sketch(edit rng)
  analysis = Analysis.of(pad.drawing)
  highlight: Highlight? = if rng.below(2) == 0 and analysis.verdict is :named(naming) {
    Highlight { skeleton: naming.parent, is_rival: false, is_followed: true }
  } else {
    none
  }

  rows = 3 + rng.below(12)
  for columns in narrowest..=widest { check_picture(pad, analysis, highlight, (columns, rows)) }
}

test "a bond shows all of its strokes if its atoms are on the screen, and never just some" (
  seed: u64,
) {
  check_at_every_width(seed)
}

// A quick run tries few seeds, so these make sure that it meets both edges.
test "the same holds for a fixed set of drawings" {
  set_time_limit(120s)
  check_at_every_width(u64(each(0..40)))
}
