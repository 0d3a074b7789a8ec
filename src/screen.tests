// Reads the molecule off the screen, as a student would, and checks everything else that's shown
// against the slow models. So a slip anywhere between the drawing and the terminal is seen.
import random { Rng }
import system { FakeDisk }
import extra/term_ui as ui
import ./grid { Point }
import ./keys
import ./molecule { AtomId, Element, Molecule, Order }
import ./naming/model { Model }
import ./naming/reach
import ./panels { drawing_panel, name_panel }
import ./sketch { Sketch }
import ./window { Window }

with Fs, Disk, FileInfo, FileControl = FakeDisk.new()

// Returns keys whose drawing fits on the screen. Few of them are allowed to take its name away, so
// that it can grow.
fn random_keys(edit rng: Rng) -> Text {
  choices = "66224488319731977\t\t\t ===-oonlbfix"
  var pad = Sketch.new(), typed: Text = ""
  for _ in 0..rng.below(80) {
    key = Char(choices[rng.below(choices.size)])
    var next = copy pad
    next.apply(keys.edit_for(:char(key)) else :next_atom) catch _ { continue }
    if max(next.cursor.x.abs(), next.cursor.y.abs()) > 7 { continue }
    if reach.name_if_covered(next.drawing.to_molecule()) is none and rng.below(40) > 0 { continue }
    pad = next
    typed.push_char(key)
  }

  typed
}

// `labels` has the text at each of the molecule's atoms, and `caption` has the name's panel without
// its spaces.
data Reading { title: Text, molecule: Molecule, labels: List<Text>, caption: Text }

fn squeezed(text: Str) -> Text { text.replace(" ", "") }

// Returns the order of the bond that's drawn in these cells, if there is one.
fn order_in(cells: [Char], strokes: Str) -> Order? {
  Order.of(cells.sum(cell => if not strokes.chars.any(stroke => stroke == cell) {
    0
  } else {
    match cell {
      '═' | '║' => 2
      '≡' => 3
      else => 1
    }
  }))
}

fn label_at(row: [Char], column: Int) -> Text {
  var label: Text = ""
  for cell in row[column..] {
    if cell is ' ' | '─' | '═' | '≡' { break }
    label.push_char(cell)
  }

  label
}

fn read_screen(screen: Str) -> Reading {
  panel = drawing_panel(screen)

  // The blank row is where the lowest atoms look for their bonds.
  rows = (panel.rows + [" ".repeat(panel.columns)]).map(row => row.char_list())
  var seen = Molecule.new(), labels = List<Text>(), ids = Map<(Int, Int), AtomId>()
  for y in 0..rows.size {
    for x in 1..rows[y].size {
      if rows[y][x] is not 'A'..='Z' or rows[y][x - 1] is 'A'..='Z' | '₂' { continue }
      label = label_at(rows[y], x)
      symbol = label.trim_prefix("H").trim_prefix("₂")
      element = Element.all.last_where(each => symbol.starts_with(each.symbol))
        else panic("what's {label}?")
      ids[(x, y)] = seen.add_atom(element)
      labels.push(label)
    }
  }

  for (x, y), id in ids {
    for (end, order) in [
      ((x + 6, y), order_in(rows[y][x + 5..x + 6], "─═≡")),
      ((x, y + 2), order_in(rows[y + 1][x - 1..x + 2], "│║")),
      ((x + 6, y + 2), order_in(rows[y + 1][x + 2..x + 5], "\u{2572}")),
      ((x - 6, y + 2), order_in(rows[y + 1][x - 4..x - 1], "\u{2571}")),
    ] {
      if order is some(drawn) { seen.add_bond(id, ids[end], drawn) }
    }
  }

  Reading { title: panel.top_border, molecule: seen, labels, caption: squeezed(name_panel(screen)) }
}

// This is tall enough for every step of an explanation to be seen.
const tall_screen = (108, 90)

test "the hydrogens, the flags, the name and the formula are those of what's on the screen" (
  seed: u64,
) {
  var rng = random.new(seed), window = Window(tall_screen)
  Reading { molecule: seen, labels, caption, .. } = read_screen(window.press(random_keys(edit rng)))
  expect seen.atoms.size == window.app.sketch().drawing.atoms.size
  for id, atom in seen.atoms {
    spare = atom.element.valence - atom.bonds.sum(bond => bond.order)
    hydrogens = if spare < 0 { "!" } else { ["", "H", "H₂", "H₃", "H₄"][spare] }
    expect labels[id].replace(atom.element.symbol, "") == hydrogens
  }

  obstacle = reach.expected_obstacle(seen)
  name_or_reason: Text = match obstacle {
    some(found) => "No name. {found.message()}"
    none => Model(seen).name(Model(seen).parent())
  }

  is_invalid = obstacle?.reason is some(:overbonded | :separate_pieces)
  formula: Text = if is_invalid { "none" } else { molecule.textbook_formula(seen) }
  expect caption.starts_with(squeezed("{name_or_reason} Formula: {formula} Rings:"))
}

// Returns the atoms that are labeled C1, C2 and so on.
fn numbered_atoms(reading: Reading) -> List<AtomId> {
  count = reading.labels.count(label => label.bytes.any(byte => byte.is_digit()))
  List.filled_by(
    count,
    index => AtomId(reading.labels.find("C{index + 1}") else panic("a number is missing")),
  )
}

test "the numbers on the drawing are those in the name, or of the rival that lost" (seed: u64) {
  var rng = random.new(seed), window = Window(tall_screen)
  seen = read_screen(window.press(random_keys(edit rng))).molecule
  if reach.expected_obstacle(seen) is not none { return }
  slow = Model(seen)
  first = read_screen(window.press("e"))
  parent = slow.route(numbered_atoms(first))
  expect (slow.chains + slow.laps).has(parent.atoms)
  expect first.caption.starts_with(squeezed("{slow.name(parent)} Formula:"))

  for _ in 1..window.app.analysis.steps().size {
    reading = read_screen(window.press("j"))
    step = (reading.caption.cut_text("▸").1 else "").cut('.').0
    shown = slow.route(numbered_atoms(reading))
    expect reading.title.contains("a rival") == step.contains("loses")
    expect (shown == parent) == not step.contains("loses")
    if step.contains("losesbyrule") {
      expect step.contains("losesbyrule{slow.deciding_rule(parent, shown) else 0},")
    } else if step.contains("loses") {
      expect shown.is_ring != parent.is_ring
    }
  }
}

// Says whether these atoms, with their labels, would fit on a canvas of this many rows.
fn would_fit(points: [Point], rows: Int) -> Bool {
  points.all(a => points.all(b => (a.x - b.x) * 6 + 3 <= 78 and (a.y - b.y) * 2 + 1 <= rows))
}

test "on a small screen, each step shows what it numbers, and a key that draws shows the cursor" (
  seed: u64,
) {
  var rng = random.new(seed), window = Window()
  tail = ["6", "2", "8", "3", "7"][rng.below(5)].repeat(rng.below(15))
  _ = window.press(random_keys(edit rng) + tail + "\t".repeat(rng.below(4)))
  for key in ["e", "j", "j", "j", "k"] {
    rows = drawing_panel(window.press(key)).rows
    numbered = (window.app.highlight() else return).skeleton.atoms
    labels = rows.join(" ").replace("─", " ").replace("═", " ").replace("≡", " ").replace("│", " ")
    is_shown = List.filled_by(numbered.size, index => labels.words().has("C{index + 1}"))
    points = numbered.map(id => window.app.sketch().drawing.atoms.key_at(id))
    expect if would_fit(points, rows.size) { not is_shown.has(false) } else { is_shown.has(true) }

    if rng.below(3) == 0 {
      moved = window.frame_after(["\t", "6", "u"][rng.below(3)])

      // The cursor is the only thing in reverse video that's as short as an atom's label.
      expect ui.highlighted_text(moved).lines().first() is some(cursor) and cursor.char_count() <= 3
    }
  }
}
