// Paints a sketch on the terminal's cells.
import extra/tui { Color, Frame, Style }
import ./analysis { Analysis }
import ./border { Edge }
import ./drawing { Drawing }
import ./grid { Link, Point }
import ./molecule { AtomId, Element, Order }
import ./naming/skeleton { Skeleton }
import ./sketch { Sketch }

// The cells from one point of the grid to the next. Cells are tall, so this is close to a square.
const columns_per_step = 6
const rows_per_step = 2

// The cells to leave for an atom's label, such as CH₃.
const label_columns = 3

// The cell that the grid's origin falls on, which may be off the screen.
type Viewport { column: Int, row: Int }

fn Viewport.cell(self, point: Point) -> (Int, Int) {
  (@column + point.x * columns_per_step, @row + point.y * rows_per_step)
}

// A run of cells along one axis, including both ends.
data Span { low: Int, high: Int }

fn Span.fits(self, room: Int) -> Bool { @high - @low < room }

fn Span.centering_shift(self, room: Int) -> Int { (room - 1 - (@high - @low)) / 2 - @low }

// A rectangle of cells, by its top left corner and its size.
pub data Area { column: Int, row: Int, columns: Int, rows: Int }

// One axis of the canvas. `label` is how many cells an atom takes along it. At the coordinates in
// `overhangs`, a bond also takes the cell on each side of the grid's point.
data Axis { room: Int, step: Int, label: Int, overhangs: List<Int> = [] }

fn Axis.span(self, coordinates: [Int]) -> Span {
  (some(low), some(high)) = (coordinates.min(), coordinates.max()) else panic("there's an atom")
  overhang = if @overhangs.has(low) { 1 } else { 0 }
  Span { low: low * @step - overhang, high: high * @step + @label - 1 }
}

fn Axis.cuts_a_bond(self, shift: Int) -> Bool {
  @overhangs.any(coordinate => [0, @room - 1].has(shift + coordinate * @step))
}

// Returns the shift that centers all of the atoms. If they don't fit, it keeps the subject, or else
// just its first atom, as near the middle as it can without showing much empty space.
fn Axis.shift(self, atoms: [Int], subject: [Int]) -> Int {
  whole = @span(atoms)
  if whole.fits(@room) { return whole.centering_shift(@room) }
  shown = if @span(subject).fits(@room) { @span(subject) } else { @span(subject[..1]) }
  border = min(@step, @room / 4)
  var shift =
    max(min(shown.centering_shift(@room), border - whole.low), @room - 1 - border - whole.high)

  // This takes two cells at most. If there's an atom beyond the subject, it has that many to spare.
  while @cuts_a_bond(shift) { shift -= 1 }
  shift
}

// An upright triple bond has a stroke on each side of its atoms' column.
fn upright_triple_columns(drawing: Drawing) -> List<Int> {
  drawing.bonds.filter_map((link, order) => {
    if order == 3 and link.from.x == link.to.x { Int(link.from.x) } else { none }
  })
}

// `subject` has the atoms to keep in view.
fn viewport_for(drawing: Drawing, subject: [Point], frame: Frame) -> Viewport {
  atoms = drawing.atoms.keys()
  across = Axis {
    room: frame.columns,
    step: columns_per_step,
    label: label_columns,
    overhangs: upright_triple_columns(drawing),
  }

  down = Axis { room: frame.rows, step: rows_per_step, label: 1 }
  Viewport {
    column: across.shift(atoms.map(point => Int(point.x)), subject.map(point => Int(point.x))),
    row: down.shift(atoms.map(point => Int(point.y)), subject.map(point => Int(point.y))),
  }
}

fn paint_dots(edit frame: Frame, viewport: Viewport) {
  for row in viewport.row.floor_mod(rows_per_step)..frame.rows by rows_per_step {
    for column in viewport.column.floor_mod(columns_per_step)..frame.columns by columns_per_step {
      frame.put(column, row, "·", Style { dim: true })
    }
  }
}

// A label, or a bond's strokes. Part of one would pass for another atom, or for a lower order.
data Symbol { column: Int, row: Int, text: Text }

fn Symbol.end(self) -> Int { @column + @text.char_count() }

fn Symbol.is_beyond(self, edge: Edge, frame: Frame) -> Bool {
  match edge {
    :top => @row < 0
    :bottom => @row >= frame.rows
    :left => @column < 0
    :right => @end() > frame.columns
  }
}

fn Symbol.touches(self, area: Area) -> Bool {
  area.row <= @row < area.row + area.rows
    and area.column < @end()
    and @column < area.column + area.columns
}

// Paints all of it, or else blanks, since the grid's dot would say that there's no atom.
fn Symbol.paint(self, edit frame: Frame, cover: Area?, style: Style) {
  if Edge.all.any(edge => @is_beyond(edge, frame)) or (cover is some(area) and @touches(area)) {
    return frame.put(@column, @row, " ".repeat(@text.char_count()), Style {})
  }

  frame.put(@column, @row, @text, style)
}

// By order. These are box-drawing characters, and the diagonals are escaped because they look like
// slashes.
const level_bonds = ["─", "═", "≡"]
const upright_bonds = ["│", "║", "│││"]
const falling_bonds = ["\u{2572}", "\u{2572}\u{2572}", "\u{2572}\u{2572}\u{2572}"]
const rising_bonds = ["\u{2571}", "\u{2571}\u{2571}", "\u{2571}\u{2571}\u{2571}"]

fn paint_bond(
  edit frame: Frame,
  viewport: Viewport,
  cover: Area?,
  link: Link,
  order: Order,
  style: Style,
) {
  (column, row) = viewport.cell(link.from)
  if link.from.y == link.to.y {
    // The atom's label is painted over the start of this.
    return frame.put(column + 1, row, level_bonds[order - 1].repeat(columns_per_step - 1), style)
  }

  slope = link.to.x - link.from.x
  glyphs = if slope > 0 { falling_bonds } else if slope < 0 { rising_bonds } else { upright_bonds }
  strokes = glyphs[order - 1]
  first = column + slope * columns_per_step / 2 - (strokes.char_count() - 1) / 2
  Symbol { column: first, row: row + 1, text: strokes }.paint(edit frame, cover, style)
}

table element_color(element: Element) -> Color {
  :carbon                                       => :usual
  :nitrogen                                     => :numbered(12)
  :oxygen                                       => :numbered(9)
  :fluorine or :chlorine or :bromine or :iodine => :green
}

fn atom_style(analysis: Analysis, id: AtomId) -> Style {
  atom = analysis.molecule.atoms[id]
  if atom.is_overbonded() { return Style { color: :white, background: :red, bold: true } }
  if analysis.name_or_reason is :withheld(obstacle) and obstacle.atoms.has(id) {
    return Style { color: :yellow, underline: true }
  }

  Style { color: element_color(atom.element) }
}

fn bond_style(sketch: Sketch, analysis: Analysis, link: Link) -> Style {
  if sketch.selected == link { return Style { color: :yellow, bold: true } }
  is_in_ring =
    analysis.rings.has_bond(sketch.drawing.id_at(link.from), sketch.drawing.id_at(link.to))
  Style { color: if is_in_ring { :magenta } else { :usual } }
}

// A chain or ring to number, and to pick out from the rest of the drawing.
pub data Highlight {
  skeleton: Skeleton,
  is_rival: Bool,
  // Whether a drawing that doesn't fit is scrolled to this, and not to the cursor.
  is_followed: Bool,
}

// Bold and dim keep the difference visible on a terminal with no colors.
fn Highlight.style(self, atoms: [AtomId]) -> Style {
  if not atoms.all(id => @skeleton.atoms.has(id)) { return Style { dim: true } }
  Style { color: if @is_rival { :magenta } else { :cyan }, bold: true }
}

fn atom_label(analysis: Analysis, id: AtomId, highlight: Highlight?) -> Text {
  if highlight is some(shown) and shown.skeleton.atoms.find(id) is some(index) {
    return "C{index + 1}"
  }

  analysis.molecule.atoms[id].label()
}

// Returns the sides beyond which there's more of the drawing. `cover` is where a dialog will be.
pub fn paint(
  edit frame: Frame,
  sketch: Sketch,
  analysis: Analysis,
  highlight: Highlight?,
  cover: Area?,
) -> List<Edge> {
  drawing = sketch.drawing
  subject: List<Point> = if highlight is some(shown) and shown.is_followed {
    shown.skeleton.atoms.map(id => drawing.atoms.key_at(id))
  } else {
    [sketch.cursor]
  }

  viewport = viewport_for(drawing, subject, frame)
  if highlight is none { paint_dots(edit frame, viewport) }
  for link, order in drawing.bonds {
    style = match highlight {
      some(shown) => shown.style([drawing.id_at(link.from), drawing.id_at(link.to)])
      none => bond_style(sketch, analysis, link)
    }

    paint_bond(edit frame, viewport, cover, link, order, style)
  }

  var cut = List<Edge>()
  for point, _ in drawing.atoms {
    id = drawing.id_at(point)
    style = if highlight is some(shown) { shown.style([id]) } else { atom_style(analysis, id) }
    (column, row) = viewport.cell(point)
    label = Symbol { column, row, text: atom_label(analysis, id, highlight) }
    label.paint(edit frame, cover, Style { ..style, reverse: point == sketch.cursor })
    for edge in Edge.all {
      if label.is_beyond(edge, frame) { cut.push_unique(edge) }
    }
  }

  cut
}
