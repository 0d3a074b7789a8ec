// A drawing with a cursor on one of its atoms, and the edits that can be made there.
import ./drawing { Drawing }
import ./grid { Direction, Link, Point }
import ./molecule { Element, Order }

pub type Sketch {
  pub readonly drawing: Drawing,
  pub readonly cursor: Point,
  // The bond that a change of order applies to. A stroke selects the one that it went along.
  pub readonly selected: Link? = none,
}
  claim @drawing.atoms.has(@cursor)
  claim if @selected is some(link) { @drawing.bonds.has(link) and link.touches(@cursor) }

pub fn Sketch.new() -> Sketch { Sketch { drawing: Drawing.new(), cursor: grid.origin } }

// Puts the cursor on the last atom, which is usually where the drawing left off.
pub fn Sketch.of(take drawing: Drawing) -> Sketch {
  cursor = drawing.atoms.key_at(drawing.atoms.size - 1)
  Sketch { selected: drawing.bonds_at(cursor).first(), drawing, cursor }
}

pub type Edit =
  | stroke(Direction)
  | set_element(Element)
  | raise_order
  | lower_order
  | erase
  | wipe
  | next_atom
  | previous_atom
  | next_bond

pub table Refusal | message: Str {
  at_edge         | "That's the edge of the grid."
  would_cross     | "That bond would cross another. Go around it."
  no_bond         | "This atom has no bond to change."
  already_triple  | "A bond can't be more than triple."
  last_atom       | "That's the only atom, so it can be changed but not erased."
}

pub fn Sketch.apply(edit self, change: Edit) {
  match change {
    :stroke(direction) => @stroke(direction)
    :set_element(element) => @drawing.set_element(@cursor, element)
    :raise_order => @raise_order()
    :lower_order => @lower_order()
    :erase => @erase()
    :wipe => self = Sketch.new()
    :next_atom => @jump(1)
    :previous_atom => @jump(-1)
    :next_bond => @select_next_bond()
  }
}

// Moves the cursor like a pen. That follows a bond, grows a new carbon or closes a ring, depending
// on what's there.
fn Sketch.stroke(edit self, direction: Direction) {
  target = @cursor.step(direction) else fail Refusal.at_edge
  link = Link.between(@cursor, target) else panic("points a step apart touch")
  @drawing.connect(link) catch _ { fail Refusal.would_cross }
  @cursor = target
  @selected = link
}

// This allows a bond that its atoms have no room for, so that the user can see it flagged.
fn Sketch.raise_order(edit self) {
  link = @selected else fail Refusal.no_bond
  order = Order.of(@drawing.bonds[link] + 1) else fail Refusal.already_triple
  @drawing.set_order(link, order)
}

// Below a single bond there's no bond at all, which is how a ring is opened.
fn Sketch.lower_order(edit self) {
  link = @selected else fail Refusal.no_bond
  if Order.of(@drawing.bonds[link] - 1) is some(order) { return @drawing.set_order(link, order) }
  @drawing.remove_bond(link)
  @selected = @drawing.bonds_at(@cursor).first()
}

// Leaves the cursor where the last stroke came from, so that erasing can back up along a chain.
fn Sketch.erase(edit self) {
  if @drawing.atoms.size == 1 { fail Refusal.last_atom }
  @drawing.remove_atom(@cursor)
  @cursor = match @selected {
    some(link) => if link.from == @cursor { link.to } else { link.from }
    none => @drawing.atoms.key_at(0)
  }

  @selected = @drawing.bonds_at(@cursor).first()
}

// Moves through the atoms in reading order without drawing, so it can reach a separate piece.
fn Sketch.jump(edit self, distance: Int) {
  points = @drawing.atoms.keys().sorted_by(point => (point.y, point.x))
  index = points.find(@cursor) else panic("the cursor is on an atom")
  @cursor = points[(index + distance).floor_mod(points.size)]
  @selected = @drawing.bonds_at(@cursor).first()
}

fn Sketch.select_next_bond(edit self) {
  current = @selected else fail Refusal.no_bond
  links = @drawing.bonds_at(@cursor)
  index = links.find(current) else panic("the selected bond is one of the cursor's")
  @selected = links[(index + 1) % links.size]
}
