// A drawing with a cursor on one of its atoms, and the edits that can be made there.
import ./drawing { Drawing }
import ./grid { Direction, Link, Point }
import ./molecule { Element, Order }

pub type Sketch {
  pub readonly drawing: Drawing,
  pub readonly cursor: Point,
  // The bond that a change of order applies to. A stroke selects the one that it went along.
  pub readonly selected: Link? = none,
}
  claim @drawing.atoms.has(@cursor)
  claim if @selected is some(link) { @drawing.bonds.has(link) }

pub fn Sketch.new() -> Sketch { Sketch { drawing: Drawing.new(), cursor: grid.origin } }

pub type Edit = stroke(Direction) | set_element(Element) | raise_order | lower_order

pub table Refusal | message: Str {
  at_edge         | "That's the edge of the grid."
  would_cross     | "That bond would cross another. Go around it."
  no_bond         | "This atom has no bond to change."
  already_triple  | "A bond can't be more than triple."
  already_single  | "That's already a single bond."
}

pub fn Sketch.apply(edit self, change: Edit) {
  match change {
    :stroke(direction) => @stroke(direction)
    :set_element(element) => @drawing.set_element(@cursor, element)
    :raise_order => @raise_order()
    :lower_order => @lower_order()
  }
}

// Moves the cursor like a pen. That follows a bond, grows a new carbon or closes a ring, depending
// on what's there.
fn Sketch.stroke(edit self, direction: Direction) {
  target = @cursor.step(direction) else fail Refusal.at_edge
  link = Link.between(@cursor, target) else panic("points a step apart touch")
  @drawing.connect(link) catch _ { fail Refusal.would_cross }
  @cursor = target
  @selected = link
}

// This allows a bond that its atoms have no room for, so that the user can see it flagged.
fn Sketch.raise_order(edit self) {
  link = @selected else fail Refusal.no_bond
  order = Order.of(@drawing.bonds[link] + 1) else fail Refusal.already_triple
  @drawing.set_order(link, order)
}

fn Sketch.lower_order(edit self) {
  link = @selected else fail Refusal.no_bond
  order = Order.of(@drawing.bonds[link] - 1) else fail Refusal.already_single
  @drawing.set_order(link, order)
}
