// A drawing with a cursor on one of its atoms, and the edits that can be made there.
import ./drawing { Drawing }
import ./grid { Direction, Link, Point }

pub type Sketch { pub readonly drawing: Drawing, pub readonly cursor: Point }
  claim @drawing.atoms.has(@cursor)

pub fn Sketch.new() -> Sketch { Sketch { drawing: Drawing.new(), cursor: grid.origin } }

pub type Edit = stroke(Direction)

pub table Refusal | message: Str {
  at_edge         | "That's the edge of the grid."
  would_cross     | "That bond would cross another. Go around it."
}

pub fn Sketch.apply(edit self, change: Edit) {
  match change {
    :stroke(direction) => @stroke(direction)
  }
}

// Moves the cursor like a pen. That follows a bond, grows a new carbon or closes a ring, depending
// on what's there.
fn Sketch.stroke(edit self, direction: Direction) {
  target = @cursor.step(direction) else fail Refusal.at_edge
  link = Link.between(@cursor, target) else panic("points a step apart touch")
  @drawing.connect(link) catch _ { fail Refusal.would_cross }
  @cursor = target
}
