// A sketch and its earlier versions, for undo and redo.
import ./sketch { Edit, Sketch }

// The versions are Frozen because the screen's loop copies all of its state for each key.
pub type History {
  pub readonly current: Sketch,
  past: List<Frozen<Sketch>> = [],
  future: List<Frozen<Sketch>> = [],
}

pub fn History.new(take start: Sketch) -> History { History { current: start } }

// An edit that only moves the cursor isn't a step to undo.
pub fn History.apply(edit self, change: Edit) {
  claim if fails { identical(self, old self) }

  var next = copy @current
  next.apply(change)
  if next.drawing != @current.drawing {
    @past.push(Frozen.of(@current))
    @future.clear()
  }

  @current = next
}

// Returns false if there's nothing to undo.
pub fn History.undo(edit self) -> Bool {
  earlier = @past.pop() else return false
  @future.push(Frozen.of(replace(edit @current, earlier.into_owned())))
  true
}

// Returns false if there's nothing to redo.
pub fn History.redo(edit self) -> Bool {
  later = @future.pop() else return false
  @past.push(Frozen.of(replace(edit @current, later.into_owned())))
  true
}

// Returns the history after an edit that's undone at once, or none if the drawing didn't change.
fn after_edit_and_undo(start: History, change: Edit) -> History? {
  var history = copy start
  history.apply(change) catch _ { return none }
  if history.current.drawing == start.current.drawing { return none }
  _ = history.undo()
  history
}

// Undo gives back the drawing and the cursor, and leaves every earlier step there to be undone too.
pub proof fn undo_reverses_an_edit(start: History, change: Edit) {
  claim if after_edit_and_undo(start, change) is some(undone) {
    identical(undone.current, start.current) and identical(undone.past, start.past)
  }
}

fn after_undo_and_redo(start: History) -> History {
  var history = copy start
  if history.undo() { _ = history.redo() }
  history
}

pub proof fn redo_reverses_an_undo(start: History) {
  claim identical(after_undo_and_redo(start), start)
}
