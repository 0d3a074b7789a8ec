// A sketch and its earlier versions, for undo and redo.
import ./drawing { Drawing }
import ./sketch { Edit, Sketch }

// The sketch is Frozen because the screen's loop copies all of its state for each key.
type Version { sketch: Frozen<Sketch>, sheet: Int }

pub type History {
  pub readonly current: Sketch,
  // Which piece of work the sketch belongs to. Each wipe starts a new sheet.
  pub readonly sheet: Int = 0,
  newest_sheet: Int = 0,
  past: List<Version> = [],
  future: List<Version> = [],
}
  // So a wipe's sheet is one that no version has.
  claim @sheet <= @newest_sheet
  claim every version in @past + @future { version.sheet <= @newest_sheet }

pub fn History.new(take start: Sketch) -> History { History { current: start } }

// An edit that only moves the cursor isn't a step to undo.
pub fn History.apply(edit self, change: Edit) {
  claim if fails { identical(self, old self) }

  var next = copy @current
  next.apply(change)
  if next.drawing != @current.drawing {
    @past.push(Version { sketch: Frozen.of(@current), sheet: @sheet })
    @future.clear()
  }

  @current = next
  if change == :wipe {
    @newest_sheet += 1
    @sheet = @newest_sheet
  }
}

// Returns the drawing that undo would bring back, if the grid is blank because it was wiped.
pub fn History.wiped(self) -> read Drawing? {
  earlier = try @past.last()
  if earlier.sheet == @sheet or @current.drawing != Drawing.new() { return none }
  earlier.sketch.drawing
}

// Returns the version that it takes the place of.
fn History.restore(edit self, take version: Version) -> Version {
  proved require version.sheet <= @newest_sheet

  Version {
    sketch: Frozen.of(replace(edit @current, version.sketch.into_owned())),
    sheet: replace(edit @sheet, version.sheet),
  }
}

// Returns false if there's nothing to undo.
pub fn History.undo(edit self) -> Bool {
  earlier = @past.pop() else return false
  undone = @restore(earlier)
  @future.push(undone)
  true
}

// Returns false if there's nothing to redo.
pub fn History.redo(edit self) -> Bool {
  later = @future.pop() else return false
  done = @restore(later)
  @past.push(done)
  true
}

// Returns the history after an edit that's undone at once, or none if the drawing didn't change.
fn after_edit_and_undo(start: History, change: Edit) -> History? {
  var history = copy start
  history.apply(change) catch _ { return none }
  if history.current.drawing == start.current.drawing { return none }
  _ = history.undo()
  history
}

// Undo gives back the drawing, the cursor and the sheet, and leaves every earlier step there to be
// undone too.
pub proof fn undo_reverses_an_edit(start: History, change: Edit) {
  claim if after_edit_and_undo(start, change) is some(undone) {
    identical(undone.current, start.current)
      and undone.sheet == start.sheet
      and identical(undone.past, start.past)
  }
}

fn after_undo_and_redo(start: History) -> History {
  var history = copy start
  if history.undo() { _ = history.redo() }
  history
}

pub proof fn redo_reverses_an_undo(start: History) {
  claim identical(after_undo_and_redo(start), start)
}
