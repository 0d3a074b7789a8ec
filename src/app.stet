// The state of the interface, and what the user can do to it. There are no ports here.
import ./analysis { Analysis }
import ./history { History }
import ./sketch { Edit, Sketch }

pub type App {
  history: History,
  pub readonly analysis: Analysis,
  // The name before the last change to the molecule, if there was one both then and now.
  pub readonly previous_name: Text? = none,
  // A message about the last key.
  pub notice: Text = "",
}

pub fn App.new() -> App {
  start = Sketch.new()
  App { analysis: Analysis.of(start.drawing), history: History.new(start) }
}

pub fn App.sketch(self) -> read Sketch { @history.current }

pub fn App.apply(edit self, change: Edit) {
  @history.apply(change) catch refusal {
    @notice = refusal.message
    return
  }

  @refresh()
}

pub fn App.undo(edit self) {
  if @history.undo() { @refresh() } else { @notice = "There's nothing to undo." }
}

pub fn App.redo(edit self) {
  if @history.redo() { @refresh() } else { @notice = "There's nothing to redo." }
}

fn App.refresh(edit self) {
  @notice.clear()
  before = replace(edit @analysis, Analysis.of(@history.current.drawing))
  if before.name() != @analysis.name() {
    @previous_name = if @analysis.name() is none { none } else { before.name() }
  }
}
