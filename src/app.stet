// The state of the interface, and what the user can do to it. There are no ports here.
import ./analysis { Analysis }
import ./sketch { Edit, Sketch }

pub type App {
  pub readonly sketch: Sketch,
  pub readonly analysis: Analysis,
  // A message about the last key.
  pub notice: Text = "",
}

pub fn App.new() -> App {
  sketch = Sketch.new()
  App { sketch, analysis: Analysis.of(sketch.drawing) }
}

pub fn App.apply(edit self, change: Edit) {
  @notice.clear()
  @sketch.apply(change) catch refusal { @notice = refusal.message }
  @analysis = Analysis.of(@sketch.drawing)
}
