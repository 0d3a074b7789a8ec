// The state of the interface, and what the user can do to it. There are no ports here.
import ./sketch { Edit, Sketch }

pub type App {
  pub readonly sketch: Sketch,
  // A message about the last key.
  pub notice: Text = "",
}

pub fn App.new() -> App { App { sketch: Sketch.new() } }

pub fn App.apply(edit self, change: Edit) {
  @notice.clear()
  @sketch.apply(change) catch refusal { @notice = refusal.message }
}
