// What the screen shows, and what each key does.
import extra/term_ui as ui
import extra/tui { Style }
import ./app { App }
import ./keys
import ./picture

// This runs again after every key, so it changes the state only inside a handler.
pub fn show(edit app: App) {
  ui.panel("Sketchpad", height: :fill, () => {
    ui.canvas((edit frame) => picture.paint(edit frame, app.sketch(), app.analysis))
  })

  ui.label("Formula  {app.analysis.formula else "none"}")
  ui.label("Rings    {app.analysis.rings.describe()}")
  ui.label(app.notice, style: Style { color: :yellow })
  ui.label("←↑↓→ 7 9 1 3 draw  c o n f l b i element  = - bond  x erase  u undo  q quit")
  ui.on_event(event => {
    :key(key, :plain) = event else return false
    app.apply(keys.edit_for(key) else return false)
    true
  })

  if ui.is_pressed(:tab, mods: :shift) { app.apply(:previous_atom) }
  if ui.is_pressed(:char('u')) { app.undo() }
  if ui.is_pressed(:char('r')) { app.redo() }
  if ui.is_pressed(:char('q')) { ui.quit() }
}
