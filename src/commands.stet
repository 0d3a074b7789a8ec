// What each key does, unless a dialog or the answer line is open.
import extra/term_ui as ui
import ./app { App }
import ./dialogs
import ./keys
import ./name_panel

pub fn handle(edit app: App, folder: Path) {
  ui.intercept_keys(event => {
    :key(key, :plain) = event else return false
    app.apply(keys.edit_for(key) else return false)
    true
  })

  if ui.is_pressed(:tab, mods: :shift) { app.apply(:previous_atom) }
  if ui.is_pressed(:char('u')) { app.undo() }
  if ui.is_pressed(:char('r')) { app.redo() }
  if ui.is_pressed(:char('e')) { app.toggle_explanation() }
  if ui.is_pressed(:escape) { app.close_explanation_or_verdict() }
  if ui.is_pressed(:char('j')) { move_text(edit app, 1) }
  if ui.is_pressed(:char('k')) { move_text(edit app, -1) }
  if ui.is_pressed(:char('a')) { app.start_answering() }
  if ui.is_pressed(:char('h')) { app.toggle_name() }
  if ui.is_pressed(:char('s')) { dialogs.start_saving(edit app) }
  if ui.is_pressed(:char('g')) { dialogs.leave_drawing(edit app, folder, :open) }
  if ui.is_pressed(:char('?')) { app.dialog = :help }
  if ui.is_pressed(:char('q')) { dialogs.leave_drawing(edit app, folder, :quit) }
}

// j and k go through the explanation, or scroll a verdict.
fn move_text(edit app: App, distance: Int) {
  if app.is_explaining { app.move_step(distance) }
  if app.check is not none { name_panel.scroll_verdict(distance) }
}
