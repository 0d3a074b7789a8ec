// What the screen shows, and what each key does.
import extra/term_ui as ui
import extra/tui { Style }
import ./app { App }
import ./border
import ./dialogs
import ./hints
import ./keys
import ./name_panel { long_answer }
import ./picture { Area }
import ./shelf

// From this many columns, the text goes beside the drawing and not below it.
const wide_screen = 110

// Says whether the last key that the view tested for was y, and it had been pressed.
spec fn has_said_yes() -> Bool { last ui.is_pressed(key) returned true and key == :char('y') }

// Says whether the screen can be left without losing anything. For the user's own work, that takes
// a file that has just been read, and had the same drawing.
pub spec fn has_another_copy(app: App) -> Bool {
  app.needs_no_file() or any shelf.load(_, _) returned found { found == app.work() }
}

// This runs again after every key, so it changes the state only inside a handler.
pub fn show(edit app: App, folder: Path) {
  // Unsaved work is left behind only after a y.
  claim before dialogs.depart(leaving, _, _, _) { not leaving.has_unsaved_work() or has_said_yes() }

  // So is the only copy of any work, whatever has been saved before.
  claim before dialogs.depart(leaving, _, _, has_agreed) {
    if has_agreed { has_said_yes() } else { has_another_copy(leaving) }
  }

  // Unless it was reached by that y, the gallery looks again before it opens another drawing.
  claim before dialogs.open_entry(leaving, _, _) {
    has_another_copy(leaving) or (leaving.dialog is some(:open(gallery)) and gallery.has_agreed)
  }

  // Without a y, a save may replace only what this window last opened or saved under that title.
  claim never uses shelf.save except [dialogs.save]
  claim before dialogs.save(saving, _, title, permission) {
    has_said_yes() or permission == saving.permission_for(title)
  }

  // Work counts as saved only once a save of that drawing under that title has succeeded.
  claim before App.mark_saved(marked, title) {
    last shelf.save(_, saved_as, saved, _) returned _
      and saved_as == title
      and saved == marked.sketch().drawing
  }

  is_answering = app.dialog is some(:answer)
  ui.with_size((columns, rows) => {
    cover = if app.dialog is some(dialog) { dialogs.area_of(dialog, columns, rows) } else { none }
    panels_and_hints(edit app, cover)
  })

  if is_answering { return }
  if app.dialog is none { handle_drawing_keys(edit app, folder) }
  dialogs.show(edit app, folder)
}

// `cover` is the part of the screen that a dialog will be drawn over.
fn panels_and_hints(edit app: App, cover: Area?) {
  ui.with_size((columns, rows) => if columns >= wide_screen {
    ui.row(height: :fill, () => {
      drawing_panel(app, cover)
      ui.column(width: :percent(42), () => name_panel.show(app, most_rows: rows / 4))
    })
  } else {
    drawing_panel(app, cover)
    name_panel.show(app, most_rows: rows / 7)
  })

  if app.dialog is some(:answer) { return answer_line(edit app) }
  ui.text(if app.notice.is_empty() { " " } else { app.notice[..] }, style: Style { color: :yellow })
  hints.show(hints.under_panels(app))
}

fn drawing_panel(app: App, cover: Area?) {
  highlight = app.highlight()
  remark = match highlight {
    none => ""
    some(_) if app.check is not none => ": your parent, numbered your way"
    some(shown) => if shown.is_rival { ": a rival, which lost" } else { ": the parent" }
  }

  unsaved = if app.has_unsaved_work() and not app.is_wiped() { " (unsaved)" } else { "" }
  title = "{app.title() else "Sketchpad"}{unsaved}{remark}"

  // The panel is at the screen's top left, and the picture is inside its border.
  covered = cover.map(area => Area { ..area, column: area.column - 1, row: area.row - 1 })
  ui.row(width: :fill, height: :fill, () => {
    ui.canvas((edit frame) => border.paint(edit frame, title, (edit inside) => {
      picture.paint(edit inside, app.sketch(), app.analysis, highlight, covered)
    }))

    // A canvas has no size of its own, so this keeps the border's rows in a short window.
    ui.column(width: :fixed(0), height: :fixed(2), () => {})
  })
}

fn answer_line(edit app: App) {
  ui.row(() => {
    ui.label("Your name for the drawing: ", style: Style { bold: true }, width: :fit)
    if answer_input(edit app.typed_answer) {
      app.check_answer()
      name_panel.scroll_verdict_to_top()
    }
  })

  hints.show(hints.under_answer)
  if ui.is_pressed(:escape) { app.dialog = none }
}

// Returns true at Enter. A long answer can be edited only at its end.
fn answer_input(edit typed: Text) -> Bool {
  if typed.size <= long_answer { return ui.text_input("typed answer", edit typed) }
  ui.label("…{typed.last_bytes(40)}", width: :fill)
  ui.intercept_keys(event => {
    match event {
      :key(:char(char), :plain) => typed.push_char(char)
      :paste(text) => typed += text
      :key(:backspace, _) => _ = typed.pop()
      :key(:char('u'), :ctrl) => typed.clear()
      else => return false
    }

    true
  })

  ui.is_pressed(:enter)
}

// j and k go through the explanation, or scroll a verdict.
fn move_text(edit app: App, distance: Int) {
  if app.is_explaining { app.move_step(distance) }
  if app.check is not none { name_panel.scroll_verdict(distance) }
}

fn handle_drawing_keys(edit app: App, folder: Path) {
  ui.intercept_keys(event => {
    :key(key, :plain) = event else return false
    app.apply(keys.edit_for(key) else return false)
    true
  })

  if ui.is_pressed(:tab, mods: :shift) { app.apply(:previous_atom) }
  if ui.is_pressed(:char('u')) { app.undo() }
  if ui.is_pressed(:char('r')) { app.redo() }
  if ui.is_pressed(:char('e')) { app.set_explaining(not app.is_explaining) }
  if ui.is_pressed(:escape) { app.set_explaining(false) }
  if ui.is_pressed(:char('j')) { move_text(edit app, 1) }
  if ui.is_pressed(:char('k')) { move_text(edit app, -1) }
  if ui.is_pressed(:char('a')) { app.start_answering() }
  if ui.is_pressed(:char('h')) { app.toggle_name() }
  if ui.is_pressed(:char('s')) { dialogs.start_saving(edit app) }
  if ui.is_pressed(:char('g')) { dialogs.leave_drawing(edit app, folder, :open) }
  if ui.is_pressed(:char('?')) { app.dialog = :help }
  if ui.is_pressed(:char('q')) { dialogs.leave_drawing(edit app, folder, :quit) }
}
