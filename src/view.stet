// Lays out the screen, and passes the keys to whichever part takes them.
import extra/term_ui as ui
import extra/tui { Style }
import ./answer_line
import ./app { App }
import ./border
import ./commands
import ./dialogs
import ./hints
import ./name_panel
import ./picture { Area }
import ./shelf

// From this many columns, the text goes beside the drawing and not below it.
const wide_screen = 110

// Says whether the last key that the view tested for was y, and it had been pressed.
spec fn has_said_yes() -> Bool { last ui.is_pressed(key) returned true and key == :char('y') }

// Says whether the screen can be left without losing anything. For the user's own work, that takes
// a file that has just been read, and had the same drawing.
pub spec fn has_another_copy(app: App) -> Bool {
  app.needs_no_file() or any shelf.load(_, _) returned found { found == app.work() }
}

// This runs again after every key, so it changes the state only inside a handler.
pub fn show(edit app: App, folder: Path) {
  // Unsaved work is left behind only after a y.
  claim before dialogs.depart(leaving, _, _, _) { not leaving.has_unsaved_work() or has_said_yes() }

  // So is the only copy of any work, whatever has been saved before.
  claim before dialogs.depart(leaving, _, _, has_agreed) {
    if has_agreed { has_said_yes() } else { has_another_copy(leaving) }
  }

  // Unless it was reached by that y, the gallery looks again before it opens another drawing.
  claim before dialogs.open_entry(leaving, _, _) {
    has_another_copy(leaving) or (leaving.dialog is some(:open(gallery)) and gallery.has_agreed)
  }

  // Without a y, a save may replace only what this window last opened or saved under that title.
  claim never uses shelf.save except [dialogs.save]
  claim before dialogs.save(saving, _, title, permission) {
    has_said_yes() or permission == saving.permission_for(title)
  }

  // Work counts as saved only once a save of that drawing under that title has succeeded.
  claim before App.mark_saved(marked, title) {
    last shelf.save(_, saved_as, saved, _) returned _
      and saved_as == title
      and saved == marked.sketch().drawing
  }

  // This is asked before the answer line can close, so that one key never goes to both.
  takes_commands = app.takes_commands()
  ui.with_size((columns, rows) => {
    drawing_and_name(app, cover: app.dialog.map(dialog => dialogs.area_of(dialog, columns, rows)))
    if app.typed_answer is none { notice_and_hints(app) } else { answer_line.show(edit app) }
  })

  if takes_commands { commands.handle(edit app, folder) }
  dialogs.show(edit app, folder)
}

// `cover` is the part of the screen that a dialog will be drawn over.
fn drawing_and_name(app: App, cover: Area?) {
  ui.with_size((columns, rows) => if columns >= wide_screen {
    ui.row(height: :fill, () => {
      drawing_panel(app, cover)
      ui.column(width: :percent(42), () => name_panel.show(app, most_rows: rows / 4))
    })
  } else {
    drawing_panel(app, cover)
    name_panel.show(app, most_rows: rows / 7)
  })
}

fn notice_and_hints(app: App) {
  ui.text(if app.notice.is_empty() { " " } else { app.notice[..] }, style: Style { color: :yellow })
  hints.show(hints.under_panels(app))
}

fn drawing_panel(app: App, cover: Area?) {
  highlight = app.highlight()
  remark = match highlight {
    none => ""
    some(_) if app.check is not none => ": your parent, numbered your way"
    some(shown) => if shown.is_rival { ": a rival, which lost" } else { ": the parent" }
  }

  unsaved = if app.has_unsaved_work() and not app.is_wiped() { " (unsaved)" } else { "" }
  title = "{app.title() else "Sketchpad"}{unsaved}{remark}"

  // The panel is at the screen's top left, and the picture is inside its border.
  covered = cover.map(area => Area { ..area, column: area.column - 1, row: area.row - 1 })
  ui.row(width: :fill, height: :fill, () => {
    ui.canvas((edit frame) => border.paint(edit frame, title, (edit inside) => {
      picture.paint(edit inside, app.sketch(), app.analysis, highlight, covered)
    }))

    // A canvas has no size of its own, so this keeps the border's rows in a short window.
    ui.column(width: :fixed(0), height: :fixed(2), () => {})
  })
}
