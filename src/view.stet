// What the screen shows, and what each key does.
import extra/term_ui as ui
import extra/tui { Color, Run, Style }
import ./app { App }
import ./dialogs
import ./keys
import ./naming/spelling { Role }
import ./picture
import ./shelf

const muted = Style { dim: true }

// From this many columns, the text goes beside the drawing and not below it.
const wide_screen = 110

const drawing_hints: List<(Text, Text)> = [
  ("←↑↓→", "draw"),
  ("7 9 1 3", "diagonals"),
  ("c o n f l b i", "element"),
  ("= -", "bond"),
  ("x", "erase"),
  ("u", "undo"),
  ("w", "wipe"),
  ("e", "explain"),
  ("s", "save"),
  ("g", "gallery"),
  ("?", "help"),
  ("q", "quit"),
]

const explanation_hints: List<(Text, Text)> = [
  ("j k", "next and previous step"),
  ("e", "close"),
  ("←↑↓→", "keep drawing"),
  ("?", "help"),
  ("q", "quit"),
]

// Says whether the last key that the view tested for was y, and it had been pressed.
spec fn has_said_yes() -> Bool { last ui.is_pressed(key) returned true and key == :char('y') }

// Says whether the screen can be left without losing anything. For the user's own work, that takes
// a file that has just been read, and had the same drawing.
pub spec fn has_another_copy(app: App) -> Bool {
  app.needs_no_file() or any shelf.load(_, _) returned found { found == app.work() }
}

// This runs again after every key, so it changes the state only inside a handler.
pub fn show(edit app: App, folder: Path) {
  // Unsaved work is left behind only after a y.
  claim before dialogs.depart(leaving, _, _, _) { not leaving.has_unsaved_work() or has_said_yes() }

  // So is the only copy of any work, whatever has been saved before.
  claim before dialogs.depart(leaving, _, _, has_agreed) {
    if has_agreed { has_said_yes() } else { has_another_copy(leaving) }
  }

  // Unless it was reached by that y, the gallery looks again before it opens another drawing.
  claim before dialogs.open_entry(leaving, _, _) {
    has_another_copy(leaving) or (leaving.dialog is some(:open(gallery)) and gallery.has_agreed)
  }

  // Without a y, a save may replace only what this window last opened or saved under that title.
  claim never uses shelf.save except [dialogs.save]
  claim before dialogs.save(saving, _, title, permission) {
    has_said_yes() or permission == saving.permission_for(title)
  }

  // Work counts as saved only once a save of that drawing under that title has succeeded.
  claim before App.mark_saved(marked, title) {
    last shelf.save(_, saved_as, saved, _) returned _
      and saved_as == title
      and saved == marked.sketch().drawing
  }

  ui.with_size((columns, _) => if columns >= wide_screen {
    ui.row(height: :fill, () => {
      drawing_panel(app)
      ui.column(width: :percent(42), () => name_panel(app))
    })
  } else {
    drawing_panel(app)
    name_panel(app)
  })

  ui.text(if app.notice.is_empty() { " " } else { app.notice[..] }, style: Style { color: :yellow })
  key_hints(if app.is_explaining { explanation_hints[..] } else { drawing_hints[..] })

  if app.dialog is none { handle_drawing_keys(edit app, folder) }
  dialogs.show(edit app, folder)
}

fn drawing_panel(app: App) {
  highlight = app.highlight()
  remark = match highlight {
    none => ""
    some(shown) => if shown.is_rival { ": a rival, which lost" } else { ": the parent" }
  }

  unsaved = if app.has_unsaved_work() and not app.is_wiped() { " (unsaved)" } else { "" }
  ui.panel("{app.title() else "Sketchpad"}{unsaved}{remark}", width: :fill, height: :fill, () => {
    ui.canvas((edit frame) => picture.paint(edit frame, app.sketch(), app.analysis, highlight))
  })
}

table role_color(role: Role) -> Color {
  :substituents(_) => :green
  :stem or :bonds  => :cyan
  :suffix(_)       => :magenta
}

fn name_panel(app: App) {
  analysis = app.analysis
  ui.panel("Name", padding: (1, 0), () => {
    match analysis.verdict {
      :named(naming) => ui.styled_text(naming.parts.map(part => {
        Run { text: part.text, style: Style { color: role_color(part.role), bold: true } }
      }))
      :withheld(obstacle) => {
        color: Color = if obstacle.reason.is_invalid { :red } else { :yellow }
        ui.text("No name. {obstacle.message()}", style: Style { color })
      }
    }

    ui.label("Formula: {analysis.formula else "none"}")
    if app.is_explaining and not analysis.steps().is_empty() { return step_list(app) }
    ui.label("Rings: {analysis.rings.describe()}")
    ui.label(
      if app.previous_name is some(name) { "Before the change: {name}" } else { "" },
      style: muted,
    )
  })
}

fn step_list(app: App) {
  steps = app.analysis.steps()

  // The arrows still draw, so the list's own keys never reach it.
  _ = ui.list("steps", steps.size, app.step, takes_focus: false, index => ui.row(() => {
    marker = if index == app.step { "▸" } else { " " }
    ui.label("{marker} {steps[index].heading}", style: Style { bold: true }, width: :fixed(11))
    ui.text(steps[index].text, width: :fill)
  }))
}

// The spaces inside a hint don't break, so that a row never ends between a key and its meaning.
fn key_hints(hints: [(Text, Text)]) {
  var runs = List<Run>()
  for (pressed, meaning) in hints {
    runs.push(Run { text: "{pressed} ".replace(" ", "\u{a0}"), style: Style { bold: true } })
    runs.push(Run { text: meaning.replace(" ", "\u{a0}") + "  ", style: muted })
  }

  ui.styled_text(runs)
}

fn handle_drawing_keys(edit app: App, folder: Path) {
  ui.intercept_keys(event => {
    :key(key, :plain) = event else return false
    app.apply(keys.edit_for(key) else return false)
    true
  })

  if ui.is_pressed(:tab, mods: :shift) { app.apply(:previous_atom) }
  if ui.is_pressed(:char('u')) { app.undo() }
  if ui.is_pressed(:char('r')) { app.redo() }
  if ui.is_pressed(:char('e')) { app.set_explaining(not app.is_explaining) }
  if ui.is_pressed(:escape) { app.set_explaining(false) }
  if ui.is_pressed(:char('j')) and app.is_explaining { app.move_step(1) }
  if ui.is_pressed(:char('k')) and app.is_explaining { app.move_step(-1) }
  if ui.is_pressed(:char('s')) { dialogs.start_saving(edit app) }
  if ui.is_pressed(:char('g')) { dialogs.leave_drawing(edit app, folder, :open) }
  if ui.is_pressed(:char('?')) { app.dialog = :help }
  if ui.is_pressed(:char('q')) { dialogs.leave_drawing(edit app, folder, :quit) }
}
