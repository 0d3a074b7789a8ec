// What the screen shows, and what each key does.
import extra/term_ui as ui
import extra/tui { Color, Run, Style }
import ./app { App }
import ./border
import ./checking/check { Check, Outcome }
import ./dialogs
import ./hints
import ./keys
import ./naming/spelling { Part, Role }
import ./picture { Area }
import ./shelf

const muted = Style { dim: true }

// From this many columns, the text goes beside the drawing and not below it.
const wide_screen = 110

// Past this many bytes, which is longer than any name, an answer isn't laid out in full. Otherwise
// each key would take longer than the last.
const long_answer = 2000

// Says whether the last key that the view tested for was y, and it had been pressed.
spec fn has_said_yes() -> Bool { last ui.is_pressed(key) returned true and key == :char('y') }

// Says whether the screen can be left without losing anything. For the user's own work, that takes
// a file that has just been read, and had the same drawing.
pub spec fn has_another_copy(app: App) -> Bool {
  app.needs_no_file() or any shelf.load(_, _) returned found { found == app.work() }
}

// This runs again after every key, so it changes the state only inside a handler.
pub fn show(edit app: App, folder: Path) {
  // Unsaved work is left behind only after a y.
  claim before dialogs.depart(leaving, _, _, _) { not leaving.has_unsaved_work() or has_said_yes() }

  // So is the only copy of any work, whatever has been saved before.
  claim before dialogs.depart(leaving, _, _, has_agreed) {
    if has_agreed { has_said_yes() } else { has_another_copy(leaving) }
  }

  // Unless it was reached by that y, the gallery looks again before it opens another drawing.
  claim before dialogs.open_entry(leaving, _, _) {
    has_another_copy(leaving) or (leaving.dialog is some(:open(gallery)) and gallery.has_agreed)
  }

  // Without a y, a save may replace only what this window last opened or saved under that title.
  claim never uses shelf.save except [dialogs.save]
  claim before dialogs.save(saving, _, title, permission) {
    has_said_yes() or permission == saving.permission_for(title)
  }

  // Work counts as saved only once a save of that drawing under that title has succeeded.
  claim before App.mark_saved(marked, title) {
    last shelf.save(_, saved_as, saved, _) returned _
      and saved_as == title
      and saved == marked.sketch().drawing
  }

  is_answering = app.dialog is some(:answer)
  ui.with_size((columns, rows) => {
    cover = if app.dialog is some(dialog) { dialogs.area_of(dialog, columns, rows) } else { none }
    panels_and_hints(edit app, cover)
  })

  if is_answering { return }
  if app.dialog is none { handle_drawing_keys(edit app, folder) }
  dialogs.show(edit app, folder)
}

// `cover` is the part of the screen that a dialog will be drawn over.
fn panels_and_hints(edit app: App, cover: Area?) {
  ui.with_size((columns, rows) => if columns >= wide_screen {
    ui.row(height: :fill, () => {
      drawing_panel(app, cover)
      ui.column(width: :percent(42), () => name_panel(app, most_rows: rows / 4))
    })
  } else {
    drawing_panel(app, cover)
    name_panel(app, most_rows: rows / 7)
  })

  if app.dialog is some(:answer) { return answer_line(edit app) }
  ui.text(if app.notice.is_empty() { " " } else { app.notice[..] }, style: Style { color: :yellow })
  hints.show(hints.under_panels(app))
}

fn drawing_panel(app: App, cover: Area?) {
  highlight = app.highlight()
  remark = match highlight {
    none => ""
    some(_) if app.check is not none => ": your parent, numbered your way"
    some(shown) => if shown.is_rival { ": a rival, which lost" } else { ": the parent" }
  }

  unsaved = if app.has_unsaved_work() and not app.is_wiped() { " (unsaved)" } else { "" }
  title = "{app.title() else "Sketchpad"}{unsaved}{remark}"

  // The panel is at the screen's top left, and the picture is inside its border.
  covered = cover.map(area => Area { ..area, column: area.column - 1, row: area.row - 1 })
  ui.row(width: :fill, height: :fill, () => {
    ui.canvas((edit frame) => border.paint(edit frame, title, (edit inside) => {
      picture.paint(edit inside, app.sketch(), app.analysis, highlight, covered)
    }))

    // A canvas has no size of its own, so this keeps the border's rows in a short window.
    ui.column(width: :fixed(0), height: :fixed(2), () => {})
  })
}

table role_color(role: Role) -> Color {
  :substituents(_) => :green
  :stem or :bonds  => :cyan
  :suffix(_)       => :magenta
}

fn colored_name(parts: [Part]) {
  ui.styled_text(parts.map(part => {
    Run { text: part.text, style: Style { color: role_color(part.role), bold: true } }
  }))
}

// The reason that there's no name gives none away, so it's never hidden.
fn name_or_reason(app: App) {
  match app.analysis.verdict {
    :named(_) if not app.may_show_name() => ui.text("Hidden. Press h to show the name.")
    :named(naming) => colored_name(naming.parts)
    :withheld(obstacle) => {
      color: Color = if obstacle.reason.is_invalid { :red } else { :yellow }
      ui.text("No name. {obstacle.message()}", style: Style { color })
    }
  }
}

// `most_rows` is the room for each part of a verdict, which leaves some for the drawing.
fn name_panel(app: App, most_rows: Size) {
  // A hidden name is written only for an answer that's Right, and its explanation never is.
  claim before colored_name(_) {
    not app.is_name_hidden or app.check is some(Check { outcome: :right, .. })
  }

  claim before step_list(_) { not app.is_name_hidden }

  analysis = app.analysis
  ui.panel("Name", padding: (1, 0), () => {
    if app.check is some(shown) { return verdict(app, shown, max(most_rows, 1)) }
    name_or_reason(app)
    ui.label("Formula: {analysis.formula else "none"}")
    if app.is_explaining and not analysis.steps().is_empty() { return step_list(app) }
    ui.label("Rings: {analysis.rings.describe()}")
    earlier = if app.is_name_hidden { none } else { app.previous_name }
    ui.label(if earlier is some(name) { "Before the change: {name}" } else { "" }, style: muted)
  })
}

table outcome_color(outcome: Outcome) -> Color {
  :right        => :green
  :wrong_name(_, _) or :different(_) or :impossible(_) => :red
  :cant_tell(_) => :usual
}

// The parts of a verdict that can be too long for their room.
table Scrolled | label: Str {
  reason       | ""
  answer       | "Your answer:"
  name         | "Program's name:"
}

fn verdict(app: App, shown: Check, most_rows: Size) {
  style = Style { color: outcome_color(shown.outcome), bold: true }
  ui.label("Verdict: {check.heading(shown.outcome)}", style)
  for part in Scrolled.all {
    ui.row(() => {
      if part != :reason { ui.label(part.label, width: :fixed(16)) }
      ui.scroll(part.name, takes_focus: false, height: :at_most(most_rows), () => match part {
        :reason => ui.text(check.reason(shown.outcome))
        :answer => {
          answer = shown.answer.trim()
          ui.text(
            answer.first_bytes(long_answer) + if answer.size > long_answer { "…" } else { "" }
          )
        }
        :name => name_or_reason(app)
      })
    })
  }
}

fn answer_line(edit app: App) {
  ui.row(() => {
    ui.label("Your name for the drawing: ", style: Style { bold: true }, width: :fit)
    if answer_input(edit app.typed_answer) {
      app.check_answer()
      for part in Scrolled.all { ui.scroll_to(part.name, 0) }
    }
  })

  hints.show(hints.under_answer)
  if ui.is_pressed(:escape) { app.dialog = none }
}

// Returns true at Enter. A long answer can be edited only at its end.
fn answer_input(edit typed: Text) -> Bool {
  if typed.size <= long_answer { return ui.text_input("typed answer", edit typed) }
  ui.label("…{typed.last_bytes(40)}", width: :fill)
  ui.intercept_keys(event => {
    match event {
      :key(:char(char), :plain) => typed.push_char(char)
      :paste(text) => typed += text
      :key(:backspace, _) => _ = typed.pop()
      :key(:char('u'), :ctrl) => typed.clear()
      else => return false
    }

    true
  })

  ui.is_pressed(:enter)
}

// j and k go through the explanation, or scroll a verdict.
fn move_text(edit app: App, distance: Int) {
  if app.is_explaining { app.move_step(distance) }
  if app.check is not none {
    for part in Scrolled.all { ui.scroll_by(part.name, distance) }
  }
}

fn step_list(app: App) {
  steps = app.analysis.steps()

  // The arrows still draw, so the list's own keys never reach it.
  _ = ui.list("steps", steps.size, app.step, takes_focus: false, index => ui.row(() => {
    marker = if index == app.step { "▸" } else { " " }
    ui.label("{marker} {steps[index].heading}", style: Style { bold: true }, width: :fixed(11))
    ui.text(steps[index].text, width: :fill)
  }))
}

fn handle_drawing_keys(edit app: App, folder: Path) {
  ui.intercept_keys(event => {
    :key(key, :plain) = event else return false
    app.apply(keys.edit_for(key) else return false)
    true
  })

  if ui.is_pressed(:tab, mods: :shift) { app.apply(:previous_atom) }
  if ui.is_pressed(:char('u')) { app.undo() }
  if ui.is_pressed(:char('r')) { app.redo() }
  if ui.is_pressed(:char('e')) { app.set_explaining(not app.is_explaining) }
  if ui.is_pressed(:escape) { app.set_explaining(false) }
  if ui.is_pressed(:char('j')) { move_text(edit app, 1) }
  if ui.is_pressed(:char('k')) { move_text(edit app, -1) }
  if ui.is_pressed(:char('a')) { app.start_answering() }
  if ui.is_pressed(:char('h')) { app.toggle_name() }
  if ui.is_pressed(:char('s')) { dialogs.start_saving(edit app) }
  if ui.is_pressed(:char('g')) { dialogs.leave_drawing(edit app, folder, :open) }
  if ui.is_pressed(:char('?')) { app.dialog = :help }
  if ui.is_pressed(:char('q')) { dialogs.leave_drawing(edit app, folder, :quit) }
}
