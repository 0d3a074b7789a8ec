// The panel that has the name and the formula, and the explanation or a verdict.
import extra/term_ui as ui
import extra/tui { Color, Run, Style }
import ./app { App }
import ./checking/check { Check, Outcome }
import ./naming/spelling { Part, Role }

// Past this many bytes, which is longer than any name, an answer isn't laid out in full. Otherwise
// each key would take longer than the last.
pub const long_answer = 2000

// `most_rows` is the room for each part of a verdict, which leaves some for the drawing.
pub fn show(app: App, most_rows: Size) {
  // A hidden name is written only for an answer that's Right, and its explanation never is.
  claim before colored_name(_) {
    not app.is_name_hidden or app.check is some(Check { outcome: :right, .. })
  }

  claim before step_list(_) { not app.is_name_hidden }

  analysis = app.analysis
  ui.panel("Name", padding: (1, 0), () => {
    if app.check is some(shown) { return verdict(app, shown, max(most_rows, 1)) }
    name_or_reason(app)
    ui.label("Formula: {analysis.formula else "none"}")
    if app.is_explaining and not analysis.steps().is_empty() { return step_list(app) }
    ui.label("Rings: {analysis.rings.describe()}")
    earlier = if app.is_name_hidden { none } else { app.previous_name }
    ui.label(if earlier is some(name) { "Before the change: {name}" } else { "" }, style: Style {
      dim: true,
    })
  })
}

table role_color(role: Role) -> Color {
  :substituents(_) => :green
  :stem or :bonds  => :cyan
  :suffix(_)       => :magenta
}

fn colored_name(parts: [Part]) {
  ui.styled_text(parts.map(part => {
    Run { text: part.text, style: Style { color: role_color(part.role), bold: true } }
  }))
}

// The reason that there's no name gives none away, so it's never hidden.
fn name_or_reason(app: App) {
  match app.analysis.name_or_reason {
    :named(_) if not app.may_show_name() => ui.text("Hidden. Press h to show the name.")
    :named(naming) => colored_name(naming.parts)
    :withheld(obstacle) => {
      color: Color = if obstacle.reason.is_invalid { :red } else { :yellow }
      ui.text("No name. {obstacle.message()}", style: Style { color })
    }
  }
}

fn step_list(app: App) {
  steps = app.analysis.steps()

  // The arrows still draw, so the list's own keys never reach it.
  _ = ui.list("steps", steps.size, app.step, takes_focus: false, index => ui.row(() => {
    marker = if index == app.step { "▸" } else { " " }
    ui.label("{marker} {steps[index].heading}", style: Style { bold: true }, width: :fixed(11))
    ui.text(steps[index].text, width: :fill)
  }))
}

table outcome_color(outcome: Outcome) -> Color {
  :right        => :green
  :wrong_name(_, _) or :different(_) or :impossible(_) => :red
  :cant_tell(_) => :usual
}

// The parts of a verdict that can be too long for their room.
table Scrolled | label: Str {
  reason       | ""
  answer       | "Your answer:"
  name         | "Program's name:"
}

fn verdict(app: App, shown: Check, most_rows: Size) {
  style = Style { color: outcome_color(shown.outcome), bold: true }
  ui.label("Verdict: {check.heading(shown.outcome)}", style)
  for part in Scrolled.all {
    ui.row(() => {
      if part != :reason { ui.label(part.label, width: :fixed(16)) }
      ui.scroll(part.name, takes_focus: false, height: :at_most(most_rows), () => match part {
        :reason => ui.text(check.reason(shown.outcome))
        :answer => {
          answer = shown.answer.trim()
          ui.text(
            answer.first_bytes(long_answer) + if answer.size > long_answer { "…" } else { "" }
          )
        }
        :name => name_or_reason(app)
      })
    })
  }
}

pub fn scroll_verdict(distance: Int) {
  for part in Scrolled.all { ui.scroll_by(part.name, distance) }
}

pub fn scroll_verdict_to_top() {
  for part in Scrolled.all { ui.scroll_to(part.name, 0) }
}
