// The line where the user types a name to check. It takes the place of the notice, since a dialog's
// box would cover the drawing.
import extra/term_ui as ui
import extra/tui { Style }
import ./app { App }
import ./hints
import ./name_panel { long_answer }

pub fn show(edit app: App) {
  ui.row(() => {
    ui.label("Your name for the drawing: ", style: Style { bold: true }, width: :fit)
    if edit app.typed_answer is some(typed) and answer_input(edit typed) {
      app.check_answer(typed)
      name_panel.scroll_verdict_to_top()
    }
  })

  hints.show(hints.under_answer)
  if ui.is_pressed(:escape) { app.typed_answer = none }
}

// Returns true at Enter. A long answer can be edited only at its end.
fn answer_input(edit typed: Text) -> Bool {
  if typed.size <= long_answer { return ui.text_input("typed answer", edit typed) }
  ui.label("…{typed.last_bytes(40)}", width: :fill)
  ui.intercept_keys(event => {
    match event {
      :key(:char(char), :plain) => typed.push_char(char)
      :paste(text) => typed += text
      :key(:backspace, _) => _ = typed.pop()
      :key(:char('u'), :ctrl) => typed.clear()
      else => return false
    }

    true
  })

  ui.is_pressed(:enter)
}
