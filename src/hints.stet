// The rows at the bottom of the screen, which say what the keys do.
import extra/term_ui as ui
import extra/tui { Run, Style }
import ./app { App }

// The keys, and then their meaning.
pub type Hint = (Str, Str)

pub const under_answer: List<Hint> = [("Enter", "check"), ("Ctrl-U", "clear"), ("Esc", "cancel")]

pub fn under_panels(app: App) -> List<Hint> {
  toggle_name = ("h", if app.is_name_hidden { "show" } else { "hide" })
  if app.check is not none {
    [
      ("a", "answer"),
      ("e", "explain"),
      ("Esc", "close"),
      ("j k", "scroll"),
      ("←↑↓→", "draw"),
      toggle_name,
      ("?", "help"),
      ("q", "quit"),
    ]
  } else if app.is_explaining {
    [
      ("j k", "next and previous step"),
      ("e", "close"),
      ("←↑↓→", "draw"),
      ("a", "answer"),
      toggle_name,
      ("?", "help"),
      ("q", "quit"),
    ]
  } else {
    [
      ("←↑↓→", "draw"),
      ("7 9 1 3", "diagonals"),
      ("c o n f l b i", "element"),
      ("= -", "bond"),
      ("x", "erase"),
      ("u", "undo"),
      ("w", "wipe"),
      ("e", "explain"),
      ("a", "check my answer"),
      toggle_name,
      ("s", "save"),
      ("g", "gallery"),
      ("?", "help"),
      ("q", "quit"),
    ]
  }
}

// The spaces inside a hint don't break, so that a row never ends between a key and its meaning.
pub fn show(hints: [Hint]) {
  var runs = List<Run>()
  for (pressed, meaning) in hints {
    runs.push(Run { text: "{pressed} ".replace(" ", "\u{a0}"), style: Style { bold: true } })
    runs.push(Run { text: meaning.replace(" ", "\u{a0}") + "  ", style: Style { dim: true } })
  }

  ui.styled_text(runs)
}
