// The window that every test of the screen types into. It runs the view with no terminal, and
// panels.tests cuts up what it shows. A test of the screen belongs in one of these:
// - view.tests, for the layout, the name and the explanation
// - keys.tests, for the keys that draw
// - picture.tests, for whole labels and bonds, and drawings that don't fit
// - answers.tests, hiding.tests and help.tests, for what a, h and ? do
// - saving.tests, for examples of saving, opening and leaving
// - two_windows.tests, for the same with random keys
// - screen.tests, for comparing the screen with the slow models
import extra/term_ui as ui
import extra/tui { Frame }
import ./app { App }
import ./view

pub const folder: Path = "sketches"

pub data Window { app: App, session: ui.Session }

// `size` has the columns and then the rows.
pub fn Window.new(size: (Int, Int) = (80, 24), take app: App = App.new()) -> Window {
  Window { app, session: ui.Session.new(size) }
}

// This is `press` for a test that needs the screen's styles.
pub fn Window.frame_after(edit self, typed: Str) -> Frame {
  @session.send_keys(typed, uses_alt: false)
  @session.render((edit provider) => with ui.View = edit provider { view.show(edit @app, folder) })
}

// Types the keys, and returns the screen's text.
pub fn Window.press(edit self, typed: Str) -> Text { @frame_after(typed).text() }

// Ctrl-U clears the answer that's offered.
pub fn Window.answer(edit self, answer: Str) -> Text { @press("a\x15{answer}\r") }

// Types the keys into a new window.
pub fn screen_after(typed: Str, size: (Int, Int) = (80, 24)) -> Text {
  var window = Window(size)
  window.press(typed)
}
