// sketchpad [FOLDER]
//
// Lets the user draw organic molecules on the terminal.
import cli
import io
import screen_io { ScreenIo }
import terminal
import extra/term_ui as ui
import ./app { App }
import ./dialogs
import ./shelf
import ./view

// Draws organic molecules, and explains their names.
data Options {
  folder: cli.File?,  // where drawings are saved, if not in ./sketches
}

Options is cli.Cli { folder as "FOLDER" }

// These keep later code from going around the claims on `view.show`. Only a save or a rescue writes
// a file, only `depart` quits or shows the gallery, and only the gallery opens a drawing.
claim never uses files except [files.read, shelf.save, shelf.rescue]
claim never uses shelf.save except [view.show]
claim never uses ui.quit except [dialogs.depart]
claim never uses dialogs.show_gallery except [dialogs.depart]
claim never uses App.start_from except [dialogs.open_entry]
claim never uses dialogs.open_entry except [dialogs.gallery_dialog]

// How long the program has to finish after a signal such as SIGTERM.
const time_to_stop = 5s

// The mouse is left to the terminal, so that a name can be selected and copied.
const screen_options = ui.Options { uses_mouse: false, uses_alt: false }

// Takes over the terminal, runs the view until it ends, and then puts the terminal back.
fn run_on_screen(edit app: App, folder: Path) -> ui.Ending {
  (ending, received) = terminal.full_screen(time_to_stop, screen => with ScreenIo = screen.io() {
    ui.run(edit app, screen_options, (edit draft, edit provider) => with ui.View = edit provider {
      view.show(edit draft, folder)
    })
  })

  // If a signal stopped the program, it exits by that signal once main has returned.
  if received is some(signal) { Signals.exit_with_signal(signal) }
  ending
}

// There's no chance to ask after Ctrl-C or when the window is closed, so unsaved work is kept.
fn rescue_work(app: App, folder: Path) {
  claim view.has_another_copy(app) or shelf.rescue(_, app.work()) called

  if dialogs.risk_of_leaving(app, folder) is none { return }
  drawing = app.work()
  title = shelf.rescue(folder, drawing) catch e {
    Log.line("sketchpad: can't save your drawing, so it's printed as a .sketch file: {e}")
    return Console.print(shelf.encode(drawing))
  }

  Log.line("sketchpad: your drawing is in the gallery as {title}")
}

fn main() -> u8 {
  // Unless the user quit, and so was asked, the work is rescued.
  claim after run_on_screen returned :interrupted { rescue_work called }
  claim after run_on_screen failed _ { rescue_work called }

  options = cli.read<Options>("sketchpad") catch e { return cli.report(e) }
  folder: Path = if options.folder is some(given) { given.path() } else { "sketches" }
  var app = App.new()
  ending = run_on_screen(edit app, folder) catch e {
    rescue_work(app, folder)
    return io.report(1, "sketchpad: can't use the terminal: {e}")
  }

  // The user has already been asked about unsaved work before a quit.
  if ending is :quit { return 0 }
  rescue_work(app, folder)
  130  // as a shell reports Ctrl-C
}
