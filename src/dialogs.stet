// The dialogs for saving, opening and quitting. These are the only parts of the screen that use
// files.
import io
import extra/term_ui as ui
import extra/tui { Style }
import ./app { App, Departure, Entry, Gallery }
import ./examples { Example }
import ./help
import ./shelf { Title }

pub fn show(edit app: App, folder: Path) {
  dialog = app.dialog else return
  match dialog {
    :save => save_dialog(edit app, folder)
    :replace(title) => replace_dialog(edit app, folder, title)
    :open(gallery) => gallery_dialog(edit app, folder, gallery)
    :discard(departure) => discard_dialog(edit app, folder, departure)
    :help => if help.show() { app.dialog = none }
  }
}

fn cancel_on_escape(edit app: App, hint: Str) {
  ui.label("{hint}  Esc cancel", style: Style { dim: true })
  if ui.is_pressed(:escape) { app.dialog = none }
}

pub fn start_saving(edit app: App) {
  app.typed_title = app.title() else ""
  app.dialog = :save
}

fn save_dialog(edit app: App, folder: Path) {
  ui.dialog("save", "Save as", gap: 1, () => {
    if ui.text_input("title", edit app.typed_title, placeholder: "a title, such as problem 4") {
      match Title.of(app.typed_title.trim()) {
        some(title) => save(edit app, folder, title, app.permission_for(title))
        none => app.notice = "A title can't be empty, start with a dot or contain a slash."
      }
    }

    cancel_on_escape(edit app, "Enter save")
  })
}

fn save(edit app: App, folder: Path, title: Title, permission: shelf.Permission) {
  claim before shelf.save(_, saved_as, _, given) { saved_as == title and given == permission }

  app.dialog = none
  shelf.save(folder, title, app.sketch().drawing, permission) catch e {
    match e {
      shelf.TitleTaken(_) => app.dialog = :replace(title)
      io.Error(problem) => app.notice = "Not saved: {problem}"
    }

    return
  }

  app.mark_saved(title)
}

fn replace_dialog(edit app: App, folder: Path, title: Title) {
  ui.dialog("replace", "Replace it?", gap: 1, () => {
    ui.text("Something else is already saved as “{title}”.")
    if ui.is_pressed(:char('y')) { save(edit app, folder, title, :anything) }
    if ui.is_pressed(:char('n')) { app.dialog = :save }
    cancel_on_escape(edit app, "y replace  n choose another title")
  })
}

// Asks first if that would lose unsaved work.
pub fn leave_drawing(edit app: App, folder: Path, departure: Departure) {
  if app.has_unsaved_work() {
    app.dialog = :discard(departure)
  } else {
    depart(edit app, folder, departure)
  }
}

fn depart(edit app: App, folder: Path, departure: Departure) {
  app.dialog = none
  match departure {
    :quit => ui.quit()
    :open => show_gallery(edit app, folder)
  }
}

fn show_gallery(edit app: App, folder: Path) {
  var problem: Text? = none
  titles = shelf.titles(folder) catch e {
    problem = "Can't list your saved drawings: {e}"
    List<Title>()
  }

  entries =
    titles.map(title => Entry.saved(title)) + Example.all.map(example => Entry.example(example))
  app.choice = 0
  app.dialog = :open(Gallery { entries, problem })
}

fn discard_dialog(edit app: App, folder: Path, departure: Departure) {
  subject = if app.is_wiped() { "The drawing that you wiped" } else { "This drawing" }
  ui.dialog("discard", "{subject} isn't saved", gap: 1, () => {
    ui.text(if departure == :quit { "Quit and lose it?" } else { "Open another and lose it?" })
    if ui.is_pressed(:char('y')) { depart(edit app, folder, departure) }
    if ui.is_pressed(:char('n')) { app.dialog = none }
    if ui.is_pressed(:char('s')) {
      if app.is_wiped() { app.undo() }
      start_saving(edit app)
    }

    cancel_on_escape(edit app, "y yes  s save it")
  })
}

fn gallery_dialog(edit app: App, folder: Path, gallery: Gallery) {
  entries = gallery.entries
  ui.dialog("gallery", "Gallery", width: :fixed(60), height: :percent(85), gap: 1, () => {
    if gallery.problem is some(problem) { ui.text(problem, style: Style { color: :yellow }) }
    app.choice = ui.list(
      "drawings",
      entries.size,
      app.choice,
      index => ui.label(match entries[index] {
        :saved(title) => "Yours    {title}"
        :example(example) => "Example  {example.title}"
      }),
    )

    if ui.is_pressed(:enter) {
      app.dialog = none
      match entries[app.choice] {
        :saved(title) => open(edit app, folder, title)
        :example(example) => app.start_from(example.drawing(), title: none)
      }
    }

    cancel_on_escape(edit app, "↑↓ choose  Enter open")
  })
}

fn open(edit app: App, folder: Path, title: Title) {
  drawing = shelf.load(folder, title) catch e {
    app.notice = "Can't open “{title}”: {e}"
    return
  }

  app.start_from(drawing, title)
}
