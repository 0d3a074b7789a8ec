// The dialogs for saving, opening and quitting. These are the only parts of the screen that use
// files.
import io
import extra/term_ui as ui
import extra/tui { Run, Style }
import ./app { App, Departure, Dialog, Entry, Gallery, Risk }
import ./examples { Example }
import ./help
import ./picture { Area }
import ./shelf { Title }

pub fn show(edit app: App, folder: Path) {
  dialog = app.dialog else return
  match dialog {
    :save => save_dialog(edit app, folder)
    :replace(title) => replace_dialog(edit app, folder, title)
    :open(gallery) => gallery_dialog(edit app, folder, gallery)
    :discard(departure, risk) => discard_dialog(edit app, folder, departure, risk)
    :help => if help.show() { app.dialog = none }
  }
}

// Returns the cells that a dialog's box covers, on a screen of this size. term_ui doesn't say, so
// this follows its layout, and a test compares the two.
pub fn area_of(dialog: Dialog, columns: Size, rows: Size) -> Area {
  (width, height): (Int, Int) = match dialog {
    :save => save_size()
    :replace(title) => question_size([title_taken(title)])
    :open(_) => gallery_size(rows)
    :discard(departure, risk) => question_size(discard_paragraphs(departure, risk))
    :help => help.size(rows)
  }

  Area { column: (columns - width) / 2, row: (rows - height) / 2, columns: width, rows: height }
}

const question_columns = 50

fn question(name: Str, title: Str, children: fn()) {
  ui.dialog(name, title, width: :fixed(question_columns), gap: 1, children)
}

// Returns the size of a question that has these paragraphs, each with a gap after it, and a hint.
fn question_size(paragraphs: [Text]) -> (Int, Int) {
  (border, padding, gap, hint) = (1, 1, 1, 1)
  room = question_columns - 2 * (border + padding)
  body = paragraphs.sum(text => tui.wrap([Run { text }], room).size + gap)
  (question_columns, body + hint + 2 * border)
}

fn cancel_on_escape(edit app: App, hint: Str) {
  ui.label("{hint}  Esc cancel", style: Style { dim: true })
  if ui.is_pressed(:escape) { app.dialog = none }
}

pub fn start_saving(edit app: App) {
  app.typed_title = app.title() else ""
  app.dialog = :save
}

const title_placeholder = "a title, such as problem 4"

// The input keeps to its placeholder's one row, whatever is typed.
fn save_size() -> (Int, Int) { question_size([title_placeholder]) }

fn save_dialog(edit app: App, folder: Path) {
  question("save", "Save as", () => {
    if ui.text_input("title", edit app.typed_title, placeholder: title_placeholder) {
      match Title.of(app.typed_title.trim()) {
        some(title) => save(edit app, folder, title, app.permission_for(title))
        none => app.notice = "A title can't be empty, start with a dot or contain a slash."
      }
    }

    cancel_on_escape(edit app, "Enter save")
  })
}

fn save(edit app: App, folder: Path, title: Title, permission: shelf.Permission) {
  claim before shelf.save(_, saved_as, _, given) { saved_as == title and given == permission }

  app.dialog = none
  shelf.save(folder, title, app.sketch().drawing, permission) catch e {
    match e {
      shelf.TitleTaken(_) => app.dialog = :replace(title)
      io.Error(problem) => app.notice = "Not saved: {problem}"
    }

    return
  }

  app.mark_saved(title)
}

fn title_taken(title: Title) -> Text { "Something else is already saved as “{title}”." }

fn replace_dialog(edit app: App, folder: Path, title: Title) {
  question("replace", "Replace it?", () => {
    ui.text(title_taken(title))
    if ui.is_pressed(:char('y')) { save(edit app, folder, title, :anything) }
    if ui.is_pressed(:char('n')) { app.dialog = :save }
    cancel_on_escape(edit app, "y replace  n choose another title")
  })
}

// Returns none if nothing would be lost. Saved work is read back, since anything may have happened
// to its file.
pub fn risk_of_leaving(app: App, folder: Path) -> Risk? {
  if app.has_unsaved_work() { return :unsaved }
  title = try app.work_saved_as()
  on_disk = shelf.load(folder, title) catch _ { return :saved_copy_lost }
  if on_disk == app.work() { none } else { :saved_copy_lost }
}

// Asks first if that would lose the only copy of the work.
pub fn leave_drawing(edit app: App, folder: Path, departure: Departure) {
  match risk_of_leaving(app, folder) {
    some(risk) => ask_before_leaving(edit app, departure, risk)
    none => depart(edit app, folder, departure, has_agreed: false)
  }
}

fn ask_before_leaving(edit app: App, departure: Departure, risk: Risk) {
  // The notice may still say that the drawing is saved.
  if risk is :saved_copy_lost { app.notice.clear() }
  app.dialog = :discard(departure, risk)
}

fn depart(edit app: App, folder: Path, departure: Departure, has_agreed: Bool) {
  app.dialog = none
  match departure {
    :quit => ui.quit()
    :open => show_gallery(edit app, folder, has_agreed)
  }
}

fn show_gallery(edit app: App, folder: Path, has_agreed: Bool) {
  var problem: Text? = none
  titles = shelf.titles(folder) catch e {
    problem = "Can't list your saved drawings: {e}"
    List<Title>()
  }

  entries =
    titles.map(title => Entry.saved(title)) + Example.all.map(example => Entry.example(example))
  app.choice = 0
  app.dialog = :open(Gallery { entries, problem, has_agreed })
}

fn discard_paragraphs(departure: Departure, risk: Risk) -> List<Text> {
  asked = if departure == :quit { "Quit and lose it?" } else { "Open another and lose it?" }
  match risk {
    :unsaved => [asked]
    :saved_copy_lost => ["The saved copy is missing or has changed.", asked]
  }
}

fn discard_dialog(edit app: App, folder: Path, departure: Departure, risk: Risk) {
  subject = if app.is_wiped() { "The drawing that you wiped" } else { "This drawing" }
  question("discard", "{subject} isn't saved", () => {
    for paragraph in discard_paragraphs(departure, risk) { ui.text(paragraph) }
    if ui.is_pressed(:char('y')) { depart(edit app, folder, departure, has_agreed: true) }
    if ui.is_pressed(:char('n')) { app.dialog = none }
    if ui.is_pressed(:char('s')) {
      if app.is_wiped() { app.undo() }
      start_saving(edit app)
    }

    cancel_on_escape(edit app, "y yes  s save it")
  })
}

const gallery_columns = 60
const gallery_percent_of_rows = 85

fn gallery_size(screen_rows: Size) -> (Int, Int) {
  (gallery_columns, screen_rows * gallery_percent_of_rows / 100)
}

fn gallery_dialog(edit app: App, folder: Path, gallery: Gallery) {
  entries = gallery.entries
  ui.dialog(
    "gallery",
    "Gallery",
    width: :fixed(gallery_columns),
    height: :percent(gallery_percent_of_rows),
    gap: 1,
    () => {
      if gallery.problem is some(problem) { ui.text(problem, style: Style { color: :yellow }) }
      app.choice = ui.list(
        "drawings",
        entries.size,
        app.choice,
        index => ui.label(match entries[index] {
          :saved(title) => "Yours    {title}"
          :example(example) => "Example  {example.title}"
        }),
      )

      if ui.is_pressed(:enter) {
        // The drawing's file may have gone while the gallery was open.
        if not gallery.has_agreed and risk_of_leaving(app, folder) is some(risk) {
          ask_before_leaving(edit app, :open, risk)
        } else {
          open_entry(edit app, folder, entries[app.choice])
        }
      }

      cancel_on_escape(edit app, "↑↓ choose  Enter open")
    },
  )
}

fn open_entry(edit app: App, folder: Path, entry: Entry) {
  app.dialog = none
  match entry {
    :saved(title) => open(edit app, folder, title)
    :example(example) => app.start_from(example.drawing(), title: none)
  }
}

fn open(edit app: App, folder: Path, title: Title) {
  drawing = shelf.load(folder, title) catch e {
    app.notice = "Can't open “{title}”: {e}"
    return
  }

  app.start_from(drawing, title)
}
