// The folder of saved drawings. Each is a JSON file that's named after its title.
import file_details
import io
import json
import ./drawing { Drawing }

const extension = ".sketch"

pub type Title = Text where is_title(it)

// A title has to make the name of a visible file in the folder itself.
fn is_title(text: Str) -> Bool {
  not text.is_empty()
    and not text.starts_with(".")
    and text.chars.all(char => char is not '/' | '\\' and not char.is_unsafe_to_print())
}

pub fn encode(saved: Drawing) -> Text {
  claim json.try_decode<Drawing>(result) == saved

  json.encode(saved)
}

fn path_of(folder: Path, title: Title) -> Path { "{folder}/{title}{extension}" }

// Returns the titles in order. A folder that hasn't been made yet has none.
pub fn titles(folder: Path) -> List<Title> {
  names = io.list_names(folder) catch io.Error { reason: :missing, .. } { return [] }
  names.filter_map(name => Title.of(try name.strip_suffix(extension)))
}

// Reading tests a Drawing's claims, so a damaged file is refused and never drawn. So is a named
// pipe, which `io.read` would wait on forever.
pub fn load(folder: Path, title: Title) -> Drawing {
  json.decode<Drawing>(file_details.open_regular_file(path_of(folder, title)).read_all())
}

// What a save may replace.
pub type Permission =
  | nothing
  // The drawing that was opened or last saved, so that a change by another window isn't lost.
  | only(Drawing)
  | anything

pub data TitleTaken {}

fn Permission.allows(self, contents: [u8]) -> Bool {
  match self {
    :nothing => false
    :only(known) => contents.utf8() is some(text) and json.try_decode<Drawing>(text) == known
    :anything => true
  }
}

// Returns what a save writes in place of the file that it finds, if any.
fn new_contents(existing: [u8]?, saved: Drawing, permission: Permission) -> List<u8> {
  claim succeeds == match (existing, permission) {
    (none, _) | (_, :anything) => true
    (some(_), :nothing) => false
    (some(contents), :only(known)) =>
      contents.utf8() is some(text) and json.try_decode<Drawing>(text) == known
  }

  claim if succeeds { result == encode(saved).bytes }

  if existing is some(contents) and not permission.allows(contents) { fail TitleTaken {} }
  encode(saved).into_bytes()
}

pub fn save(folder: Path, title: Title, saved: Drawing, permission: Permission) {
  claim never uses files except [io.make_folders, io.update]
  claim before new_contents(_, drawing, given) { drawing == saved and given == permission }

  io.make_folders(folder)
  io.update(path_of(folder, title), wait: 5s, existing => new_contents(existing, saved, permission))
}

// Saves a drawing under the first title whose name nothing has, and returns that.
pub fn rescue(folder: Path, unsaved: Drawing) -> Title {
  // Neither of these can replace or change what's already there.
  claim never uses files except [io.make_folders, io.save_new]
  claim before io.save_new(_, contents, _) { contents == encode(unsaved).bytes }
  claim if succeeds { io.save_new returned _ }

  io.make_folders(folder)
  var number = 1
  loop {
    title = Title.of("unsaved {number}") else panic("that's a valid title")
    number += 1
    io.save_new(
      path_of(folder, title),
      encode(unsaved),
      wait: 5s,
    ) catch io.Error { reason: :exists, .. } {
      continue
    }

    return title
  }
}
