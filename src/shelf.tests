import file_details
import sim
import system { FakeDisk }
import tasks
import ./sketch { Edit, Sketch }

with Fs, Disk, FileInfo, FileControl = FakeDisk.new()

fn drawn(edits: [Edit]) -> Drawing {
  var pad = Sketch.new()
  for change in edits {
    pad.apply(change) catch _ {}
  }

  pad.drawing
}

test "any drawing reopens as it was, even an invalid molecule" (edits: List<Edit>) {
  run_as_written()
  save("work", "mine", drawn(edits), :nothing)
  expect load("work", "mine") == drawn(edits)
}

test "a save replaces only what it's allowed to" {
  (methane, ethane, water) = (drawn([]), drawn([:stroke(:up)]), drawn([:set_element(:oxygen)]))
  save("work", "mine", methane, :nothing)
  expect save("work", "mine", ethane, :nothing) fails TitleTaken {}
  expect save("work", "mine", ethane, :only(water)) fails TitleTaken {}
  expect load("work", "mine") == methane
  save("work", "mine", ethane, :only(methane))
  expect load("work", "mine") == ethane
  save("work", "mine", water, :anything)
  expect load("work", "mine") == water
}

// Returns the versions that were reported as saved.
fn save_from_two_windows() -> List<Drawing> {
  outcomes = tasks.map([drawn([:stroke(:up)]), drawn([:stroke(:down)])], version => {
    save("work", "mine", version, :only(drawn([]))) catch _ { return List<Drawing>() }
    [version]
  })

  outcomes.flat_map(saved => saved)
}

test "when two windows save over the same drawing at once, one is kept and the other is told" {
  run_as_written()
  save("work", "mine", drawn([]), :nothing)
  expect save_from_two_windows() == [load("work", "mine")]
}

test "whatever fails, two windows are never both told that they saved" {
  save("work", "mine", drawn([]), :nothing)
  simulate(() => { expect save_from_two_windows().size <= 1 })
}

test "a crash or a power cut during a save leaves the old drawing or the new one" {
  (before, after) = (drawn([]), drawn([:stroke(:up)]))
  save("work", "mine", before, :nothing)
  simulate(() => sim.with_crashes(() => {
    save("work", "mine", after, :only(before)) catch _ {}
  }))

  Disk.restart(Sim.below(9))
  reopened = load("work", "mine")
  expect reopened == before or reopened == after
}

// What may be found under the name that a rescue wants.
type Occupant =
  | nothing
  | drawing
  | empty_file
  | unreadable_file
  | folder
  | pipe
  | dangling_link
  | link_to_a_file
  | link_out_of_the_folder
  | link_to_a_loop

fn Occupant.put_at(self, path: Path) {
  match self {
    :nothing => {}
    :drawing => io.save(path, encode(drawn([:stroke(:up)])))
    :empty_file => io.save(path, "")
    :unreadable_file => {
      io.save(path, "private")
      file_details.chmod(path, 0)
    }
    :folder => io.make_folders(path)
    :pipe => file_details.make_pipe(path, 0o600)
    :dangling_link => file_details.make_symlink("nowhere", path)
    :link_to_a_file => file_details.make_symlink("notes.txt", path)
    :link_out_of_the_folder => file_details.make_symlink("../elsewhere", path)
    :link_to_a_loop => file_details.make_symlink("loop", path)
  }
}

// Returns the kind, size, time and identity of each thing in the folder.
fn inventory() -> Map<Text, io.Stat?> {
  Map.of(io.list_names("work"), name => (name, io.stat_no_follow("work/{name}")))
}

test "a rescue takes the first free name, and leaves whatever has the others as it was" (
  occupants: List<Occupant>,
) {
  run_as_written()
  io.make_folders("work")
  io.save("work/notes.txt", "notes")
  file_details.make_symlink("loop", "work/loop")
  for index, occupant in occupants { occupant.put_at("work/unsaved {index + 1}.sketch") }
  before = inventory()

  title = rescue("work", drawn([:stroke(:up)]))
  expect title == "unsaved {(occupants.find(:nothing) else occupants.size) + 1}"
  expect load("work", title) == drawn([:stroke(:up)])
  var after = inventory()
  after.swap_remove("{title}.sketch")
  expect after == before and not io.exists("elsewhere")
}

test "two windows that are closed at once both keep their drawings" {
  run_as_written()
  versions = [drawn([:stroke(:up)]), drawn([:stroke(:down)])]
  kept_as = tasks.map(versions, version => rescue("work", version))
  expect kept_as.map(title => load("work", title)) == versions
}

test "a rescue fails at once if the folder can't be written" {
  run_as_written()
  save("work", "unsaved 1", drawn([]), :nothing)
  match each("full", "read-only", "denied", "a file") {
    "full" => Fs.free_bytes = 0
    "read-only" => file_details.chmod("work", 0o500)
    "denied" => Fs.denied = ["work"]
    else => {
      io.remove_tree("work")
      io.save("work", "a file, where the folder should be")
    }
  }

  start = Clock.monotonic()
  expect rescue("work", drawn([:stroke(:up)])) fails io.Error { .. }
  expect Clock.monotonic() - start < 1s
}

test "only drawings are listed" {
  expect titles("work").is_empty()
  save("work", "b", drawn([]), :nothing)
  save("work", "a 1", drawn([]), :nothing)
  io.save("work/notes.txt", "")
  expect titles("work") == ["a 1", "b"]
}

test "a title can't leave the folder or hide" {
  expect Title.of(each("", "../x", "a/b", "a\\b", ".x", "a\x1bb")) is none
}

const sample = `{"atoms":[[{"x":0,"y":0},"carbon"],[{"x":1,"y":1},"carbon"],[{"x":1,"y":0},"oxygen"],[{"x":0,"y":1},"iodine"]],"bonds":[[{"from":{"x":0,"y":0},"to":{"x":1,"y":1}},1]]}`

test "a file that isn't a possible drawing is refused" {
  io.save("good.sketch", sample)
  expect load(".", "good").atoms.size == 4
  for damaged in [
    "shopping list",
    `{"atoms":[],"bonds":[]}`,
    sample.replace("iodine", "gold"),
    sample.replace("}},1]", "}},4]"),
    sample.replace(`[{"x":1,"y":1},"carbon"],`, ""),
    sample.replace(`"x":1,"y":1`, `"x":2,"y":2`),
    sample.replace(`"x":0,"y":1`, `"x":0,"y":0`),
    sample.replace(`"x":0,"y":1`, `"x":0,"y":9000000000000000000`),
    sample.replace("}},1]", `}},1],[{"from":{"x":1,"y":0},"to":{"x":0,"y":1}},1]`),
  ].map(text => Text(text)) {
    io.save("bad.sketch", damaged)
    expect load(".", "bad") fails json.Error { .. }
  }
}
