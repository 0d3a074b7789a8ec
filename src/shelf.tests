import sim
import system { FakeDisk }
import tasks
import ./sketch { Edit, Sketch }

with Fs, Disk, FileInfo, FileControl = FakeDisk.new()

fn drawn(edits: [Edit]) -> Drawing {
  var pad = Sketch.new()
  for change in edits {
    pad.apply(change) catch _ {}
  }

  pad.drawing
}

test "any drawing reopens as it was, even an invalid molecule" (edits: List<Edit>) {
  run_as_written()
  save("work", "mine", drawn(edits), :nothing)
  expect load("work", "mine") == drawn(edits)
}

test "a save replaces only what it's allowed to" {
  (methane, ethane, water) = (drawn([]), drawn([:stroke(:up)]), drawn([:set_element(:oxygen)]))
  save("work", "mine", methane, :nothing)
  expect save("work", "mine", ethane, :nothing) fails TitleTaken {}
  expect save("work", "mine", ethane, :only(water)) fails TitleTaken {}
  expect load("work", "mine") == methane
  save("work", "mine", ethane, :only(methane))
  expect load("work", "mine") == ethane
  save("work", "mine", water, :anything)
  expect load("work", "mine") == water
}

// Returns the versions that were reported as saved.
fn save_from_two_windows() -> List<Drawing> {
  outcomes = tasks.map([drawn([:stroke(:up)]), drawn([:stroke(:down)])], version => {
    save("work", "mine", version, :only(drawn([]))) catch _ { return List<Drawing>() }
    [version]
  })

  outcomes.flat_map(saved => saved)
}

test "when two windows save over the same drawing at once, one is kept and the other is told" {
  run_as_written()
  save("work", "mine", drawn([]), :nothing)
  expect save_from_two_windows() == [load("work", "mine")]
}

test "whatever fails, two windows are never both told that they saved" {
  save("work", "mine", drawn([]), :nothing)
  simulate(() => { expect save_from_two_windows().size <= 1 })
}

test "a crash or a power cut during a save leaves the old drawing or the new one" {
  (before, after) = (drawn([]), drawn([:stroke(:up)]))
  save("work", "mine", before, :nothing)
  simulate(() => sim.with_crashes(() => {
    save("work", "mine", after, :only(before)) catch _ {}
  }))

  Disk.restart(Sim.below(9))
  reopened = load("work", "mine")
  expect reopened == before or reopened == after
}

test "only drawings are listed" {
  expect titles("work").is_empty()
  save("work", "b", drawn([]), :nothing)
  save("work", "a 1", drawn([]), :nothing)
  io.save("work/notes.txt", "")
  expect titles("work") == ["a 1", "b"]
}

test "a title can't leave the folder or hide" {
  expect Title.of(each("", "../x", "a/b", "a\\b", ".x", "a\x1bb")) is none
}

const sample = `{"atoms":[[{"x":0,"y":0},"carbon"],[{"x":1,"y":1},"carbon"],[{"x":1,"y":0},"oxygen"],[{"x":0,"y":1},"iodine"]],"bonds":[[{"from":{"x":0,"y":0},"to":{"x":1,"y":1}},1]]}`

test "a file that isn't a possible drawing is refused" {
  io.save("good.sketch", sample)
  expect load(".", "good").atoms.size == 4
  for damaged in [
    "shopping list",
    `{"atoms":[],"bonds":[]}`,
    sample.replace("iodine", "gold"),
    sample.replace("}},1]", "}},4]"),
    sample.replace(`[{"x":1,"y":1},"carbon"],`, ""),
    sample.replace(`"x":1,"y":1`, `"x":2,"y":2`),
    sample.replace(`"x":0,"y":1`, `"x":0,"y":0`),
    sample.replace(`"x":0,"y":1`, `"x":0,"y":9000000000000000000`),
    sample.replace("}},1]", `}},1],[{"from":{"x":1,"y":0},"to":{"x":0,"y":1}},1]`),
  ].map(text => Text(text)) {
    io.save("bad.sketch", damaged)
    expect load(".", "bad") fails json.Error { .. }
  }
}
