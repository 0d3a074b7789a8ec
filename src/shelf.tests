import sim
import system { FakeDisk }
import tasks
import ./sketch { Edit, Sketch }

with Fs, Disk, FileInfo, FileControl = FakeDisk.new()

fn drawn(edits: [Edit]) -> Drawing {
  var pad = Sketch.new()
  for change in edits {
    pad.apply(change) catch _ {}
  }

  pad.drawing
}

test "any drawing reopens as it was, even an invalid molecule" (edits: List<Edit>) {
  run_as_written()
  save("work", "mine", drawn(edits), :nothing)
  expect load("work", "mine") == drawn(edits)
}

test "a save replaces only what it's allowed to" {
  (methane, ethane, water) = (drawn([]), drawn([:stroke(:up)]), drawn([:set_element(:oxygen)]))
  save("work", "mine", methane, :nothing)
  expect save("work", "mine", ethane, :nothing) fails TitleTaken {}
  expect save("work", "mine", ethane, :only(water)) fails TitleTaken {}
  expect load("work", "mine") == methane
  save("work", "mine", ethane, :only(methane))
  expect load("work", "mine") == ethane
  save("work", "mine", water, :anything)
  expect load("work", "mine") == water
}

test "when two windows save over the same drawing at once, only one is let through" {
  save("work", "mine", drawn([]), :nothing)
  versions = [drawn([:stroke(:up)]), drawn([:stroke(:down)])]
  simulate(() => {
    were_saved = tasks.map(versions, version => {
      save("work", "mine", version, :only(drawn([]))) catch _ { return false }
      true
    })

    expect were_saved.count(was_saved => was_saved) <= 1
  })
}

test "a crash or a power cut during a save leaves the old drawing or the new one" {
  (before, after) = (drawn([]), drawn([:stroke(:up)]))
  save("work", "mine", before, :nothing)
  simulate(() => sim.with_crashes(() => {
    save("work", "mine", after, :only(before)) catch _ {}
  }))

  Disk.restart(Sim.below(9))
  reopened = load("work", "mine")
  expect reopened == before or reopened == after
}

test "only drawings are listed" {
  expect titles("work").is_empty()
  save("work", "b", drawn([]), :nothing)
  save("work", "a 1", drawn([]), :nothing)
  io.save("work/notes.txt", "")
  expect titles("work") == ["a 1", "b"]
}

test "a title can't leave the folder or hide" {
  expect Title.of(each("", "../x", "a/b", "a\\b", ".x", "a\x1bb")) is none
}

const sample = `{"atoms":[[{"x":0,"y":0},"carbon"],[{"x":1,"y":1},"carbon"],[{"x":1,"y":0},"oxygen"],[{"x":0,"y":1},"iodine"]],"bonds":[[{"from":{"x":0,"y":0},"to":{"x":1,"y":1}},1]]}`

test "a file that isn't a possible drawing is refused" {
  io.save("good.sketch", sample)
  expect load(".", "good").atoms.size == 4
  for damaged in [
    "shopping list",
    `{"atoms":[],"bonds":[]}`,
    sample.replace("iodine", "gold"),
    sample.replace("}},1]", "}},4]"),
    sample.replace(`[{"x":1,"y":1},"carbon"],`, ""),
    sample.replace(`"x":1,"y":1`, `"x":2,"y":2`),
    sample.replace(`"x":0,"y":1`, `"x":0,"y":0`),
    sample.replace(`"x":0,"y":1`, `"x":0,"y":9000000000000000000`),
    sample.replace("}},1]", `}},1],[{"from":{"x":1,"y":0},"to":{"x":0,"y":1}},1]`),
  ].map(text => Text(text)) {
    io.save("bad.sketch", damaged)
    expect load(".", "bad") fails json.Error { .. }
  }
}
