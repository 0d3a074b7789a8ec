fn after(edits: [Edit]) -> Sketch {
  var sketch = Sketch.new()
  for change in edits { sketch.apply(change) }
  sketch
}

fn counts(sketch: Sketch) -> (Int, Int) { (sketch.drawing.atoms.size, sketch.drawing.bonds.size) }

test "a stroke grows a chain, follows a bond or closes a ring" {
  expect counts(after([:stroke(:right), :stroke(:right)])) == (3, 2)
  expect counts(after([:stroke(:right), :stroke(:left)])) == (2, 1)
  expect counts(after([:stroke(:right), :stroke(:down), :stroke(:up_left)])) == (3, 3)
}

test "a bond can't cross another" {
  var sketch = after([:stroke(:down_right), :stroke(:up)])
  before = copy sketch
  expect sketch.apply(:stroke(:down_left)) fails Refusal.would_cross
  expect sketch == before
}
