fn after(edits: [Edit]) -> Sketch {
  var sketch = Sketch.new()
  for change in edits { sketch.apply(change) }
  sketch
}

fn counts(sketch: Sketch) -> (Int, Int) { (sketch.drawing.atoms.size, sketch.drawing.bonds.size) }

test "a stroke grows a chain, follows a bond or closes a ring" {
  expect counts(after([:stroke(:right), :stroke(:right)])) == (3, 2)
  expect counts(after([:stroke(:right), :stroke(:left)])) == (2, 1)
  expect counts(after([:stroke(:right), :stroke(:down), :stroke(:up_left)])) == (3, 3)
}

test "a bond can't cross another" {
  var sketch = after([:stroke(:down_right), :stroke(:up)])
  before = copy sketch
  expect sketch.apply(:stroke(:down_left)) fails Refusal.would_cross
  expect sketch == before
}

test "the bond that was just drawn can be raised as far as triple, and lowered again" {
  var sketch = after([:stroke(:right), :stroke(:right), :raise_order, :raise_order])
  expect sketch.drawing.bonds.values() == [1, 3]
  expect sketch.apply(:raise_order) fails Refusal.already_triple
  sketch.apply(:lower_order)
  expect sketch.drawing.bonds.values() == [1, 2]
  expect after([:raise_order]) fails Refusal.no_bond
}

test "going back over atoms and bonds leaves them as they were" {
  drawn = after([:set_element(:oxygen), :stroke(:right), :raise_order])
  var sketch = copy drawn
  sketch.apply(:stroke(:left))
  expect sketch.drawing == drawn.drawing
}
