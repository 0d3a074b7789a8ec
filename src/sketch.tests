fn after(edits: [Edit]) -> Sketch {
  var sketch = Sketch.new()
  for change in edits { sketch.apply(change) }
  sketch
}

fn counts(sketch: Sketch) -> (Int, Int) { (sketch.drawing.atoms.size, sketch.drawing.bonds.size) }

test "a stroke grows a chain, follows a bond or closes a ring" {
  expect counts(after([:stroke(:right), :stroke(:right)])) == (3, 2)
  expect counts(after([:stroke(:right), :stroke(:left)])) == (2, 1)
  expect counts(after([:stroke(:right), :stroke(:down), :stroke(:up_left)])) == (3, 3)
}

test "a bond can't cross another" {
  var sketch = after([:stroke(:down_right), :stroke(:up)])
  before = copy sketch
  expect sketch.apply(:stroke(:down_left)) fails Refusal.would_cross
  expect sketch == before
}

test "the bond that was just drawn can be raised as far as triple, and lowered again" {
  var sketch = after([:stroke(:right), :stroke(:right), :raise_order, :raise_order])
  expect sketch.drawing.bonds.values() == [1, 3]
  expect sketch.apply(:raise_order) fails Refusal.already_triple
  sketch.apply(:lower_order)
  expect sketch.drawing.bonds.values() == [1, 2]
  expect after([:raise_order]) fails Refusal.no_bond
}

test "going back over atoms and bonds leaves them as they were" {
  drawn = after([:set_element(:oxygen), :stroke(:right), :raise_order])
  var sketch = copy drawn
  sketch.apply(:stroke(:left))
  expect sketch.drawing == drawn.drawing
}

test "lowering a single bond removes it" {
  expect counts(after([:stroke(:right), :stroke(:down), :stroke(:up_left), :lower_order])) == (3, 2)
  expect after([:stroke(:right), :lower_order]).selected is none
}

test "erasing backs up along a chain, as far as its last atom" {
  var sketch = after([:stroke(:right), :stroke(:down), :erase, :erase])
  expect sketch == Sketch.new()
  expect sketch.apply(:erase) fails Refusal.last_atom
}

test "erasing an atom in the middle leaves two pieces, and the cursor can reach both" {
  var sketch = after([:stroke(:right), :stroke(:right), :stroke(:left), :erase])
  expect counts(sketch) == (2, 0) and sketch.cursor.x == 2
  sketch.apply(:next_atom)
  expect sketch.cursor.x == 0
  sketch.apply(:previous_atom)
  expect sketch.cursor.x == 2
}

test "another of the atom's bonds can be selected" {
  sketch = after([:stroke(:right), :stroke(:right), :stroke(:left), :next_bond, :raise_order])
  expect sketch.drawing.bonds.values() == [2, 1]
}

test "a refused edit changes nothing, and an atom with bonds has one selected" (edits: List<Edit>) {
  var sketch = Sketch.new()
  for change in edits {
    before = copy sketch
    sketch.apply(change) catch _ { expect sketch == before }
    expect (sketch.selected is none) == sketch.drawing.bonds_at(sketch.cursor).is_empty()
  }
}
