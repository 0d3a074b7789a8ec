type Step = change(Edit) | undo | redo

test "undo and redo agree with a plain list of drawings" (steps: List<Step>) {
  var history = History.new(Sketch.new()), versions: List<Drawing> = [Drawing.new()], at = 0
  for step in steps {
    match step {
      :change(change) => {
        history.apply(change) catch _ {}
        if history.current.drawing != versions[at] {
          versions.truncate(at + 1)
          versions.push(history.current.drawing)
          at += 1
        }
      }
      :undo => {
        expect history.undo() == (at > 0)
        if at > 0 { at -= 1 }
      }
      :redo => {
        expect history.redo() == (at + 1 < versions.size)
        if at + 1 < versions.size { at += 1 }
      }
    }

    expect history.current.drawing == versions[at]
  }
}
