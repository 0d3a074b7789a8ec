// The border of the drawing's panel. A side with more of the drawing beyond it is lined with
// arrows, which there can't cover any of it.
import extra/tui { Frame, Style }

pub table Edge | line: Str | arrow: Str {
  top          | "─"       | "▲"
  bottom       | "─"       | "▼"
  left         | "│"       | "◄"
  right        | "│"       | "►"
}

// Returns the cell that's this far along a side.
fn Edge.cell(self, index: Int, marked: [Edge]) -> Str {
  if marked.has(self) and index % 2 == 0 { @arrow } else { @line }
}

fn Edge.cells(self, count: Int, marked: [Edge]) -> Text {
  List.filled_by(count, index => @cell(index, marked)).join("")
}

// `paint_inside` returns the sides to mark.
pub fn paint(edit frame: Frame, title: Str, paint_inside: fn(edit Frame) -> List<Edge>) {
  (columns, rows) = (frame.columns - 2, frame.rows - 2)
  if columns < 0 or rows < 0 { return }
  var inside = Frame.new((columns, rows))
  marked = paint_inside(edit inside)
  frame.put_frame(1, 1, inside)

  // A long title leaves room for its two spaces, and for an arrow.
  room = columns - if marked.has(:top) { 3 } else { 2 }
  heading: Text = if room > 0 { " {tui.truncate(title, room)} " } else { "" }
  rest = Edge.top.cells(columns - tui.display_width(heading), marked)
  frame.put(0, 0, "╭{heading}{rest}╮", Style {})
  frame.put(0, rows + 1, "╰{Edge.bottom.cells(columns, marked)}╯", Style {})
  for row in 0..rows {
    frame.put(0, row + 1, Edge.left.cell(row, marked), Style {})
    frame.put(columns + 1, row + 1, Edge.right.cell(row, marked), Style {})
  }
}
