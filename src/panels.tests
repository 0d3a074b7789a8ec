// Cuts the two panels out of a screen's text, for tests to read.

// `rows` are the cells inside the border, and `marks` has each kind of arrow that's on it.
pub data DrawingPanel { top_border: Text, columns: Int, rows: List<Text>, marks: Text }

pub fn drawing_panel(screen: Str) -> DrawingPanel {
  lines = screen.lines().map(line => line.char_list())
  right = lines[0].find('╮') else panic("the panel has no top")
  bottom = lines.find_where(line => line.first() == '╰') else panic("the panel has no bottom")
  sides = [
    ("▲", lines[0].has('▲')),
    ("▼", lines[bottom].has('▼')),
    ("◄", lines[..bottom].any(line => line[0] == '◄')),
    ("►", lines[..bottom].any(line => line[right] == '►')),
  ]

  DrawingPanel {
    top_border: text_of(lines[0][..right + 1]),
    columns: right - 1,
    rows: lines[1..bottom].map(line => text_of(line[1..right])),
    marks: sides.filter(side => side.1).map(side => side.0).join(""),
  }
}

fn text_of(cells: [Char]) -> Text {
  var text: Text = ""
  for cell in cells { text.push_char(cell) }
  text
}

// Returns the name's panel as one line. It has to be below the drawing, and not beside it.
pub fn name_panel(screen: Str) -> Text {
  (_, some(rest)) = screen.cut_text("╭ Name") else panic("there's no name's panel")
  rows = rest.cut_text("╰").0.lines()[1..]
  rows.map(row => Text(row.replace("│", "").replace("┃", "").trim())).join(" ").replace("- ", "-")
}
