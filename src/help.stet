// The help: the keys, the naming convention and how far it reaches.
import extra/term_ui as ui
import extra/tui { Style }
import ./naming/book_names { BookName, whole_names }
import ./naming/groups { Group }
import ./naming/scope { Reason }
import ./naming/skeleton { Rule }

const key_rows: List<(Text, Text)> = [
  (
    "← ↑ ↓ →",
    "Draw from the cursor. That grows a carbon on an empty dot, follows a bond, or bonds to the atom that's there, which closes a ring.",
  ),
  (
    "7 9 1 3",
    "Draw diagonally, as on a number pad. 4 8 2 6 work as the arrows do, so 631479 is cyclohexane and 93148 is cyclopentane.",
  ),
  ("c o n", "Make the atom carbon, oxygen or nitrogen."),
  ("f l b i", "Make it fluorine, chlorine, bromine or iodine."),
  ("= -", "Raise or lower the yellow bond. Lowering a single bond removes it."),
  ("Space", "Choose another of the atom's bonds."),
  ("Tab", "Go to the next atom without drawing. Shift-Tab goes back."),
  ("x w", "Erase the atom, or wipe the whole drawing."),
  ("u r", "Undo or redo."),
  ("e", "Explain the name. j and k go through the steps and show each rival."),
  (
    "a",
    "Check your own name for the drawing. The verdict stays until Esc, e or a change, and j and k scroll a long one.",
  ),
  (
    "h",
    "Hide the name while you practice, or show it again. While it's hidden, there's no explanation, and a verdict gives the name only if your answer is Right.",
  ),
  ("s g", "Save, or open the gallery of your drawings and the examples."),
  ("q", "Quit."),
]

fn heading(title: Str) {
  ui.label("")
  ui.label(title, style: Style { color: :cyan, bold: true })
}

fn item(mark: Str, text: Str, mark_width: Size) {
  ui.row(() => {
    ui.label(mark, style: Style { bold: true }, width: :fixed(mark_width))
    ui.text(text, width: :fill)
  })
}

fn bullet(text: Str) { item("•", text, mark_width: 2) }

// The lists come from the tables that do the naming, so they can't disagree with it.
fn convention() {
  heading("The convention")
  ui.text(
    "Names follow the classic textbook rules (IUPAC 1979), with each number just before the part that it belongs to (IUPAC 1993), as in but-2-ene."
  )

  heading("The principal group")
  ui.text(
    "The first of these that's present gives the suffix: {Group.all.map(group => group.title).join(", ")}. The others are prefixes, and halogens and ethers always are."
  )

  heading("The parent chain and its numbers")
  ui.text(
    "Every chain is tried from both ends, and the first rule that tells two apart decides. Prefer:"
  )
  for rule in Rule.all { item("{rule.number()}.", rule.statement, mark_width: 4) }
  ui.text("Only double and triple bonds between the chain's own carbons count, so a C=O doesn't.")
  ui.text(
    "“Lowest” means at the first point of difference, so 2,7,8 beats 3,4,9. A ring is numbered by the same rules."
  )

  heading("A ring or a chain")
  ui.text(
    "Between the ring and the best chain, the parent is the one with more principal groups. If they tie, it's the one with more carbons, and then the ring. But a smaller ring still wins if it has a multiple bond and the chain has none. Benzene counts as having none."
  )

  heading("Spelling")
  bullet(
    "A side group is numbered from where it's attached, so isopropyl is (1-methylethyl). The rules above choose its chain, leaving out any COOH, which is carboxy."
  )
  bullet(
    "Prefixes are in alphabetical order. Di- and tri- don't count, except inside brackets. If the letters tie, lower numbers come first."
  )
  bullet(
    "A chain of one carbon has no numbers. Nor do names like ethanol, propene, cyclohexene, cyclohexanol and methylbenzene, but a second group brings them back: 2-methylcyclohexan-1-ol."
  )
  bullet(
    "A side group needs brackets if it has something on it, as in (2-chloroethyl). With a multiplier, so do the likes of di(prop-2-enyl), bis(pentyloxy) and di(decyl). Any but a halogen needs them straight after another prefix, as in chloro(methoxy)methane."
  )
  bullet("The a of tetra drops in tetrol and tetramine, and before any other a or o of an ending.")
  bullet("Phenol, aniline, benzaldehyde and benzoic acid keep their traditional names.")

  heading("If your book differs")
  ui.text(
    "Books that follow IUPAC 2013 put a chain's length before its multiple bonds, prefer a ring to a chain of any length, and write propan-2-yl. Older ones write 2-butene."
  )
}

fn words_for(names: [BookName]) -> Text { names.map(name => name.word).join(", ") }

fn answers() {
  heading("Checking your answer")
  ui.text(
    "An answer can be any name that's given here, or one that's built from the same parts and breaks the convention. Capitals, spaces and the shape of brackets don't matter. These book spellings are as good as the ones here, in any mix:"
  )
  bullet(
    "An ending's numbers before the stem: 2-butanol, 1,3-butadiene, 4-penten-2-ol, 1-propenyl."
  )
  bullet(
    "With nothing on them: {words_for(BookName.all)}. They're alphabetized as you wrote them, ignoring sec- and tert-, both for their order and for rules 10 and 11. Only {words_for(BookName.all.filter(name => name.takes_prefixes))} may also have something on it."
  )
  bullet("As whole names: {whole_names.keys().join(", ")}.")
  bullet("A needless number, as in ethan-1-ol.")
  bullet(
    "No brackets around a side group that has nothing on it and no multiplier, unless it's straight after another prefix: 1-pentyloxypentane, (pentyloxymethyl)benzene."
  )
  bullet(
    "One number left out of the ending, if only one molecule could be meant (butanone, propenal). Failing that, it means 1 in a ring, ethanol, ethanamine, propene or propyne (3-methylcyclohexene, 2-chloroethanol)."
  )
  ui.text(
    "Other spellings, such as propan-2-yl or isobutane, get “Can't tell”, which doesn't mean that they're wrong."
  )
}

fn reach() {
  heading("What isn't named")
  ui.text(
    "A drawing shows only what's bonded to what, so names never include cis, trans, E, Z, R or S. Charges and radicals can't be drawn. An invalid drawing gets no name, and nor do these:"
  )
  for reason in Reason.all {
    if not reason.is_invalid { bullet(reason.description) }
  }
}

const most_columns = 90

// Returns the most that the box takes, in columns and rows.
pub fn size(screen_rows: Size) -> (Int, Int) { (most_columns, screen_rows) }

// Returns true when the user closes it.
pub fn show() -> Bool {
  var is_closed = false
  ui.dialog("help", "Help", width: :at_most(most_columns), height: :fill, () => {
    ui.scroll("text", () => {
      ui.label("Keys", style: Style { color: :cyan, bold: true })
      for (pressed, meaning) in key_rows { item(pressed, meaning, mark_width: 9) }
      ui.text(
        "▲ ▼ ◄ ► on the drawing's border mark each side beyond which there's more of the drawing. Move the cursor there with Tab, or make the window larger."
      )
      convention()
      answers()
      reach()
    })

    ui.label("↑↓ PgUp PgDn scroll to the naming rules  Esc close", style: Style { dim: true })
    is_closed = ui.is_pressed(:escape) or ui.is_pressed(:char('?')) or ui.is_pressed(:char('q'))
  })

  is_closed
}
