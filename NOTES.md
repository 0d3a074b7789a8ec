# Notes

## Open questions
None.

## Rules that must always hold
1. **I'm never shown a wrong name.** A name describes the molecule that I drew, and no other.
2. **The same molecule gets the same name,** however I drew it and whichever atom I started from.
3. **The parent and its numbering follow the convention in the help,** and the explanation gives
   the rule that really decided.
4. **An invalid structure, or one beyond the rules, gets no name,** and I'm told what stopped it.
5. **The hydrogens and the formula are right,** and every atom with too many bonds is flagged.
6. **Undo gives me back exactly what I had.**
7. **I don't lose a drawing.** A saved one reopens as it was, and nothing is replaced or thrown
   away unless I agree.
8. **Leaving never throws away the only copy of my work without my yes.** That's the drawing on the
   screen, or one that I've just wiped, and not other work that only undo or redo could bring back.
9. **Keeping my work never replaces or changes anything that's already in the folder.**
10. **The bonds that I see are the bonds that are named.**
11. **I'm told "Right" only for a correct name of the molecule that I drew,** and always for the
    program's own name.
12. **A mistake that I'm told of is really in my answer,** and is the same however I drew the
    molecule.
13. **A verdict on the screen is always about the drawing as it is now.**
14. **Checking an answer changes nothing** in the drawing, in undo or in what counts as saved.
15. **No answer crashes the program,** or keeps me waiting for more than a second or two.
16. **While the name is hidden, nothing gives it away but checking an answer.** My titles, my last
    answer and the examples' titles don't count as giving it away.
17. **Hiding or showing the name changes nothing** in the drawing, in undo or in what counts as
    saved.
18. **Part of a drawing never passes for all of it,** and no atom is shown with a number, an element
    or hydrogens that it doesn't have.

## Other rules
- The convention is the IUPAC 1979 order of rules, with 1993 spelling.
- The way that a double bond is drawn never means cis or trans.
- Undo has no limit.
- An edit may overbond an atom, which is then marked with `!`. A bond that would cross another is
  refused, and so is erasing the only atom.
- A drawing that's overbonded or in separate pieces has no formula. It can still be saved.
- If several things stop a name, only the first is reported, in the order that the help lists them,
  after overbonding and separate pieces.
- A name keeps its e before any multiplier, even one that starts with a vowel, as in
  octane-1,2,3,4,5,6,7,8-octol.
- The name before the last change is shown only if there's a name both before and after it, and
  the name isn't hidden.
- A drawing with no name says what stopped it even while the name is hidden, as rule 4 requires.
- While the name is hidden, `e` only gives a message, so it keeps a verdict that's showing. Showing
  the name again doesn't reopen an explanation that hiding it closed.
- A drawing that doesn't fit scrolls to the cursor, or after `e`, `j` or `k` to the numbered chain
  or ring. If that doesn't fit either, its C1 is shown.
- A label that doesn't wholly fit is left blank, and counts as beyond that side. An atom beyond a
  corner marks both sides. A label or a bond that a dialog would partly cover is left blank too.
- At any width from 40 columns up, a bond between two atoms that are wholly on the screen shows all
  of its strokes. An upright triple bond at the drawing's left side counts as one more column to
  fit. A bond to an atom that's off the screen shows all of its strokes or none.
- Moving the cursor isn't a step to undo. Opening a drawing starts a new undo history.
- Wiping doesn't ask, since it can be undone. An unsaved drawing that's wiped still counts as
  unsaved work while the grid is blank and one undo would bring it back. Drawing something else
  gives it up.
- A wipe starts a new piece of work. Only the piece that was last opened or saved has a title, which
  comes and goes as undo and redo cross the wipe.
- Quitting or opening the gallery asks first if there's unsaved work. Ctrl-C or a closed window
  saves it as "unsaved 1", or the next free number, and prints it if that fails. A name is taken
  whatever has it, even a folder or a dangling link.
- At the moment of leaving, a drawing that was saved or opened, even one that was just wiped, counts
  as saved only if its file can be read and still holds it. If not, the question says that the saved
  copy is missing or has changed. Choosing from the gallery is such a moment too, unless I've just
  said yes. Nothing watches the file in between, so the heading doesn't say "(unsaved)".
- An untouched example is never unsaved work. Nor is the lone carbon of a blank grid, even if it was
  saved and its file has gone.
- A save asks before it replaces a file, unless that still holds what this window opened or last
  saved under that title.
- A title can't be empty, start with a dot, or contain a slash, a backslash or a control character.
- Each figure that compares a rival or my answer with the winner says whose it is.
- On a drawing with no name, `a` gives the reason and doesn't open the line.
- The answer that's offered is the last that was checked, whatever drawing it was for. Canceling the
  line keeps any verdict that was showing. Checking closes the explanation. Answers aren't saved.
- Leaving one of the parent's principal groups as a prefix (4-hydroxybutan-1-ol), or using a ring's
  suffix on a chain (ethanecarboxylic acid), is a mistake in the suffix.
- Any mistake inside a side group, but for its hyphens, is a mistake in that group's name. A
  misnamed group is alphabetized by its right name for rules 10 and 11.
- A wrong hyphen, bracket, vowel or order of numbers is a mistake in the spelling. Brackets around
  isopropyl and the other book names are optional, even with a multiplier, but not straight after
  another prefix: chloro(vinyloxy)methanol.
- A rival's group takes a book name for rules 10 and 11 if I used that very name, at any depth.
  Allyloxy isn't allyl. If the letters tie, butyl comes before sec-butyl, and that before
  tert-butyl.
- An aldehyde keeps its hydrogen, so butan-2-al is impossible. A ketone's number that's left out
  goes where it makes a ketone, if there's such a place.
- Where several molecules could be meant, a number that's left out of the ending means 1 only in a
  ring, ethanol, ethanamine, propene or propyne. So 2-chloroethenol and (propynyl)benzene get "Can't
  tell".
- Each side group's ending may leave out one number too. A prefix's number can be left out only
  where the program leaves it out, so methylpropane gets "Can't tell".
- Too many numbers are told the multiplier that the program would use, so 1,4-(chloromethyl) needs
  "bis". If they may be the group's own, as in 1,3-butadienylbenzene, I'm told of brackets too.
- A number before a prefix with no brackets is its place on the parent, so 1-propenylbenzene gets
  "Can't tell", and (1-propenyl)benzene is read.
- A number that may be a side group's own gets "Can't tell" inside another side group too, as in
  (3-cyclohexenylmethyl)benzene, and ahead of any other fault on that chain or ring. Vinyl and allyl
  never take a number of their own, so 5-vinylbutane is impossible.
- An answer of over 2,000 bytes, which is longer than any name, is shown only in part, and can be
  edited only at its end. All of it is checked.
- An answer with brackets over 100 deep, or of over 100,000 atoms, gets "Can't tell".
