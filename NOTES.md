# Notes

## Open questions
- Should too many numbers be told the multiplier for a group's right name? Today it suits the group
  as I wrote it, so 1,2-pentoxy and 1,2-(pentyl)oxy are told "di", though the name has
  bis(pentyloxy).

## Rules that must always hold
1. **I'm never shown a wrong name.** A name describes the molecule that I drew, and no other.
2. **The same molecule gets the same name,** however I drew it and whichever atom I started from.
3. **The parent and its numbering follow the convention in the help,** and the explanation gives the
   rule that really decided.
4. **An invalid structure, or one beyond the rules, gets no name,** and I'm told what stopped it.
5. **The hydrogens and the formula are right,** and every atom with too many bonds is flagged.
6. **Undo gives me back exactly what I had.**
7. **I don't lose a drawing without my yes.** A saved one reopens as it was, and isn't replaced
   unless I agree. Leaving never throws away the only copy of the drawing on the screen, or of one
   that I've just wiped. Keeping that for me never changes anything that's already in the folder.
8. **What I see is what's named.** Part of a drawing never passes for all of it, and nothing is
   shown with a bond, a number, an element or hydrogens that it doesn't have.
9. **I'm told "Right" only for a correct name of the molecule that I drew,** and always for the
   program's own name.
10. **A mistake that I'm told of is really in my answer,** and is the same however I drew the
    molecule.
11. **A verdict on the screen is always about the drawing as it is now.**
12. **Checking an answer, and hiding or showing the name, change nothing** in the drawing, in undo
    or in what counts as saved.
13. **No answer crashes the program,** or takes more than a second or two to check. README.md's
    limits give the one verdict that slows the keys after it.
14. **While the name is hidden, nothing gives it away but checking an answer.** My titles, my last
    answer and the examples' titles don't count as giving it away.

## Other rules
### Drawing and naming
- A bond that would cross another is refused, and so is erasing the only atom.
- Moving the cursor isn't a step to undo. Opening a drawing starts a new undo history.
- A drawing that's overbonded or in separate pieces has no formula, but can be saved. Those two
  reasons for having no name are reported ahead of the help's, which go in its order.
- A name keeps its e before any multiplier, even one that starts with a vowel, as in
  octane-1,2,3,4,5,6,7,8-octol.
- The name before the last change is shown only if there's a name both before and after it, and the
  name isn't hidden.
- Each figure that compares a rival or my answer with the winner says whose it is.

### The screen
- A drawing that doesn't fit scrolls to the cursor, or after `e`, `j` or `k` to the numbered chain
  or ring. If that doesn't fit either, its C1 is shown.
- A label that doesn't wholly fit is left blank, and marks each side that it's beyond. A label or a
  bond that a dialog would partly cover is left blank too.
- From 40 columns up, a bond shows all of its strokes if both its atoms are wholly on the screen,
  and otherwise all or none. An upright triple bond at the left side takes one more column.
- While the name is hidden, `e` keeps a verdict that's showing. Showing the name again doesn't
  reopen an explanation that hiding it closed.

### Saving and leaving
- A title can't be empty, start with a dot, or contain a slash, a backslash or a control character.
  Spaces around it are dropped.
- A wipe doesn't ask, and starts a new piece of work. What was wiped is still the work that leaving
  protects, while the grid is blank and one undo would bring it back. Only the piece that was last
  opened or saved has a title, which comes and goes as undo and redo cross the wipe.
- Whether a drawing's file still holds it is checked at the moment of leaving, and again on choosing
  from the gallery unless I've just said yes. If it doesn't, the question says that the saved copy
  is missing or has changed, though the heading doesn't say "(unsaved)". A blank grid is never asked
  about, even if it was saved and its file has gone.
- The name "unsaved 1" is taken whatever has it, even a folder or a dangling link. A drawing that
  can't be kept is printed.

### Answers
- On a drawing with no name, `a` gives the reason and doesn't open the line.
- The answer that's offered is the last that was checked, whatever drawing it was for. Canceling the
  line keeps any verdict that was showing. Checking closes the explanation. Answers aren't saved.
- An answer of over 2,000 bytes is shown only in part, and can be edited only at its end. All of it
  is checked. One with brackets over 100 deep, or of over 100,000 atoms, gets "Can't tell".
- Leaving one of the parent's principal groups as a prefix (4-hydroxybutan-1-ol), or using a ring's
  suffix on a chain (ethanecarboxylic acid), is a mistake in the suffix.
- Any mistake inside a side group, but for its hyphens, is a mistake in that group's name. Otherwise
  a wrong hyphen, bracket, vowel or order of numbers is a mistake in the spelling.
- Brackets around a book name are optional even with a multiplier, except straight after another
  prefix, as in chloro(vinyloxy)methanol.
- For the help's rules 10 and 11, a misnamed group goes by its right name, and a rival's group takes
  a book name if I used that very name, at any depth. If the letters tie, butyl comes before
  sec-butyl, and that before tert-butyl.
- An aldehyde keeps its hydrogen, so butan-2-al is impossible.
- A side group's ending may leave out one number as the parent's may, and a ketone's goes where it
  makes a ketone, if there's such a place. A prefix's number can be left out only where the program
  leaves it out. No other number is guessed, so methylpropane, 2-chloroethenol and (propynyl)benzene
  get "Can't tell".
- A number before a prefix with no brackets is its place, so 3-cyclohexenylpropan-1-ol has its ring
  on C3, and 1-propenylbenzene gets "Can't tell". If there's no such carbon, and the group has no
  number for its own double or triple bond, the verdict is "Can't tell", as for
  3-cyclohexenylmethanol. That holds inside another side group too, and comes ahead of any other
  fault on that chain or ring. Vinyl and allyl never take a number of their own, so 5-vinylbutane is
  impossible.
- Too many numbers are told the multiplier that they need, so 1,4-(chloromethyl) needs "bis". If
  they may be the group's own, as in 1,3-butadienylbenzene, I'm told of brackets too.
