# Reviews

## 2027-01-06, of 6c57dc3
I found one small bug, in the picture, and no wrong name, false "Right", panic or damaged file.

### What I tried
- Names and verdicts, through a caller that isn't committed: about 90 hard cases by hand, 8,657
  random molecules whose names were read back, and 87,160 damaged names. Of the damaged ones that
  were Right, I read about 60. No other chemistry software was at hand to compare with.
- The built program in terminals from 1 by 1 to 120 by 24: 100 atoms, editing under an explanation
  or a verdict, hiding the name, and undo across a wipe and a replaced save. The slowest answer, of
  a million characters, took 1.6 seconds.
- Files that are cut short, empty, pipes, folders or links; odd and long titles; and a folder that's
  a link, or is moved, deleted or replaced while in use.
- Ctrl-C in the dialogs, a closed window, and Ctrl-Z followed by `fg`, `kill` or a closed window.
  The drawing was kept each time.

### Bugs
1. **Minor: a label that's cut by the drawing's right edge reads as another number or element.**
   - At 82 by 24, type `6` thirteen times, and `e`. Tetradecane is numbered `C1 … C11───C12───C1`,
     so it has two C1s. The second is C13. The same happens to C12 at 76 by 24, with twelve `6`s.
   - At 81 by 24, type `o`, `6` twelve times, `8l266` and `e`. The chlorine of
     12-chlorotetradecan-1-ol is drawn as `C`.

   The picture should never show a number or an element that the atom doesn't have, since the spec
   has the student read the numbering from it. Nothing marks these labels as cut. The names are
   right, and I didn't see it at 80 columns.

### For the owner to decide
Each of these looks deliberate, but could hurt a user. The worst is first.
1. **Work that only undo or redo can bring back is lost without a question,** though rule 8 in
   NOTES.md says that leaving never throws away the only copy.
   - Type `668o26`, `w`, `6`, `x` and `q`. The grid is blank, as it was after the wipe, but the
     program quits at once, and butan-2-ol is gone. After `668o26w6`, Ctrl-C keeps only ethane.
     NOTES.md allows this: "Drawing something else gives it up."
   - Type `66` and save it. Then type `w668o26`, `u` six times, and `q`. It quits at once, though
     `r` would have brought the unsaved butan-2-ol back. NOTES.md doesn't mention this.
2. **A book's name without brackets can be called Impossible.** For `o66631=479`,
   "(3-cyclohexenyl)methanol" is Right, but "3-cyclohexenylmethanol" gets "Impossible. There's no
   C3". It follows the rule in NOTES.md on a number before a prefix with no brackets, whose own
   example gets the milder "Can't tell".
3. **Answers are marked wrong by spelling rules that the help doesn't give.** For `66666o66666`,
   "1-pentyloxypentane" is a wrong name for want of brackets. On their own molecules,
   "prop-2-enylbenzene" and "butane-1,2,3,4-tetraamine" are wrong names too. So is
   "4-ethanoylbenzoic acid", though the explanation says that acetyl is "also called ethanoyl".
   Each verdict gives the program's spelling, but README.md says that other spellings get "Can't
   tell".
4. **My own words can give a hidden name away.** After `h668o26`, saving as "butan-2-ol" puts that
   in the heading, which is the open question in NOTES.md. `a` also offers an earlier Right answer.
5. **A long name leaves too little room for the explanation,** as README.md warns. At 80 by 24, type
   `6o68228` 24 times, and `ejjj`. Only the first line of the step shows, which ends at "its 1".
