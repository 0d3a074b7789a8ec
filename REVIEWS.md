# Reviews

## 2027-01-06, of 6c57dc3
I found one small bug, in the picture, and no wrong name, false "Right", panic or damaged file.

### What I tried
- Names and verdicts, through a caller that isn't committed: about 90 hard cases by hand, 8,657
  random molecules whose names were read back, and 87,160 damaged names. Of the damaged ones that
  were Right, I read about 60. No other chemistry software was at hand to compare with.
- The built program in terminals from 1 by 1 to 120 by 24: 100 atoms, editing under an explanation
  or a verdict, hiding the name, and undo across a wipe and a replaced save. The slowest answer, of
  a million characters, took 1.6 seconds.
- Files that are cut short, empty, pipes, folders or links; odd and long titles; and a folder that's
  a link, or is moved, deleted or replaced while in use.
- Ctrl-C in the dialogs, a closed window, and Ctrl-Z followed by `fg`, `kill` or a closed window.
  The drawing was kept each time.

### Bugs
1. **Minor: a label that's cut by the drawing's right edge reads as another number or element.**
   - At 82 by 24, type `6` thirteen times, and `e`. Tetradecane is numbered `C1 … C11───C12───C1`,
     so it has two C1s. The second is C13. The same happens to C12 at 76 by 24, with twelve `6`s.
   - At 81 by 24, type `o`, `6` twelve times, `8l266` and `e`. The chlorine of
     12-chlorotetradecan-1-ol is drawn as `C`.

   The picture should never show a number or an element that the atom doesn't have, since the spec
   has the student read the numbering from it. Nothing marks these labels as cut. The names are
   right, and I didn't see it at 80 columns.

### For the owner to decide
Each of these looks deliberate, but could hurt a user. The worst is first.
1. **Work that only undo or redo can bring back is lost without a question,** though rule 8 in
   NOTES.md says that leaving never throws away the only copy.
   - Type `668o26`, `w`, `6`, `x` and `q`. The grid is blank, as it was after the wipe, but the
     program quits at once, and butan-2-ol is gone. After `668o26w6`, Ctrl-C keeps only ethane.
     NOTES.md allows this: "Drawing something else gives it up."
   - Type `66` and save it. Then type `w668o26`, `u` six times, and `q`. It quits at once, though
     `r` would have brought the unsaved butan-2-ol back. NOTES.md doesn't mention this.
2. **A book's name without brackets can be called Impossible.** For `o66631=479`,
   "(3-cyclohexenyl)methanol" is Right, but "3-cyclohexenylmethanol" gets "Impossible. There's no
   C3". It follows the rule in NOTES.md on a number before a prefix with no brackets, whose own
   example gets the milder "Can't tell".
3. **Answers are marked wrong by spelling rules that the help doesn't give.** For `66666o66666`,
   "1-pentyloxypentane" is a wrong name for want of brackets. On their own molecules,
   "prop-2-enylbenzene" and "butane-1,2,3,4-tetraamine" are wrong names too. So is
   "4-ethanoylbenzoic acid", though the explanation says that acetyl is "also called ethanoyl".
   Each verdict gives the program's spelling, but README.md says that other spellings get "Can't
   tell".
4. **My own words can give a hidden name away.** After `h668o26`, saving as "butan-2-ol" puts that
   in the heading, which is the open question in NOTES.md. `a` also offers an earlier Right answer.
5. **A long name leaves too little room for the explanation,** as README.md warns. At 80 by 24, type
   `6o68228` 24 times, and `ejjj`. Only the first line of the step shows, which ends at "its 1".

## 2027-01-06, of 78918e5
I found one rare bug, in the verdicts, and no wrong name, panic or damaged file. The code hasn't
changed since the review above, so its findings stand.

### What I tried
- A second namer in Python, which isn't committed, on 12,866 molecules with closely matched arms,
  ethers and nested side groups. Every name agreed, leaving aside the shape of brackets. I wrote it
  after reading the code, so it shares the program's reading of the convention.
- 13,306 answers from that namer in mixed book spellings, and about 80 by hand. I also checked
  26,457 misspelled answers, and followed about 5,900 of their "should be" corrections. None went in
  a circle or changed the molecule.
- In the built program: 30,000 random keys and short commands while the window was resized, odd keys
  and pastes, no terminal, and several ways to write FOLDER.
- A gallery of 5,000 files, a file name that isn't UTF-8, and files with an atom, a bond or the
  whole drawing twice, a reversed bond, or atoms at the grid's corners.
- Twelve windows closed at once on one folder, a window closed under a shell, repeated Ctrl-C,
  SIGQUIT, and two signals together. Every drawing was kept.

### Bugs
1. **Rare: with allyloxy or vinyloxy, a correct answer can be marked wrong, and a wrong one Right.**
   I saw it only where two chains tie until rule 10. NOTES.md says that a rival's group takes a book
   name "if I used that name". These answers have no allyl or vinyl prefix, and the help lists the
   two ethers as book names of their own.
   - Type `o668268o888=2222244o66666=444868266o`, and check
     "3-allyloxy-3-[1-(hydroxymethyl)but-3-enyl]-2,4-dimethylpentane-1,5-diol". It should be Right,
     since it's the program's name with allyloxy for prop-2-enyloxy, and allyloxy comes before the
     rival's prop-2-enyl. The verdict is "Right molecule, wrong name", by rule 10: "your allyloxy
     against the winner's allyl".
   - Type `o668f268o88=222244o6666=44868f266o`, and check
     "2,4-difluoro-3-[1-(hydroxymethyl)prop-2-enyl]-3-vinyloxypentane-1,5-diol". It should lose by
     rule 10, fluoro against ethenyl, to
     "2-ethenyl-4-fluoro-3-(1-fluoro-2-hydroxyethyl)-3-vinyloxypentane-1,5-diol". Both are called
     Right, though they have different parents and use the same book name.

### For the owner to decide
1. **A drawing that's cut at the top or bottom can look like a whole, smaller molecule.** At 80 by
   24, `22222e` shows hexane as C1 to C4, with no bond leading on, above "the numbered chain of 6
   carbons". `o22222e` shows pentan-1-ol with no OH, even at the step that says "the alcohol at C1".
   NOTES.md allows this scrolling, but nothing on the drawing says that there's more.
2. **A closed window loses the drawing if the folder can't be written.** Start where `sketches` is a
   plain file, type `668o26`, and close the window. NOTES.md says that the drawing is then printed,
   but there's no window left to print it in, and nothing warned of the folder beforehand.
3. **An answer that could be read two ways can be called another molecule.** For `68o=266=`,
   "buten-2-one" is Right and "butenone" gets "Can't tell". But "2-butenone", with that number
   before the stem, is "A different molecule": the aldehyde but-2-enal.
4. **Harmless: `6xwq` asks about "The drawing that you wiped",** though only a blank grid was wiped.
