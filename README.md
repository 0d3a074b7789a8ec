# Molecule Sketchpad

Draw an organic molecule in the terminal, atom by atom. Hydrogens fill themselves in, overbonded
atoms are flagged, rings are found, and the formula and systematic name follow every key. Press `e`
to see the parent chain numbered, the chains that it beat, and the rule that decided each time. Press
`a` to check your own name for it, and `h` to hide the program's while you practice.

```
                  OH                      3-methyl-2-propylpentan-1-ol
                  │
                  C1    CH₃               Another chain loses by rule 8, the most
                  │     │                 substituents: its 1 against the winner's 2.
CH₃───CH₂───CH₂───C2────C3────C4────C5
```

## Running it
Build it with `stet build`, and run `tmp/main`. Drawings are saved in ./sketches, or in another
folder with `tmp/main FOLDER`. It needs a UTF-8 terminal, and is best at 80 by 24 or larger.
A name of many lines needs a window larger than 80 by 24. Undo has no limit, so it takes much memory
on drawings of thousands of atoms: about 600 MB for a chain of 3,000. Closing the window keeps an
unsaved drawing in the folder, so if that can't be written, the drawing is lost.

| Keys | What they do |
|-|-|
| Arrows, or `4` `8` `2` `6` | Grow a chain, follow a bond, or close a ring by drawing onto an atom |
| `7` `9` `1` `3` | The same diagonally, as on a number pad |
| `c` `o` `n` `f` `l` `b` `i` | Make the atom C, O, N, F, Cl, Br or I |
| `=` `-`, Space | Raise or lower the yellow bond, or choose another |
| Tab, `x`, `w` | Go to the next atom, erase the atom, wipe the drawing |
| `u` `r` | Undo, redo |
| `e`, then `j` `k` | Explain the name, and step through the reasons |
| `a` | Check your own name for the drawing |
| `h` | Hide the name, or show it again |
| `s` `g` | Save, or open the gallery of your drawings and the examples |
| `?` `q` | Help, which states the naming convention, and quit |

Try typing `668o26` for butan-2-ol, `631479` for cyclohexane, or `6666664482488o` and then `e` for
the molecule above.

If a drawing doesn't fit, ▲ ▼ ◄ ► on its border mark each side beyond which there's more of it. An
atom's label is shown whole or not at all.

## What it names
Hydrocarbons, halides, ethers, primary amines, alcohols, aldehydes, ketones and carboxylic acids,
with any branching, at most one carbon ring (which may be benzene), and up to 100 atoms besides
hydrogen. Names follow the classic textbook rules (IUPAC 1979) with 1993 spelling, as in but-2-ene,
and leave out stereochemistry. For anything else it says what stopped it, and gives no name.

## Checking your answer
Press `a`, type your name for the drawing, and press Enter. The verdict stays until you press Esc or
`e`, or change the drawing. `j` and `k` scroll one that's too long for its room.

| Verdict | What comes with it |
|-|-|
| Right | |
| Right molecule, wrong name | Your first mistake, and your parent numbered your way on the drawing |
| A different molecule | Its formula, its name or why it has none, and whether it's an isomer |
| Impossible | The number that's beyond the chain or ring, or the atom with too many bonds |
| Can't tell | Where the reading stopped, or that a number is missing or needs brackets or a multiplier, or that cis, trans, E, Z, R and S can't be checked |

It reads every name that the program gives, and names built from the same parts that break the
convention. Capitals, spaces and the shape of brackets don't matter. These book spellings are as
good as the program's, in any mix:
- An ending's numbers before the stem: 2-butanol, 1,3-butadiene, 4-penten-2-ol, 1-propenyl.
- Unsubstituted isopropyl, isobutyl, sec-butyl, tert-butyl, vinyl, allyl and benzyl, and the ethers
  vinyloxy, allyloxy and benzyloxy. They're alphabetized as you wrote them, ignoring sec- and tert-,
  both for their order and for rules 10 and 11. Each counts on its own, so allyloxy isn't allyl.
- Ethanoyl wherever the program has acetyl. It's alphabetized as you wrote it too.
- As whole names: acetone, formaldehyde, acetaldehyde, formic acid, acetic acid and toluene.
- A needless number, as in ethan-1-ol.
- No brackets around a side group that has nothing on it and no multiplier: 1-pentyloxypentane,
  (pentyloxymethyl)benzene. They're still needed straight after another prefix, as in
  chloro(methoxy)methane.
- One number left out of the ending, if only one molecule could be meant (butanone, propenal).
  Failing that, it means 1 in a ring, ethanol, ethanamine, propene or propyne (3-methylcyclohexene,
  2-chloroethanol).

Other spellings, such as propan-2-yl or isobutane, get "Can't tell", which doesn't mean that they're
wrong.

A side group's own number needs brackets if it comes first, as in (3-cyclohexenyl)methanol. Without
them, it's read as the group's place on the parent, so 3-cyclohexenylpropan-1-ol has its ring on C3.
If the parent has no such carbon, and the group has no number for its own double or triple bond, the
verdict is "Can't tell", as it is for 3-cyclohexenylmethanol.

## Practicing with the name hidden
`h` hides the name until you press `h` again, whatever you draw or open. The program always starts
with it shown. While it's hidden:
- The formula and the rings stay, and so does the reason that a drawing has no name.
- The explanation is closed, and `e` only tells you to press `h` first, or that there's no name to
  explain.
- A verdict gives the program's name only if your answer is Right. What it says of your mistake is
  the same as ever, and may spell out the correction. `h` keeps the verdict, and adds the name.

## How far you can trust it
### Proved
These gaps apply to every rule below. It's only tested that the program doesn't crash or hang, that
each key does the right thing, and that the screen shows what was worked out.

**The drawing**
- The molecule that's named has the drawing's atoms and bonds, and no others. The name and the
  formula are always worked out from the drawing as it is now.
- Hydrogens make up each atom's valence exactly, unless it has too many bonds. A drawing with such
  an atom is never named.
- The formula's count of each element is right, hydrogen included. Writing it out is only tested.
- Undo after a change gives back the same drawing and cursor, redo reverses an undo, and an edit
  that's refused changes nothing.
- A drawing never has a dangling bond or two that cross, even if it came from a file. Which bonds
  count as crossing is only tested.

**The name**
- A name is given only if none of the help's reasons to withhold it applies. Otherwise the first
  that applies is reported. Finding the rings and the pieces is only tested, and so are the last two
  reasons, about three acids or aldehydes on a chain.
- Of the chains and ring numberings that were found, the parent is the one that the help's rules
  pick, and the name is spelled from it. Picking the principal group, finding the chains and what's
  on them, alphabetizing and spelling are only tested.
- When the explanation says that a rival loses by a numbered rule, that's the first rule that tells
  it from the parent, and it favors the parent. The figures that it quotes are only tested.

**Your answer**
- A verdict is always about the drawing as it is now, and a drawing with no name has none.
- The program's own name, typed exactly, is Right.
- When a verdict says that your parent loses by a numbered rule, that's the first rule that tells it
  from a rival, and it favors the rival. Reading your parent from the answer, finding that rival and
  the figures are only tested.
- Giving a verdict changes nothing in the drawing, in undo or in what counts as saved.

**The hidden name**
- Hiding or showing the name keeps the verdict, and changes nothing in the drawing, in undo or in
  what counts as saved. Nothing else changes whether it's hidden.
- While the name is hidden, the explanation is closed, only your answer's parent is numbered, and
  the panel's line for the name has it only with a Right verdict. That the rest of the screen
  doesn't give it away, including "Before the change", is only tested.

**Saving**
- The text that's saved for a drawing reads back as the same drawing, and work is marked as saved
  only once its save reports success. That the text reaches the right file is only tested.
- Only a save can change a file that's already there. Unless you press `y`, it has permission to
  replace only what this window last opened or saved under that title. That it keeps to that
  permission is only tested.

**Leaving**

These rules protect one drawing: the one on the screen, or one that you've just wiped. Other work
that only undo or redo could bring back is lost without a question.
- If that drawing is unsaved, you can't quit with `q` or reach the gallery until you press `y`.
  Wiping it doesn't make it count as saved.
- A saved drawing needs a `y` too, unless a file that has just been read still holds it. If you
  reached the gallery without a `y`, it checks again before it opens another drawing. The blank grid
  and an untouched example need no file.
- After Ctrl-C or a closed window, the program tries to keep a drawing that has no such copy. It
  writes that drawing to a new file, and replaces nothing.

It's only tested that the right file is read, that a free name is found, that an example is told
from your own work, and that the right drawing is protected after a wipe. It's also only tested that
a `y`, here or in a save, counts just for the question that it answered.

### Only tested
- That a name is right. A slow model, which shares no code with the naming, tries every path for the
  parent and for each side group, orders the prefixes and spells the whole name. It's compared on
  random molecules, some built so that each rule gets to decide. A separate reader turns names back
  into molecules, for every very small molecule and for random larger ones, and about 170 names were
  worked out by hand. All of these follow one reading of the convention, and no other chemistry
  software has been used to check it.
- That a molecule has one name however it's drawn. Molecules are redrawn in random orders, and the
  numbers of distinct names match the published counts of isomers.
- That every molecule that the help covers gets a name. A second model says which reason to expect
  and which atoms to mark, for every very small structure and for random ones.
- The explanation's words, figures and rivals, which are compared with the slow model's.
- That any other answer gets the right verdict, and so that only a correct name is Right. The slow
  model names random molecules after any chain or ring, with and without book names and brackets,
  and works out the mistake and the figures to expect. Names with a number changed are compared with
  the separate reader. Damaged names get the same verdict however the molecule is drawn. The rules
  on numbers that are left out, unclear or too many, and the mistakes in order and spelling, are
  tested on examples.
- That no answer crashes the program or takes long, with random text, and with pasted answers of up
  to a million characters in the built program.
- The screen. A test reads the molecule back from the terminal's cells, and checks the hydrogens,
  the flags, the name, the formula and the numbers on the drawing against it. On a small screen,
  it checks that what's numbered is scrolled into view.
- That part of a drawing doesn't pass for all of it. Random drawings in small windows are compared
  with the whole, for the marks on the border and for whole labels and bonds. Each dialog is tried
  over a full drawing at each width from 40 to 130 columns.
- That a bond shows all of its strokes at the edges of the screen, for random drawings at each width
  from 40 to 109 columns.
- What each key does, including the arrows and the number pad's corners.
- That a hidden name is nowhere on the screen but in a verdict, with random keys. Your own titles,
  the examples' titles and your last answer aren't hidden, even if they're the name.
- The rings that are reported.
- That no run of keys replaces a saved drawing unasked, or loses the one that "Leaving" protects.
  The test uses random keys in two windows that share a folder, a disk that's sometimes full, and
  files that are deleted. It also checks that each title stays with its own drawing when a wipe is
  undone or redone, and that no needless question is asked.
- Files: a crash during a save, damaged files, two windows saving at once, and keeping unsaved work
  after Ctrl-C or a closed window, whatever has befallen its file or has taken the first names.
