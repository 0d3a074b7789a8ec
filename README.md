# Molecule Sketchpad

Molecule Sketchpad helps organic chemistry students check their naming homework. You draw a molecule
in the terminal, one key at a time, and it fills in the hydrogens and shows the formula and the
systematic name. It can explain that name, or check yours and point out your first mistake. If a
drawing is invalid or beyond its rules, it says why and gives no name.

## First steps
Build the program with `stet build`, and run `tmp/main` in a UTF-8 terminal.

**Draw a molecule.** The grid starts with one carbon. Type `668o26`. Each `6` adds a carbon to the
right, `8` adds one above, `o` turns that into oxygen, and `2` comes back down. In a window of 80
columns and 24 rows, you'll see this:

```
╭ Sketchpad (unsaved) ─────────────────────────────────────────────────────────╮
│                                                                              │
│    ·     ·     ·     ·     ·     ·     ·     ·     ·     ·     ·     ·     · │
│                                                                              │
│    ·     ·     ·     ·     ·     ·     ·     ·     ·     ·     ·     ·     · │
│                                                                              │
│    ·     ·     ·     ·     ·     ·     OH    ·     ·     ·     ·     ·     · │
│                                        │                                     │
│    ·     ·     ·     ·     CH₃───CH₂───CH────CH₃   ·     ·     ·     ·     · │
│                                                                              │
│    ·     ·     ·     ·     ·     ·     ·     ·     ·     ·     ·     ·     · │
│                                                                              │
│    ·     ·     ·     ·     ·     ·     ·     ·     ·     ·     ·     ·     · │
│                                                                              │
╰──────────────────────────────────────────────────────────────────────────────╯
╭ Name ────────────────────────────────────────────────────────────────────────╮
│ butan-2-ol                                                                   │
│ Formula: C₄H₁₀O                                                              │
│ Rings: none                                                                  │
│ Before the change: propan-1-ol                                               │
╰──────────────────────────────────────────────────────────────────────────────╯

←↑↓→ draw  7 9 1 3 diagonals  c o n f l b i element  = - bond  x erase  u undo
w wipe  e explain  a check my answer  h hide  s save  g gallery  ? help  q quit
```

**See why it has that name.** Press `e`. The parent chain is numbered on the drawing, and `j` and
`k` step through the reasons. When a step is about a chain or a numbering that lost, the drawing
shows that one, and the step gives the rule that decided.

**Check a name of your own.** Press `a`, type `butan-3-ol`, and press Enter. The drawing is numbered
your way, and the panel below it says:

```
╭ Name ────────────────────────────────────────────────────────────────────────╮
│ Verdict: Right molecule, wrong name                                          │
│ Your numbering loses by rule 5, the lowest numbers for principal groups:     │
│ your 3 against the winner's 2.                                               │
│ Your answer:    butan-3-ol                                                   │
│ Program's name: butan-2-ol                                                   │
╰──────────────────────────────────────────────────────────────────────────────╯
```

To start again, press `w`. You could try `631479` for cyclohexane, or open an example with `g`.

## Keys
| Keys | What they do |
|-|-|
| Arrows, or `4` `8` `2` `6` | Grow a chain, follow a bond, or close a ring by drawing onto an atom |
| `7` `9` `1` `3` | Do the same diagonally, as on a number pad |
| `c` `o` `n` `f` `l` `b` `i` | Make the atom C, O, N, F, Cl, Br or I |
| `=` `-`, Space | Raise or lower the yellow bond, or choose another |
| Tab, `x`, `w` | Go to the next atom, erase the atom, or wipe the drawing |
| `u` `r` | Undo or redo |
| `e`, then `j` `k` | Explain the name, and step through the reasons |
| `a` | Check your own name for the drawing |
| `h` | Hide the name, or show it again |
| `s` `g` | Save, or open the gallery of your drawings and the examples |
| `?` `q` | Show the help, which states the naming convention, or quit |

An atom with too many bonds is marked with `!`. If a drawing doesn't fit, ▲ ▼ ◄ ► on its border mark
each side beyond which there's more of it.

Drawings are saved in ./sketches, or in another folder if you run `tmp/main FOLDER`. The program
asks before you quit or open the gallery with unsaved work. After Ctrl-C or a closed window, it
keeps that work in the gallery as "unsaved 1", or under the next free number.

## What it names
It names hydrocarbons, halides, ethers, primary amines, alcohols, aldehydes, ketones and carboxylic
acids, with any branching. Names follow the classic textbook rules (IUPAC 1979) with 1993 spelling,
as in but-2-ene.

## Checking your answer
An answer gets one of five verdicts, which stays until you press Esc or `e`, or change the drawing.
`j` and `k` scroll a long one.

| Verdict | What you're told |
|-|-|
| Right | Your answer is a correct name for the drawing. |
| Right molecule, wrong name | It gives your first mistake, and numbers your parent your way. |
| A different molecule | It gives that one's formula, its name or why it has none, and whether it's an isomer. |
| Impossible | It gives the number that's beyond the chain or ring, or the atom with too many bonds. |
| Can't tell | It says where the reading stopped, or what's missing or unclear. You may still be right. |

The program reads every name that it gives, and names built from the same parts that break the
convention. Capitals, spaces and the shape of brackets don't matter. These book spellings are as
good as the program's, in any mix:
- You can put an ending's numbers before the stem, as in 2-butanol, 4-penten-2-ol and 1-propenyl.
- You can write isopropyl, isobutyl, sec-butyl, tert-butyl, vinyl, allyl, benzyl, vinyloxy, allyloxy
  or benzyloxy for a group with nothing on it, and ethanoyl wherever the program has acetyl. They're
  alphabetized as you wrote them, ignoring sec- and tert-, both for their order and for the help's
  rules 10 and 11. Each counts on its own, so allyloxy isn't allyl.
- You can give acetone, formaldehyde, acetaldehyde, formic acid, acetic acid or toluene as the whole
  name.
- You can add a needless number, as in ethan-1-ol.
- You can leave out the brackets around a side group that has nothing on it and no multiplier, as in
  1-pentyloxypentane. They're still needed straight after another prefix, as in
  chloro(methoxy)methane, and around a group that starts with its own number, as in
  (3-cyclohexenyl)methanol.
- You can leave one number out of the ending if only one molecule could be meant, as in butanone.
  Failing that, it means 1 in a ring, ethanol, ethanamine, propene or propyne, as in
  3-methylcyclohexene and 2-chloroethanol.

## Practicing with the name hidden
`h` hides the name until you press `h` again, whatever you draw or open. The program always starts
with it shown. While it's hidden:
- The formula and the rings stay, and so does the reason that a drawing has no name.
- The explanation is closed, and `e` only tells you to press `h` first, or that there's no name to
  explain.
- A verdict gives the program's name only if your answer is Right, though what it says of a mistake
  may spell out the correction. `h` keeps the verdict, and adds the name.

## Limits
- A molecule gets a name only if it has at most one ring, made of carbon, and at most 100 atoms
  besides hydrogen. The ring may be benzene. The help lists the groups that aren't named, such as
  esters and amides.
- Names leave out stereochemistry, so an answer with cis, trans, E, Z, R or S can't be checked.
- Some spellings can't be read, such as propan-2-yl and isobutane, and get "Can't tell".
- "2-butenone" is read as but-2-enal, because the 2 goes to the double bond. Write but-3-en-2-one
  for the ketone.
- The screen is best at 80 by 24 or larger, and a name of many lines needs more than that.
- Undo has no limit, so it takes much memory on drawings of thousands of atoms. A chain of 3,000
  takes about 600 MB.
- A verdict that quotes half a million numbers slows every key. Pasting another huge answer under it
  has taken nine seconds, so close it with Esc first.
- Leaving protects only the drawing on the screen, or one that you've just wiped. Other work that
  only undo or redo could bring back is lost without a question.
- If you close the window and the folder can't be written, an unsaved drawing is lost.

## How far you can trust it
Some of the program's rules are proved, so they hold for every input. The rest are only tested, on
examples and random cases. **That a name or a verdict is right is only tested,** against a slow
model that follows the same reading of the convention. No other chemistry software has checked it.

### What is proved
- **Drawing.** The name, the formula and any verdict come from the drawing as it is now. The
  hydrogens and the formula's counts are right, and a drawing with an overbonded atom is never
  named. Undo gives back the drawing and the cursor, redo reverses it, and a refused edit changes
  neither. No bond dangles or crosses another, even in a drawing from a file.
- **Naming.** A name is withheld for the first of the help's reasons that applies, and given only if
  none does. This leaves out the last two reasons, about three acids or aldehydes on a chain. Of the
  chains and rings that were found, the parent is the one that the help's rules pick, and the name
  is spelled from it.
- **Answers.** The program's own name, typed exactly, is Right. When a verdict or the explanation
  says that a chain or a numbering loses by a numbered rule, that's the first rule that tells it
  from the winner, and it favors the winner. Checking an answer leaves the drawing, undo and what
  counts as saved alone.
- **Hiding.** While the name is hidden, the explanation is closed, only your answer's parent is
  numbered, and the name's own line has it only with a Right verdict. Only hiding or showing changes
  whether it's hidden, and that leaves the verdict, the drawing, undo and what counts as saved
  alone.
- **Saving.** A drawing's saved text reads back as the same drawing, and work is marked as saved
  only once its save succeeds. Only a save can change an existing file. Without your `y`, it has
  permission to replace only what this window last opened or saved under that title.
- **Leaving.** Quitting with `q` or opening another drawing takes your `y`, unless a file that has
  just been read holds the drawing, or it's the blank grid or an untouched example. After Ctrl-C or
  a closed window, the program tries to write work that has no such copy to a new file.

### What is only tested
The proofs rely on some of these parts, so a mistake here could still reach you.
- **Everywhere.** Tests check that each key does the right thing, that the screen shows what was
  worked out, and that nothing crashes or hangs, with answers of up to a million characters.
- **Drawing.** Tests cover finding the rings and the pieces, which bonds count as crossing, and
  writing out the formula. They read random drawings back from the screen, and check that small
  windows and dialogs never show part of a label or just some of a bond's strokes, and that each
  cut-off side is marked.
- **Naming.** Tests cover picking the principal group, finding the chains and what's on them,
  alphabetizing, spelling, the explanation's words and figures, and that every molecule that the
  help covers gets a name. Names are compared with the slow model's, read back by a separate reader,
  and checked against about 170 that were worked out by hand. Molecules are redrawn in random orders
  to see that each has one name, and the counts of isomers match the published ones.
- **Answers.** Tests cover reading your answer, finding the parent that beats it, and every other
  verdict. The slow model names random molecules as a student might, and works out the mistake to
  expect. Numbers that are left out, unclear or too many, and mistakes in order and spelling, are
  tested on examples.
- **Hiding.** Tests press random keys to see that the rest of the screen doesn't give the name away.
  Your titles, your last answer and the examples' titles aren't hidden, even if they're the name.
- **Saving and leaving.** Tests cover using the right file, keeping to a save's permission, finding
  a free name, telling your work from an example, following it through a wipe, and counting a `y`
  only for its own question. They use two windows that share a folder, full disks, crashes during a
  save, and files that are damaged or deleted.

`stet prove --thorough` checks the proofs, and `stet test --thorough --scripts` runs the tests.
NOTES.md has the rules that a change to the program has to keep.
