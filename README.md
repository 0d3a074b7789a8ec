# Molecule Sketchpad

Draw an organic molecule in the terminal, atom by atom. Hydrogens fill themselves in, overbonded
atoms are flagged, rings are found, and the formula and systematic name follow every key. Press `e`
to see the parent chain numbered, the chains that it beat, and the rule that decided each time.

```
                  OH                      3-methyl-2-propylpentan-1-ol
                  │
                  C1    CH₃               Another chain loses by rule 8, the most
                  │     │                 substituents: 2 against 1.
CH₃───CH₂───CH₂───C2────C3────C4────C5
```

## Running it
Build it with `stet build`, and run `tmp/main`. Drawings are saved in ./sketches, or in another
folder with `tmp/main FOLDER`. It needs a UTF-8 terminal, and is best at 80 by 24 or larger.

| Keys | What they do |
|-|-|
| Arrows, or `4` `8` `2` `6` | Grow a chain, follow a bond, or close a ring by drawing onto an atom |
| `7` `9` `1` `3` | The same diagonally, as on a number pad |
| `c` `o` `n` `f` `l` `b` `i` | Make the atom C, O, N, F, Cl, Br or I |
| `=` `-`, Space | Raise or lower the yellow bond, or choose another |
| Tab, `x`, `w` | Go to the next atom, erase the atom, wipe the drawing |
| `u` `r` | Undo, redo |
| `e`, then `j` `k` | Explain the name, and step through the reasons |
| `s` `g` | Save, or open the gallery of your drawings and the examples |
| `?` `q` | Help, which states the naming convention, and quit |

Try typing `668o26` for butan-2-ol, `631479` for cyclohexane, or `6666664482488o` and then `e` for
the molecule above.

## What it names
Hydrocarbons, halides, ethers, primary amines, alcohols, aldehydes, ketones and carboxylic acids,
with any branching, at most one carbon ring (which may be benzene), and up to 100 atoms besides
hydrogen. Names follow the classic textbook rules (IUPAC 1979) with 1993 spelling, as in but-2-ene,
and leave out stereochemistry. For anything else it says what stopped it, and gives no name.

## How far you can trust it
**Proved**
- An atom's hydrogens make up its valence exactly, and it has no count of hydrogens just when it has
  too many bonds. A molecule with such an atom is never named.
- Among the chains that were found, none beats the chosen one on the first three rules: principal
  groups, multiple bonds and length. Between the ring and that chain, the one with fewer principal
  groups never wins. Finding the chains and counting what's on them is only tested.
- Undo after a change gives back the same drawing and cursor, redo reverses an undo, and an edit
  that's refused changes nothing.
- A drawing never has a dangling bond or two that cross. A file is checked for that as it's opened.
- The text that's saved for a drawing reads back as the same drawing.

**Only tested**
- That a name is right. About 170 names worked out by hand are compared, and a separate reader turns
  names back into molecules, for every very small molecule and for random larger ones. The numbering
  and the choice of parent are compared with a slow model, apart from the two alphabetical rules,
  which only have examples. No other chemistry software has been used to check them.
- That a molecule has one name however it's drawn. Molecules are redrawn in random orders, and the
  numbers of distinct names match the published counts of isomers.
- The formula, the rings, the other reasons to withhold a name, the explanation and the screen.
- Files: a crash during a save, a full disk, damaged files, and two windows saving at once.
