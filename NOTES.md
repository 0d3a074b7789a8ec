# Notes

## Rules that must always hold
1. **I'm never shown a wrong name.** A name describes the molecule that I drew, and no other.
2. **The same molecule gets the same name,** however I drew it and whichever atom I started from.
3. **The parent and its numbering follow the convention in the help,** and the explanation gives
   the rule that really decided.
4. **An invalid structure, or one beyond the rules, gets no name,** and I'm told what stopped it.
5. **The hydrogens and the formula are right,** and every atom with too many bonds is flagged.
6. **Undo gives me back exactly what I had.**
7. **I don't lose a drawing.** A saved one reopens as it was, and nothing is replaced or thrown
   away unless I agree.
