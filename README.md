# Molecule Sketchpad

Draw organic molecules in the terminal, atom by atom. Build it with `stet build`, and run `tmp/main`.
