// Everything that's worked out from a drawing. The screen is painted several times for each key, so
// this is computed once for each edit and kept.
import ./drawing { Drawing }
import ./molecule { Molecule }
import ./rings { Rings }

pub data Analysis { molecule: Molecule, rings: Rings, formula: Text? }

pub fn Analysis.of(drawing: Drawing) -> Analysis {
  molecule = drawing.to_molecule()
  found = rings.find(molecule)

  // One formula for several pieces would look like a single molecule's.
  formula = if found.piece_count == 1 { molecule.formula() } else { none }
  Analysis { molecule, rings: found, formula }
}
