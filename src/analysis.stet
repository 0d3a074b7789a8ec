// Everything that's worked out from a drawing. The screen is painted several times for each key, so
// this is computed once for each edit and kept.
import ./drawing { Drawing }
import ./molecule { Molecule }

pub data Analysis { molecule: Molecule, formula: Text? }

pub fn Analysis.of(drawing: Drawing) -> Analysis {
  molecule = drawing.to_molecule()
  Analysis { molecule, formula: molecule.formula() }
}
