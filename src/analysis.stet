// Everything that's worked out from a drawing. The screen is painted several times for each key, so
// this is computed once for each edit and kept.
import ./checking/check { Check }
import ./drawing { Drawing }
import ./molecule { Molecule }
import ./naming/explanation { Step }
import ./naming/naming { Naming }
import ./naming/scope { Obstacle }
import ./rings { Rings }

pub type NameOrReason = named(Naming) | withheld(Obstacle)

pub data Analysis { molecule: Molecule, rings: Rings, formula: Text?, name_or_reason: NameOrReason }

pub fn Analysis.of(drawing: Drawing) -> Analysis {
  claim result.molecule == drawing.to_molecule()
  claim match result.name_or_reason {
    :named(naming) => naming == Naming.of(result.molecule)
    :withheld(obstacle) => scope.is_first_reason(obstacle.reason, result.molecule, result.rings)
  }

  // A drawing has no name if too many bonds are drawn to any of its atoms.
  claim if result.name_or_reason is :named(_) {
    every point, element in drawing.atoms { drawing.bond_total_at(point) <= element.valence }
  }

  molecule = drawing.to_molecule()
  found = rings.find(molecule)

  // One formula for several pieces would look like a single molecule's.
  formula = if found.piece_count == 1 { molecule.formula() } else { none }
  Analysis { name_or_reason: try_naming(molecule), molecule, rings: found, formula }
}

fn try_naming(molecule: Molecule) -> NameOrReason {
  :named(Naming.of(molecule) catch obstacle { return :withheld(obstacle) })
}

pub fn Analysis.name(self) -> Text? {
  if @name_or_reason is :named(found) { found.name() } else { none }
}

// Returns none if there's no name to check the answer against.
pub fn Analysis.check(self, answer: Str) -> Check? {
  claim (result is none) == (@name_or_reason is :withheld(_))

  // The program's own name is always Right.
  claim if @name() is some(own) and own == answer {
    result is some(found) and found.outcome is :right
  }

  Check.of(answer, @molecule, try @name())
}

// A molecule that has no name has no steps.
pub fn Analysis.steps(self) -> [Step] {
  if @name_or_reason is :named(found) { found.steps } else { [] }
}
