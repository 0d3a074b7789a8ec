// Decides whether a structure can be named. The rest of this folder relies on that, and sees only
// the structures that pass.
import /src/molecule { AtomId, Molecule }
import /src/rings { Rings }

// The number words go no higher than this, and no chain or count can be larger than its molecule.
pub const max_atoms = 100

// If several apply, the first is reported, so that the report doesn't depend on the drawing either.
pub table Reason     | is_invalid: Bool | description: Str {
  overbonded         | true             | "an atom marked ! has too many bonds"
  separate_pieces    | true             | "the drawing is in separate pieces"
  no_carbon          | false            | "a molecule with no carbon"
  too_large          | false            | "a molecule of over 100 atoms, not counting hydrogen"
  ring               | false            | "a ring"
  oxygen_or_nitrogen | false            | "oxygen or nitrogen"
}

// `atoms` are the ones at fault. There are none if it's the molecule as a whole.
pub data Obstacle { reason: Reason, atoms: List<AtomId> = [] }

pub fn Obstacle.message(self) -> Text {
  if @reason.is_invalid { return "This isn't a valid molecule: {@reason.description}." }
  "This is beyond the naming rules here: {@reason.description}."
}

// Fails with the first obstacle to naming the molecule.
pub fn check(molecule: Molecule, rings: Rings) {
  atoms = molecule.atoms
  refuse_atoms(molecule, :overbonded, id => atoms[id].is_overbonded())
  if rings.piece_count > 1 { fail Obstacle { reason: :separate_pieces } }
  if not atoms.any(atom => atom.element == :carbon) { fail Obstacle { reason: :no_carbon } }
  if atoms.size > max_atoms { fail Obstacle { reason: :too_large } }
  refuse_atoms(molecule, :ring, id => rings.has_atom(id))
  refuse_atoms(molecule, :oxygen_or_nitrogen, id => atoms[id].element is :oxygen | :nitrogen)
}

fn refuse_atoms(molecule: Molecule, reason: Reason, is_at_fault: fn(AtomId) -> Bool) {
  var atoms = List<AtomId>()
  for id in 0..molecule.atoms.size {
    if is_at_fault(id) { atoms.push(id) }
  }

  if not atoms.is_empty() { fail Obstacle { reason, atoms } }
}
