// Decides whether a structure can be named. The rest of this folder relies on that, and sees only
// the structures that pass.
import graph { UnionFind }
import /src/molecule { Atom, AtomId, Molecule }
import /src/rings { Rings }
import ./groups

// The number words go no higher than this, and no chain or count can be larger than its molecule.
pub const max_atoms = 100

// If several apply, the first is reported, so that the report doesn't depend on the drawing either.
pub table Reason    | is_invalid: Bool | description: Str {
  overbonded        | true             | "an atom marked ! has too many bonds"
  separate_pieces   | true             | "the drawing is in separate pieces"
  no_carbon         | false            | "a molecule with no carbon"
  too_large         | false            | "a molecule of over 100 atoms, not counting hydrogen"
  several_rings     | false            | "more than one ring"
  heterocycle       | false            | "a ring with an atom other than carbon"
  heteroatom_bond   | false            | "a bond with no carbon at either end, as in a peroxide"
  ketene            | false            | "a C=O carbon with a second double bond, as in a ketene"
  carbonate         | false            | "carbonic acid, or a relative such as urea or phosgene"
  ester             | false            | "an ester or an anhydride"
  acid_halide       | false            | "an acid halide"
  amide             | false            | "an amide"
  nitrile           | false            | "a nitrile"
  imine             | false            | "an imine"
  substituted_amine | false            | "a secondary or tertiary amine"
  many_acids        | false            | "three or more acid groups on one branched chain"
  many_aldehydes    | false            | "three or more aldehyde groups on one branched chain"
}

// `atoms` are the ones at fault. There are none if it's the molecule as a whole.
pub data Obstacle { reason: Reason, atoms: List<AtomId> = [] }

pub fn Obstacle.message(self) -> Text {
  if @reason.is_invalid { return "This isn't a valid molecule: {@reason.description}." }
  "This is beyond the naming rules here: {@reason.description}."
}

// Fails with the first obstacle to naming the molecule.
pub fn check(molecule: Molecule, rings: Rings) {
  claim if succeeds {
    every atom in molecule.atoms { not atom.is_overbonded() }
  }

  atoms = molecule.atoms
  refuse_atoms(molecule, :overbonded, id => atoms[id].is_overbonded())
  if rings.piece_count > 1 { fail Obstacle { reason: :separate_pieces } }
  if not atoms.any(atom => atom.element == :carbon) { fail Obstacle { reason: :no_carbon } }
  if atoms.size > max_atoms { fail Obstacle { reason: :too_large } }
  if rings.count() > 1 {
    refuse_atoms(molecule, :several_rings, id => rings.has_atom(id))
  }

  refuse_atoms(molecule, :heterocycle, id => rings.has_atom(id) and atoms[id].element != :carbon)
  refuse_atoms(molecule, :heteroatom_bond, id => {
    atoms[id].element != :carbon and atoms[id].bonds.any(bond => atoms[bond.to].element != :carbon)
  })

  problems = List.filled_by(
    atoms.size,
    id => carbonyl_problem(molecule, id) else nitrogen_problem(atoms[id]),
  )
  for reason in Reason.all { refuse_atoms(molecule, reason, id => problems[id] == reason) }
  check_terminal_groups(molecule, rings)
}

// Returns why a C=O isn't an aldehyde, a ketone or a carboxylic acid, if it isn't.
fn carbonyl_problem(molecule: Molecule, carbon: AtomId) -> Reason? {
  if not groups.is_carbonyl(molecule, carbon) { return none }
  bonds = molecule.atoms[carbon].bonds
  if bonds.count(bond => bond.order == 2) > 1 { return :ketene }
  others = bonds.filter(bond => bond.order == 1 and molecule.atoms[bond.to].element != :carbon)
  if others.size > 1 { return :carbonate }
  other = molecule.atoms[(try others.first()).to]
  match other.element {
    :oxygen => if other.bonds.size > 1 { :ester } else { none }
    :nitrogen => :amide
    else => :acid_halide
  }
}

// Returns why a nitrogen isn't an NH₂, if it isn't.
fn nitrogen_problem(atom: Atom) -> Reason? {
  if atom.element != :nitrogen { return none }
  if atom.bonds.any(bond => bond.order == 3) { return :nitrile }
  if atom.bonds.any(bond => bond.order == 2) { return :imine }
  if atom.bonds.size > 1 { :substituted_amine } else { none }
}

// A chain has only two ends for the suffix. With a third such group, as in citric acid, the rules
// change to a style of name that isn't covered here.
fn check_terminal_groups(molecule: Molecule, rings: Rings) {
  found = groups.find(molecule)
  principal = groups.principal(found) else return
  if not principal.is_terminal { return }

  var chains = UnionFind.new(), carbons = List<AtomId>()
  for id, atom in molecule.atoms {
    if not is_chain_carbon(molecule, rings, id) { continue }
    if found[id] == principal { carbons.push(id) }
    for bond in atom.bonds {
      if is_chain_carbon(molecule, rings, bond.to) { _ = chains.union(id, bond.to) }
    }
  }

  chain_of = chains.labels(molecule.atoms.size)
  refuse_atoms(molecule, if principal == :acid { :many_acids } else { :many_aldehydes }, id => {
    carbons.has(id) and carbons.count(other => chain_of[other] == chain_of[id]) > 2
  })
}

pub fn is_chain_carbon(molecule: Molecule, rings: Rings, atom: AtomId) -> Bool {
  molecule.atoms[atom].element == :carbon and not rings.has_atom(atom)
}

fn refuse_atoms(molecule: Molecule, reason: Reason, is_at_fault: fn(AtomId) -> Bool) {
  claim succeeds == every id in 0..molecule.atoms.size { not is_at_fault(id) }

  var atoms = List<AtomId>()
  for id in 0..molecule.atoms.size {
    if is_at_fault(id) { atoms.push(id) }
  }

  if not atoms.is_empty() { fail Obstacle { reason, atoms } }
}
