// Decides whether a structure can be named. The rest of this folder relies on that, and names only
// the structures that pass.
import graph { UnionFind }
import /src/molecule { Atom, AtomId, Molecule }
import /src/rings { Rings }
import ./groups

// The number words go no higher than this, and no chain or count can be larger than its molecule.
pub const max_atoms = 100

// If several apply, the first is reported, so that the report doesn't depend on the drawing either.
pub table Reason    | is_invalid: Bool | description: Str {
  overbonded        | true             | "an atom marked ! has too many bonds"
  separate_pieces   | true             | "the drawing is in separate pieces"
  no_carbon         | false            | "a molecule with no carbon"
  too_large         | false            | "a molecule of over 100 atoms, not counting hydrogen"
  several_rings     | false            | "more than one ring"
  heterocycle       | false            | "a ring with an atom other than carbon"
  heteroatom_bond   | false            | "a bond with no carbon at either end, as in a peroxide"
  ketene            | false            | "a C=O carbon with a second double bond, as in a ketene"
  carbonate         | false            | "carbonic acid, or a relative such as urea or phosgene"
  ester             | false            | "an ester or an anhydride"
  acid_halide       | false            | "an acid halide"
  amide             | false            | "an amide"
  nitrile           | false            | "a nitrile"
  imine             | false            | "an imine"
  substituted_amine | false            | "a secondary or tertiary amine"
  many_acids        | false            | "three or more acid groups on one branched chain"
  many_aldehydes    | false            | "three or more aldehyde groups on one branched chain, with no acid"
}

// `atoms` are the ones at fault. There are none if it's the molecule as a whole.
pub data Obstacle { reason: Reason, atoms: List<AtomId> = [] }

pub fn Obstacle.message(self) -> Text {
  if @reason.is_invalid { return "This isn't a valid molecule: {@reason.description}." }
  "This is beyond the naming rules here: {@reason.description}."
}

spec fn is_carbonyl(molecule: Molecule, id: Int) -> Bool {
  atoms = molecule.atoms
  atom = atoms.get(id) else return false
  atom.element == :carbon
    and atom.bonds.any(bond => bond.order == 2 and atoms[bond.to].element == :oxygen)
}

spec fn carbonyl_count(molecule: Molecule) -> Int {
  range_list(0, molecule.atoms.size).count(id => is_carbonyl(molecule, id))
}

// Says whether an atom is the center of the group that a reason describes. Unlike the code, this
// takes each reason alone.
spec fn is_center_of(reason: Reason, molecule: Molecule, id: Int) -> Bool {
  opaque

  atoms = molecule.atoms
  atom = atoms.get(id) else return false
  has_oxo = is_carbonyl(molecule, id)
  singles = atom.bonds.filter(bond => bond.order == 1 and atoms[bond.to].element != :carbon)
  match reason {
    :ketene => has_oxo and atom.bonds.count(bond => bond.order == 2) > 1
    :carbonate => has_oxo and singles.size > 1
    :ester => has_oxo
      and singles.any(bond => atoms[bond.to].element == :oxygen and atoms[bond.to].bonds.size > 1)
    :acid_halide => has_oxo
      and singles.any(bond => atoms[bond.to].element is :fluorine | :chlorine | :bromine | :iodine)
    :amide => has_oxo and singles.any(bond => atoms[bond.to].element == :nitrogen)
    :nitrile => atom.element == :nitrogen and atom.bonds.any(bond => bond.order == 3)
    :imine => atom.element == :nitrogen and atom.bonds.any(bond => bond.order == 2)
    :substituted_amine => atom.element == :nitrogen and atom.bonds.size > 1
    else => false
  }
}

spec fn Reason.is_group(self) -> Bool {
  Int(Reason.ketene) <= Int(self) <= Int(Reason.substituted_amine)
}

spec fn has_group(molecule: Molecule, reason: Reason) -> Bool {
  any id in 0..molecule.atoms.size { is_center_of(reason, molecule, id) }
}

// Says whether a reason's description fits the molecule. It leaves out the last two reasons, which
// are only tested.
pub spec fn applies(reason: Reason, molecule: Molecule, rings: Rings) -> Bool {
  atoms = molecule.atoms
  match reason {
    :overbonded => atoms.any(atom => atom.bonds.sum(bond => bond.order) > atom.element.valence)
    :separate_pieces => rings.piece_count > 1
    :no_carbon => atoms.all(atom => atom.element != :carbon)
    :too_large => atoms.size > 100
    :several_rings => rings.count() > 1 and any id in 0..atoms.size { rings.has_atom(id) }
    :heterocycle => any id, atom in atoms { atom.element != :carbon and rings.has_atom(id) }
    :heteroatom_bond => any atom in atoms {
      atom.element != :carbon and any bond in atom.bonds { atoms[bond.to].element != :carbon }
    }
    :many_acids | :many_aldehydes => false
    else => has_group(molecule, reason)
  }
}

// Of the last two reasons, this only asks that there are enough C=O groups for them.
pub spec fn is_first_reason(reason: Reason, molecule: Molecule, rings: Rings) -> Bool {
  fits = if reason is :many_acids | :many_aldehydes {
    carbonyl_count(molecule) >= 3
  } else {
    applies(reason, molecule, rings)
  }

  fits and every earlier: Reason {
    if Int(earlier) < Int(reason) { not applies(earlier, molecule, rings) }
  }
}

// Fails with the first obstacle to naming the molecule.
pub fn check(molecule: Molecule, rings: Rings) {
  claim if succeeds {
    every reason: Reason { not applies(reason, molecule, rings) }
  }

  claim if fails Obstacle { reason, .. } { is_first_reason(reason, molecule, rings) }

  atoms = molecule.atoms
  refuse_atoms(molecule, :overbonded, id => atoms[id].is_overbonded())
  if rings.piece_count > 1 { fail Obstacle { reason: :separate_pieces } }
  if not atoms.any(atom => atom.element == :carbon) { fail Obstacle { reason: :no_carbon } }
  if atoms.size > max_atoms { fail Obstacle { reason: :too_large } }
  if rings.count() > 1 {
    refuse_atoms(molecule, :several_rings, id => rings.has_atom(id))
  }

  refuse_atoms(molecule, :heterocycle, id => rings.has_atom(id) and atoms[id].element != :carbon)
  refuse_atoms(molecule, :heteroatom_bond, id => has_heteroatom_bond(molecule, id))
  check_groups(molecule)
  check_terminal_groups(molecule, rings)
}

fn has_heteroatom_bond(molecule: Molecule, id: AtomId) -> Bool {
  require id < molecule.atoms.size

  atoms = molecule.atoms
  atoms[id].element != :carbon and atoms[id].bonds.any(bond => atoms[bond.to].element != :carbon)
}

fn check_groups(molecule: Molecule) {
  claim if succeeds {
    every reason: Reason { not has_group(molecule, reason) }
  }

  claim if fails Obstacle { reason, .. } {
    reason.is_group() and has_group(molecule, reason) and every earlier: Reason {
      if Int(earlier) < Int(reason) { not has_group(molecule, earlier) }
    }
  }

  problems = List.filled_by(molecule.atoms.size, id => group_problem(molecule, id))
  for reason in Reason.all { refuse_atoms(molecule, reason, id => problems[id] == reason) }
}

// Returns the first reason that describes a group with this atom at its center.
fn group_problem(molecule: Molecule, id: AtomId) -> Reason? {
  claim if result is some(reason) { reason.is_group() and is_center_of(reason, molecule, id) }
  claim every reason: Reason {
    if is_center_of(reason, molecule, id) { result is some(first) and Int(first) <= Int(reason) }
  }

  carbonyl_problem(molecule, id) else nitrogen_problem(molecule.atoms[id])
}

// Returns why a C=O isn't an aldehyde, a ketone or a carboxylic acid, if it isn't.
fn carbonyl_problem(molecule: Molecule, carbon: AtomId) -> Reason? {
  if not groups.is_carbonyl(molecule, carbon) { return none }
  bonds = molecule.atoms[carbon].bonds
  if bonds.count(bond => bond.order == 2) > 1 { return :ketene }
  others = bonds.filter(bond => bond.order == 1 and molecule.atoms[bond.to].element != :carbon)
  if others.size > 1 { return :carbonate }
  other = molecule.atoms[(try others.first()).to]
  match other.element {
    :oxygen => if other.bonds.size > 1 { :ester } else { none }
    :nitrogen => :amide
    else => :acid_halide
  }
}

// Returns why a nitrogen isn't an NH₂, if it isn't.
fn nitrogen_problem(atom: Atom) -> Reason? {
  if atom.element != :nitrogen { return none }
  if atom.bonds.any(bond => bond.order == 3) { return :nitrile }
  if atom.bonds.any(bond => bond.order == 2) { return :imine }
  if atom.bonds.size > 1 { :substituted_amine } else { none }
}

// A chain has only two ends for the suffix. With a third such group, as in citric acid, the rules
// change to a style of name that isn't covered here.
fn check_terminal_groups(molecule: Molecule, rings: Rings) {
  claim if fails Obstacle { reason, .. } {
    reason is :many_acids | :many_aldehydes and carbonyl_count(molecule) >= 3
  }

  found = groups.find(molecule)
  principal = groups.principal(found) else return
  if not principal.is_terminal { return }

  var chains = UnionFind.new(), carbons = List<AtomId>()
  for id, atom in molecule.atoms {
    invariant carbons.size <= range_list(0, id).count(each => is_carbonyl(molecule, each))

    if not is_chain_carbon(molecule, rings, id) { continue }
    if found[id] == principal { carbons.push(id) }
    for bond in atom.bonds {
      if is_chain_carbon(molecule, rings, bond.to) { _ = chains.union(id, bond.to) }
    }
  }

  chain_of = chains.labels(molecule.atoms.size)
  refuse_atoms(molecule, if principal == :acid { :many_acids } else { :many_aldehydes }, id => {
    carbons.has(id) and carbons.count(other => chain_of[other] == chain_of[id]) > 2
  })
}

pub fn is_chain_carbon(molecule: Molecule, rings: Rings, atom: AtomId) -> Bool {
  molecule.atoms[atom].element == :carbon and not rings.has_atom(atom)
}

fn refuse_atoms(molecule: Molecule, reason: Reason, is_refused: fn(AtomId) -> Bool) {
  claim succeeds == every id in 0..molecule.atoms.size { not is_refused(id) }
  claim if fails Obstacle { reason: given, .. } { given == reason }

  var atoms = List<AtomId>()
  for id in 0..molecule.atoms.size {
    if is_refused(id) { atoms.push(id) }
  }

  if not atoms.is_empty() { fail Obstacle { reason, atoms } }
}
