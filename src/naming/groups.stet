// The functional groups that can be a name's suffix.
import /src/molecule { AtomId, Element, Molecule }

// From the highest priority to the lowest. A terminal group's carbon can only be at a chain's end.
// On a ring, it's outside the ring and the suffix includes it.
pub table Group | title: Str        | is_terminal: Bool | suffix: Str | ring_suffix: Str {
  acid          | "carboxylic acid" | true              | "oic acid"  | "carboxylic acid"
  aldehyde      | "aldehyde"        | true              | "al"        | "carbaldehyde"
  ketone        | "ketone"          | false             | "one"       | "one"
  alcohol       | "alcohol"         | false             | "ol"        | "ol"
  amine         | "amine"           | false             | "amine"     | "amine"
}

// Returns the atoms of one element that an atom is bonded to by a bond of this order.
fn neighbors(molecule: Molecule, atom: AtomId, element: Element, order: Int) -> List<AtomId> {
  molecule.atoms[atom].bonds
    .filter(bond => bond.order == order and molecule.atoms[bond.to].element == element)
    .map(bond => bond.to)
}

// Says whether this is the carbon of a C=O.
pub fn is_carbonyl(molecule: Molecule, atom: AtomId) -> Bool {
  molecule.atoms[atom].element == :carbon and not neighbors(molecule, atom, :oxygen, 2).is_empty()
}

// This would take an ester for an acid, so it relies on `scope.check` to refuse the other kinds of
// C=O.
fn carbonyl_group(molecule: Molecule, carbon: AtomId) -> Group? {
  if not is_carbonyl(molecule, carbon) { return none }
  if not neighbors(molecule, carbon, :oxygen, 1).is_empty() { return :acid }
  if neighbors(molecule, carbon, :carbon, 1).size == 2 { :ketone } else { :aldehyde }
}

// Returns the group that each atom is part of. A group takes in its carbon only if it's terminal.
pub fn find(molecule: Molecule) -> List<Group?> {
  List.filled_by(molecule.atoms.size, id => group_of(molecule, id))
}

fn group_of(molecule: Molecule, id: AtomId) -> Group? {
  atom = molecule.atoms[id]
  if atom.element == :carbon {
    group = try carbonyl_group(molecule, id)
    return if group.is_terminal { group } else { none }
  }

  [bond] = atom.bonds else return none
  if atom.element == :nitrogen { return :amine }
  if atom.element != :oxygen { return none }
  carbonyl_group(molecule, bond.to) else :alcohol
}

// Returns each kind of group that was found, from the highest priority down.
pub fn by_priority(found: [Group?]) -> List<Group> { Group.all.filter(group => found.has(group)) }

// Returns the group that's named by the suffix. Any others become prefixes.
pub fn principal(found: [Group?]) -> Group? { by_priority(found).first() }
