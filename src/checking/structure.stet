// Builds the molecule that a name describes. The name has to have passed `numbers.complete`.
import /src/molecule { AtomId, Bond, Element, Molecule, Order }
import ./doubts { Doubt }
import ./written { Backbone, Kind, Side }

// Where a backbone is in the molecule. `anchor` is the atom that it hangs from, and is none for the
// parent. There's a branch for each mention.
pub data Placement { atoms: List<AtomId> = [], anchor: AtomId? = none, branches: List<Branch> = [] }

// Where the first of a mention's groups is. The placement is empty if it has no backbone.
pub data Branch { from: AtomId, bond: Bond, placement: Placement }

pub data Structure { molecule: Molecule, parent: Placement }

// A side group's backbone can be built alone too, with a hydrogen where it would be attached.
pub fn Structure.of(parent: Backbone) -> Structure {
  var molecule = Molecule.new()
  placement = add_backbone(edit molecule, parent, anchor: none)
  Structure { molecule, parent: placement }
}

// Multipliers inside multipliers let a short answer describe more atoms than could ever be built.
const most_atoms = 100_000

// Counts the atoms besides hydrogen. This doesn't need the numbers.
pub fn atom_count(backbone: Backbone) -> Int {
  var total = backbone.size + backbone.endings.sum(ending => ending.count * atoms_in(ending.kind))
  for mention in backbone.mentions {
    core = match mention.side.core {
      :simple(simple) => if simple == :carboxy { 3 } else { 1 }
      :carbons(inner) => atom_count(inner)
    }

    total += mention.count
      * (core + mention.side.links.sum(link => if link == :oxy { 1 } else { 2 }))
  }

  if total > most_atoms { fail Doubt.too_many_atoms(most_atoms) }
  total
}

table atoms_in(kind: Kind) -> Int {
  :double_bond or :triple_bond or :yl or :ylidene    => 0
  :aldehyde or :ketone or :alcohol or :amine or :oyl => 1
  :acid or :carbaldehyde                             => 2
  :carboxylic_acid                                   => 3
}

fn join(edit molecule: Molecule, a: AtomId, b: AtomId, order: Order) {
  // allow(slow-guard): it loops over one atom's bonds, and there are four at most.
  molecule.add_bond(a, b, order)
}

fn grow(edit molecule: Molecule, from: AtomId, element: Element, order: Order) -> ignorable AtomId {
  atom = molecule.add_atom(element)
  join(edit molecule, from, atom, order)
  atom
}

fn grow_carbonyl(edit molecule: Molecule, from: AtomId) -> ignorable AtomId {
  carbon = grow(edit molecule, from, :carbon, 1)
  grow(edit molecule, carbon, :oxygen, 2)
  carbon
}

// Returns the order of the bond from the carbon with this locant to the next.
fn order_after(backbone: Backbone, locant: Int) -> Order {
  if backbone.shape == :benzene {
    return if locant % 2 == 1 { 2 } else { 1 }
  }

  ending = backbone.endings.first_where(each => each.kind.is_bond() and each.locants.has(locant))
    else return 1
  if ending.kind == :double_bond { 2 } else { 3 }
}

fn add_backbone(edit molecule: Molecule, backbone: Backbone, anchor: AtomId?) -> Placement {
  size = backbone.size
  atoms = List.filled_by(size, _ => molecule.add_atom(:carbon))
  for locant in 1..=backbone.bond_count() {
    join(edit molecule, atoms[locant - 1], atoms[locant % size], order_after(backbone, locant))
  }

  for ending in backbone.endings {
    for locant in ending.locants { add_suffix(edit molecule, ending.kind, atoms[locant - 1]) }
  }

  var branches = List<Branch>()
  for mention in backbone.mentions {
    for index, locant in mention.locants {
      branch = add_side(edit molecule, mention.side, atoms[locant - 1])
      if index == 0 { branches.push(branch) }
    }
  }

  Placement { atoms, anchor, branches }
}

fn add_suffix(edit molecule: Molecule, kind: Kind, carbon: AtomId) {
  match kind {
    :double_bond | :triple_bond | :yl | :ylidene => {}
    :aldehyde | :ketone | :oyl => grow(edit molecule, carbon, :oxygen, 2)
    :alcohol => grow(edit molecule, carbon, :oxygen, 1)
    :amine => grow(edit molecule, carbon, :nitrogen, 1)
    :carbaldehyde => grow_carbonyl(edit molecule, carbon)
    :acid => make_acid(edit molecule, carbon)
    :carboxylic_acid => {
      outside = grow(edit molecule, carbon, :carbon, 1)
      make_acid(edit molecule, outside)
    }
  }
}

fn make_acid(edit molecule: Molecule, carbon: AtomId) {
  grow(edit molecule, carbon, :oxygen, 2)
  grow(edit molecule, carbon, :oxygen, 1)
}

fn add_side(edit molecule: Molecule, side: Side, from: AtomId) -> Branch {
  var anchor = from, placement = Placement {}
  for _, link in reverse side.links {
    anchor = match link {
      :oxy => grow(edit molecule, anchor, :oxygen, 1)
      :carbonyl => grow_carbonyl(edit molecule, anchor)
    }
  }

  match side.core {
    :simple(simple) => {
      atom = grow(edit molecule, anchor, simple.element, simple.order)
      if simple == :carboxy { make_acid(edit molecule, atom) }
    }
    :carbons(backbone) => {
      placement = add_backbone(edit molecule, backbone, anchor)
      join(edit molecule, anchor, placement.atoms[0], side.order())
    }
  }

  Branch {
    from,
    bond: molecule.atoms[from].bonds.last() else panic("it was just added"),
    placement,
  }
}
