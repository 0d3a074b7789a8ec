// Atoms and bonds at places on the grid. A drawing needn't be a possible molecule.
import json { Json }
import ./grid { Direction, Link, Point }
import ./molecule { AtomId, Bond, Element, Molecule, Order }

pub type Drawing { pub readonly atoms: Map<Point, Element>, pub readonly bonds: Map<Link, Order> }
  claim not @atoms.is_empty()

  // Every bond has an atom at both ends.
  claim every link, _ in @bonds { @atoms.has(link.from) and @atoms.has(link.to) }

  // No two bonds cross, so the picture can only be read one way.
  claim every link, _ in @bonds {
    if link.crossing() is some(other) { not @bonds.has(other) }
  }

pub Drawing is Json { is_saved = true }

// A drawing starts as one carbon.
pub fn Drawing.new() -> Drawing {
  Drawing { atoms: Map.of_pairs([(grid.origin, Element.carbon)]), bonds: Map() }
}

pub data BondsWouldCross {}

// Adds a single bond unless there's a bond already, and a carbon at each end that has no atom.
pub fn Drawing.connect(edit self, link: Link) {
  claim if succeeds { @bonds.has(link) } else { self == old self }

  if @bonds.has(link) { return }
  if link.crossing() is some(other) and @bonds.has(other) { fail BondsWouldCross {} }
  if not @atoms.has(link.from) { @atoms[link.from] = :carbon }
  if not @atoms.has(link.to) { @atoms[link.to] = :carbon }
  @bonds[link] = 1
}

pub fn Drawing.set_element(edit self, point: Point, element: Element) {
  require @atoms.has(point)

  @atoms[point] = element
}

pub fn Drawing.set_order(edit self, link: Link, order: Order) {
  require @bonds.has(link)

  @bonds[link] = order
}

pub fn Drawing.remove_bond(edit self, link: Link) { @bonds.swap_remove(link) }

// Removes the atom's bonds too.
pub fn Drawing.remove_atom(edit self, point: Point) {
  require @atoms.size > 1

  @bonds.retain((link, _) => not link.touches(point))
  @atoms.swap_remove(point)
}

// Returns the bonds of the atom at this point, clockwise from the right.
pub fn Drawing.bonds_at(self, point: Point) -> List<Link> {
  claim every link in result { @bonds.has(link) and link.touches(point) }

  Direction.all
    .filter_map(direction => Link.between(point, try point.step(direction)))
    .filter(link => @bonds.has(link))
}

// Returns the id that the atom at this point has in `to_molecule`.
pub fn Drawing.id_at(self, point: Point) -> AtomId {
  require @atoms.has(point)
  claim result < @atoms.size and @atoms.key_at(result) == point

  @atoms.position(point) else panic("the point has an atom")
}

// Adds up the bonds that are drawn to a point.
pub spec fn Drawing.bond_total_at(self, point: Point) -> Int {
  @bonds.entry_list().sum(bond => if bond.key.touches(point) { bond.value } else { 0 })
}

pub fn Drawing.to_molecule(self) -> Molecule {
  claim result.atoms.size == @atoms.size
  claim every id, atom in result.atoms { atom.element == @atoms.value_at(id) }

  // Every bond that's drawn is in the molecule.
  claim every link, order in @bonds {
    result.atoms[@id_at(link.from)].bonds.has(Bond { to: @id_at(link.to), order })
  }

  // The molecule has no other bonds.
  claim every id, atom in result.atoms {
    every bond in atom.bonds {
      Link.between(@atoms.key_at(id), @atoms.key_at(bond.to)) is some(link)
        and @bonds.get(link) == bond.order
    }
  }

  claim every id, atom in result.atoms {
    atom.bonds.sum(bond => bond.order) == @bond_total_at(@atoms.key_at(id))
  }

  var graph = Molecule.new()
  for _, element in @atoms { graph.add_atom(element) }
  for link, order in @bonds { graph.add_bond(@id_at(link.from), @id_at(link.to), order) }
  graph
}
