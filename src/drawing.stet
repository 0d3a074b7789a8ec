// Atoms and bonds at places on the grid. A drawing needn't be a possible molecule.
import ./grid { Link, Point }
import ./molecule { Element, Order }

pub type Drawing { pub readonly atoms: Map<Point, Element>, pub readonly bonds: Map<Link, Order> }
  // Every bond has an atom at both ends.
  claim every link, _ in @bonds { @atoms.has(link.from) and @atoms.has(link.to) }

  // No two bonds cross, so the picture can only be read one way.
  claim every link, _ in @bonds {
    if link.crossing() is some(other) { not @bonds.has(other) }
  }

// A drawing starts as one carbon.
pub fn Drawing.new() -> Drawing {
  Drawing { atoms: Map.of_pairs([(grid.origin, Element.carbon)]), bonds: Map() }
}

pub data BondsWouldCross {}

// Adds a single bond unless there's a bond already, and a carbon at each end that has no atom.
pub fn Drawing.connect(edit self, link: Link) {
  claim if succeeds { @bonds.has(link) } else { self == old self }

  if @bonds.has(link) { return }
  if link.crossing() is some(other) and @bonds.has(other) { fail BondsWouldCross {} }
  if not @atoms.has(link.from) { @atoms[link.from] = :carbon }
  if not @atoms.has(link.to) { @atoms[link.to] = :carbon }
  @bonds[link] = 1
}
