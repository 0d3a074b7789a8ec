// Names a molecule.
import /src/molecule { Molecule }
import /src/rings
import ./groups { Group }
import ./scope
import ./search { Search }
import ./skeleton { Skeleton }
import ./spelling { Part }

pub data Naming { parts: List<Part>, parent: Skeleton, principal: Group? }

pub fn Naming.name(self) -> Text { spelling.joined(@parts) }

// Fails with a `scope.Obstacle` if the molecule is invalid or beyond the rules.
pub fn Naming.of(molecule: Molecule) -> Naming {
  claim if succeeds {
    every atom in molecule.atoms { atom.bonds.sum(bond => bond.order) <= atom.element.valence }
  }

  found_rings = rings.find(molecule)
  scope.check(molecule, found_rings)
  var walk = Search(molecule, found_rings)
  ring = skeleton.best(walk.ring_numberings())
  chain = skeleton.best(walk.chains())
  parent = skeleton.parent_among(ring, chain) else panic("the molecule has a carbon")
  Naming { parts: spelling.parent_name(parent, walk.principal), parent, principal: walk.principal }
}
