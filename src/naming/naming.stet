// Names a molecule.
import /src/molecule { Molecule }
import /src/rings
import ./explanation { Step }
import ./groups
import ./scope
import ./search { Search }
import ./skeleton { Skeleton }
import ./spelling { Part }

pub data Naming { parts: List<Part>, parent: Skeleton, steps: List<Step> }

pub fn Naming.name(self) -> Text { spelling.joined(@parts) }

// Fails with a `scope.Obstacle` if the molecule is invalid or beyond the rules.
pub fn Naming.of(molecule: Molecule) -> Naming {
  claim if succeeds {
    every atom in molecule.atoms { atom.bonds.sum(bond => bond.order) <= atom.element.valence }
  }

  found_rings = rings.find(molecule)
  scope.check(molecule, found_rings)
  var walk = Search(molecule, found_rings)
  laps = walk.ring_numberings()
  chains = walk.chains()
  parent = skeleton.parent_among(skeleton.best(laps), skeleton.best(chains))
    else panic("the molecule has a carbon")

  present = groups.by_priority(groups.find(molecule))
  parts = spelling.parent_name(parent, principal: present.first())
  Naming { steps: explanation.explain(parent, parts, present, chains, laps), parts, parent }
}
