// Names a molecule.
import /src/molecule { Molecule }
import /src/rings
import ./explanation { Step }
import ./groups
import ./scope { Obstacle, Reason }
import ./search
import ./skeleton { Skeleton }
import ./spelling { Part }

pub data Naming { parts: List<Part>, parent: Skeleton, steps: List<Step> }

pub fn Naming.name(self) -> Text { spelling.joined(@parts) }

// Fails with an Obstacle if the molecule is invalid or beyond the rules.
pub fn Naming.of(molecule: Molecule) -> Naming {
  // A name is given only if no reason applies, and withheld only for the first that does.
  claim if succeeds {
    every reason: Reason { not scope.applies(reason, molecule, rings.find(molecule)) }
  }

  claim if fails Obstacle { reason, .. } {
    scope.is_first_reason(reason, molecule, rings.find(molecule))
  }

  // The parent is the one that won.
  claim if succeeds and search.candidates(molecule, rings.find(molecule)) returns found {
    skeleton.is_parent(result.parent, found.laps, found.chains)
  }

  // The name is spelled from that parent, as it's numbered on the drawing.
  claim if succeeds {
    result.parts == spelling.parent_name(result.parent, groups.principal(groups.find(molecule)))
  }

  found_rings = rings.find(molecule)
  scope.check(molecule, found_rings)
  search.Candidates { laps, chains } = search.candidates(molecule, found_rings)
  parent = skeleton.choose_parent(laps, chains) else panic("the molecule has a carbon")
  present = groups.by_priority(groups.find(molecule))
  parts = spelling.parent_name(parent, principal: present.first())
  Naming { steps: explanation.explain(parent, parts, present, chains, laps), parts, parent }
}
