// Finds a molecule's rings, and counts its separate pieces.
import graph { UnionFind }
import ./molecule { AtomId, Molecule }

// One ring, or several that share atoms.
pub data RingSystem { atom_count: Size, ring_count: Int }

pub type Rings {
  pub readonly piece_count: Int,
  // From the smallest to the largest.
  pub readonly systems: List<RingSystem>,
  // For each atom, a number that it shares with the rest of its ring system.
  labels: List<Size?>,
}

pub fn Rings.count(self) -> Int { @systems.sum(system => system.ring_count) }

pub fn Rings.has_atom(self, atom: AtomId) -> Bool { @labels[atom] is not none }

// Says whether the bond between these two atoms is part of a ring.
pub fn Rings.has_bond(self, a: AtomId, b: AtomId) -> Bool {
  @has_atom(a) and @labels[a] == @labels[b]
}

// An atom's place in a tree that spans its piece. A root is its own parent.
type TreeNode { parent: AtomId, depth: Int }

fn spanning_forest(molecule: Molecule) -> List<TreeNode> {
  var nodes = List<TreeNode?>.filled(molecule.atoms.size, none)
  var waiting = Deque<(AtomId, TreeNode)>()
  for root in 0..molecule.atoms.size {
    waiting.push_back((root, TreeNode { parent: root, depth: 0 }))
    while waiting.pop_front() is some((atom, node)) {
      if nodes[atom] is not none { continue }
      nodes[atom] = node
      for bond in molecule.atoms[atom].bonds {
        waiting.push_back((bond.to, TreeNode { parent: atom, depth: node.depth + 1 }))
      }
    }
  }

  nodes.map(node => node else panic("every atom was visited"))
}

// Each bond that the forest leaves out closes one ring, with the forest's path between its ends.
pub fn find(molecule: Molecule) -> Rings {
  forest = spanning_forest(molecule)
  var joined = UnionFind.new(), closing_atoms = List<AtomId>()
  for start, atom in molecule.atoms {
    for bond in atom.bonds {
      if bond.to < start or forest[start].parent == bond.to or forest[bond.to].parent == start {
        continue
      }

      closing_atoms.push(start)
      var deeper: AtomId = start, other = bond.to
      while deeper != other {
        if forest[deeper].depth < forest[other].depth { swap(edit deeper, edit other) }
        _ = joined.union(deeper, forest[deeper].parent)
        deeper = forest[deeper].parent
      }
    }
  }

  roots = List.filled_by(forest.size, atom => joined.find(atom))
  var systems = Map<Size, RingSystem>()
  for atom in closing_atoms {
    systems.get_or_insert(roots[atom], RingSystem { atom_count: 0, ring_count: 0 }).ring_count += 1
  }

  for root in roots {
    if edit systems.get(root) is some(system) { system.atom_count += 1 }
  }

  Rings {
    piece_count: forest.count(node => node.depth == 0),
    systems: systems.values().sorted_by(system => (system.atom_count, system.ring_count)),
    labels: roots.map(root => if systems.has(root) { some(root) } else { none }),
  }
}

pub fn Rings.describe(self) -> Text {
  if @systems.is_empty() { return "none" }
  @systems
    .map(system => if system.ring_count == 1 {
      "a ring of {system.atom_count}"
    } else {
      "{system.ring_count} joined rings of {system.atom_count} atoms in all"
    })
    .join(", ")
}
