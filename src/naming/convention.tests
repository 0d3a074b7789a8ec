// Compares the choice of parent with a slow model, which tries every path of carbons and is written
// from the convention's words. The alphabetical rules are left to the examples in naming.tests.
import random
import /src/molecule { AtomId, Molecule }
import ./naming { Naming }
import ./specimens

fn all_paths(specimen: Molecule, path: [AtomId]) -> List<List<AtomId>> {
  var found: List<List<AtomId>> = [copy path]
  for bond in specimen.atoms[path[path.size - 1]].bonds {
    if specimen.atoms[bond.to].element == :carbon and not path.has(bond.to) {
      found.append(all_paths(specimen, path + [bond.to]))
    }
  }

  found
}

fn order_between(specimen: Molecule, a: AtomId, b: AtomId) -> Int {
  specimen.atoms[a].bonds.first_where(bond => bond.to == b)?.order else 0
}

// Returns how many acid, aldehyde, ketone, alcohol and amine groups a carbon has.
fn groups_at(specimen: Molecule, carbon: AtomId) -> List<Int> {
  labels = specimen.atoms[carbon].bonds.map(bond => (bond.order, specimen.atoms[bond.to].label()))
  hydroxyls = labels.count(each => each == (1, "OH"))
  amines = labels.count(each => each == (1, "NH₂"))
  if not labels.has((2, "O")) { return [0, 0, 0, hydroxyls, amines] }
  if hydroxyls > 0 { return [1, 0, 0, 0, 0] }
  if specimen.atoms[carbon].label() == "C" { [0, 0, 1, 0, 0] } else { [0, 1, 0, 0, 0] }
}

// A lower key is a better parent. `principal` is a position in what `groups_at` returns.
fn key(specimen: Molecule, path: [AtomId], is_ring: Bool, principal: Int) -> List<List<Int>> {
  var groups = List<Int>(), multiples = List<Int>(), doubles = List<Int>(), others = List<Int>()
  for index, atom in path {
    outside = specimen.atoms[atom].bonds.filter(bond => not path.has(bond.to))
    count = if is_ring and principal < 2 {
      outside.count(bond => groups_at(specimen, bond.to)[principal] > 0)
    } else {
      groups_at(specimen, atom)[principal]
    }

    bonds_used = if principal == 0 and not is_ring { 2 * count } else { count }
    groups.grow_by(count, index + 1)
    others.grow_by(outside.size - bonds_used, index + 1)
    if index + 1 == path.size and not is_ring { break }
    order = order_between(specimen, atom, path[(index + 1) % path.size])
    if order > 1 { multiples.push(index + 1) }
    if order == 2 { doubles.push(index + 1) }
  }

  if is_ring
      and path.size == 6
      and multiples == doubles
      and (doubles == [1, 3, 5] or doubles == [2, 4, 6]) {
    (multiples, doubles) = ([], [])
  }

  [
    [-groups.size],
    [-multiples.size],
    [-path.size],
    [-doubles.size],
    groups,
    multiples,
    doubles,
    [-others.size],
    others,
  ]
}

fn best_key(specimen: Molecule) -> (Int, List<List<Int>>) {
  carbons = List
    .filled_by(specimen.atoms.size, id => id)
    .filter(id => specimen.atoms[id].element == :carbon)
  principal =
    [0, 1, 2, 3].first_where(kind => carbons.any(id => groups_at(specimen, id)[kind] > 0)) else 4
  paths = carbons.flat_map(id => all_paths(specimen, [id]))
  laps = paths.filter(
    path => path.size > 2 and order_between(specimen, path[0], path[path.size - 1]) > 0
  )
  chains = paths.filter(path => not laps.any(lap => path.any(id => lap.has(id))))
  best_ring = laps.map(lap => key(specimen, lap, true, principal)).min()
  best_chain = chains.map(path => key(specimen, path, false, principal)).min()
  (some(ring), some(chain)) = (best_ring, best_chain)
    else return (principal, best_ring else best_chain else panic("there's a carbon"))

  is_ring_parent = if ring[0] != chain[0] {
    ring[0] < chain[0]
  } else {
    ring[2] <= chain[2] or (ring[1] != [0] and chain[1] == [0])
  }

  (principal, if is_ring_parent { ring } else { chain })
}

test "no chain or numbering is better than the one that was chosen" (seed: u64) {
  var rng = random.new(seed)
  for _ in 0..3 {
    specimen = specimens.random_molecule(edit rng)
    parent = (Naming.of(specimen) catch _ { continue }).parent
    (principal, best) = best_key(specimen)
    expect key(specimen, parent.atoms, parent.shape != :chain, principal) == best
  }
}
