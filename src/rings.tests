import ./smiles

fn described(text: Str) -> Text { find(smiles.read(text)).describe() }

test "single, separate, fused, spiro and bridged rings are told apart" {
  expect described("CC(C)CC") == "none"
  expect described("CC1CCCCC1") == "a ring of 6"
  expect described("C1CCCC1CC2CC2") == "a ring of 3, a ring of 5"
  expect described("C1CCC2CCCCC2C1") == "2 joined rings of 10 atoms in all"
  expect described("C1CC12CC2") == "2 joined rings of 5 atoms in all"
  expect described("C12C3C4C1C5C2C3C45") == "5 joined rings of 8 atoms in all"
}

expect find(smiles.read("C1CC1.CC.O")).piece_count == 3

type Few = Int where 0 <= it < 8

// Returns the lowest atom of each atom's piece, by spreading numbers until nothing changes.
fn piece_labels(bonds: [(Few, Few)]) -> List<Int> {
  var labels = List.filled_by(8, atom => atom)
  for _ in 0..8 {
    for (a, b) in bonds {
      lowest = min(labels[a], labels[b])
      labels[a] = lowest
      labels[b] = lowest
    }
  }

  labels
}

test "a bond is in a ring just when its atoms stay joined without it" (pairs: List<(Few, Few)>) {
  var graph = Molecule.new(), bonds = List<(Few, Few)>()
  for _ in 0..8 { graph.add_atom(:carbon) }
  for (a, b) in pairs {
    if a == b or bonds.has((a, b)) or bonds.has((b, a)) { continue }
    bonds.push((a, b))
    graph.add_bond(a, b, 1)
  }

  found = find(graph)
  expect found.piece_count == Set.of(piece_labels(bonds)).size
  expect found.count() == bonds.size - 8 + found.piece_count
  for (a, b) in bonds {
    without = piece_labels(bonds.filter(bond => bond != (a, b)))
    expect found.has_bond(a, b) == (without[a] == without[b])
  }
}
