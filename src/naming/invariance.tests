// The same molecule gets the same name, and different molecules get different names.
import random
import /src/molecule { Molecule }
import /src/smiles
import ./naming { Naming }
import ./specimens

fn outcome(specimen: Molecule) -> Text {
  (Naming.of(specimen) catch obstacle { return obstacle.message() }).name()
}

test "the order in which a molecule was drawn never changes its name" (seed: u64) {
  var rng = random.new(seed)
  for _ in 0..5 {
    specimen = specimens.random_molecule(edit rng)
    expect outcome(specimens.shuffled(specimen, edit rng)) == outcome(specimen)
  }
}

// Starts from the first molecule of a family. Returns how many names there are for each size, where
// the next size is made by every way of attaching a carbon or putting one into a single bond.
fn family_sizes(first: Str, generations: Int) -> List<Int> {
  var family: List<Molecule> = [smiles.read(first)], counts: List<Int> = [1]
  for _ in 1..generations {
    var by_name = Map<Text, Molecule>()
    for member in family {
      for grown in with_one_more_carbon(member) { by_name[Naming.of(grown).name()] = grown }
    }

    family = by_name.values()
    counts.push(family.size)
  }

  counts
}

fn with_one_more_carbon(member: Molecule) -> List<Molecule> {
  var found = List<Molecule>()
  for id, atom in member.atoms {
    if atom.element != :carbon { continue }
    if specimens.has_room(member, id, 1) {
      found.push(specimens.attached(member, id, 1, smiles.read("C")))
    }

    for bond in atom.bonds {
      if bond.order == 1 and id < bond.to { found.push(with_carbon_between(member, id, bond.to)) }
    }
  }

  found
}

fn with_carbon_between(member: Molecule, a: Size, b: Size) -> Molecule {
  var grown = Molecule.new()
  for atom in member.atoms { grown.add_atom(atom.element) }
  middle = grown.add_atom(:carbon)
  for id, atom in member.atoms {
    for bond in atom.bonds {
      if id < bond.to and (id, bond.to) != (a, b) { grown.add_bond(id, bond.to, bond.order) }
    }
  }

  grown.add_bond(a, middle, 1)
  grown.add_bond(middle, b, 1)
  grown
}

// Too many names would mean that a molecule has two, and too few that two molecules share one. The
// counts are the published ones: OEIS A000602, A000598, A000631 and A036671.
test "there are exactly as many names as isomers" {
  expect family_sizes("C", 11) == [1, 1, 1, 2, 3, 5, 9, 18, 35, 75, 159]
  expect family_sizes("CO", 8) == [1, 1, 2, 4, 8, 17, 39, 89]
  expect family_sizes("C=C", 7) == [1, 1, 3, 5, 13, 27, 66]
  expect family_sizes("C1CC1", 7) == [1, 2, 5, 12, 29, 73, 185]
}
