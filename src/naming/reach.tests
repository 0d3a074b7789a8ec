// A slow model of what the help says isn't named. It finds pieces, rings and chains in its own way,
// since the proofs take those as given.
import random
import /src/molecule { AtomId, Molecule }
import /src/smiles
import ./model { Kind }
import ./naming { Naming }
import ./scope { Obstacle, Reason }
import ./specimens

// Returns the atoms that can be reached from `start` by steps that are allowed.
fn reached(specimen: Molecule, start: AtomId, allows: fn(AtomId, AtomId) -> Bool) -> List<AtomId> {
  var found: List<AtomId> = [start], done = 0
  while done < found.size {
    from = found[done]
    for bond in specimen.atoms[from].bonds {
      if allows(from, bond.to) { found.push_unique(bond.to) }
    }

    done += 1
  }

  found
}

fn is_in_ring(specimen: Molecule, id: AtomId) -> Bool {
  specimen.atoms[id].bonds.any(bond => {
    reached(specimen, bond.to, (from, to) => (from, to) != (bond.to, id)).has(id)
  })
}

// Returns an atom's bonds as a chemist would read them, such as "=O" and "-OH".
fn surroundings(specimen: Molecule, id: AtomId) -> List<Text> {
  specimen.atoms[id].bonds.map(
    bond => "{["-", "=", "#"][bond.order - 1]}{specimen.atoms[bond.to].label()}"
  )
}

// Returns the atoms of one kind that share a branched chain with two or more others.
fn crowded(specimen: Molecule, carbons: [AtomId], kind: Kind) -> List<AtomId> {
  members = carbons.filter(id => model.groups_at(specimen, id).has(kind))
  members.filter(
    id => reached(specimen, id, (_, to) => carbons.has(to)).count(each => members.has(each)) >= 3
  )
}

pub fn expected_obstacle(specimen: Molecule) -> Obstacle? {
  atoms = specimen.atoms
  ids = List.filled_by(atoms.size, id => AtomId(id))
  overbonded = ids.filter(id => atoms[id].label().ends_with("!"))
  if not overbonded.is_empty() { return Obstacle { reason: :overbonded, atoms: overbonded } }
  if reached(specimen, 0, (_, _) => true).size < atoms.size {
    return Obstacle { reason: :separate_pieces }
  }

  carbons = ids.filter(id => atoms[id].element == :carbon)
  if carbons.is_empty() { return Obstacle { reason: :no_carbon } }
  if atoms.size > 100 { return Obstacle { reason: :too_large } }

  bond_count = atoms.sum(atom => atom.bonds.size) / 2
  ring = ids.filter(id => bond_count >= atoms.size and is_in_ring(specimen, id))
  around = ids.map(id => surroundings(specimen, id))
  carbonyls = carbons.filter(id => around[id].has("=O"))
  nitrogens = ids.filter(id => atoms[id].element == :nitrogen)
  chain_carbons = carbons.filter(id => not ring.has(id))
  has_acid = carbons.any(id => model.groups_at(specimen, id).has(:acid))
  findings: List<(Reason, List<AtomId>)> = [
    (:several_rings, ring.filter(_ => bond_count > atoms.size)),
    (:heterocycle, ring.filter(id => not carbons.has(id))),
    (
      :heteroatom_bond,
      ids.filter(
        id => atoms[id].bonds.any(bond => not carbons.has(id) and not carbons.has(bond.to))
      ),
    ),
    (:ketene, carbonyls.filter(id => around[id].count(each => each.starts_with("=")) == 2)),
    (
      :carbonate,
      carbonyls.filter(id => atoms[id].bonds.count(bond => not carbons.has(bond.to)) == 3),
    ),
    (:ester, carbonyls.filter(id => around[id].has("-O"))),
    (
      :acid_halide,
      carbonyls.filter(id => around[id].any(each => each is "-F" | "-Cl" | "-Br" | "-I")),
    ),
    (:amide, carbonyls.filter(id => around[id].any(each => each.starts_with("-N")))),
    (:nitrile, nitrogens.filter(id => around[id].any(each => each.starts_with("#")))),
    (:imine, nitrogens.filter(id => around[id].any(each => each.starts_with("=")))),
    (:substituted_amine, nitrogens.filter(id => atoms[id].label() != "NH₂")),
    (:many_acids, crowded(specimen, chain_carbons, :acid)),
    (:many_aldehydes, crowded(specimen, chain_carbons, :aldehyde).filter(_ => not has_acid)),
  ]
  (reason, at_fault) = try findings.first_where(finding => not finding.1.is_empty())
  Obstacle { reason, atoms: at_fault }
}

// Names a molecule. It returns none only where the help says that there's no name, and then the
// program has to give the same reason and mark the same atoms.
pub fn name_if_covered(specimen: Molecule) -> Naming? {
  expected = expected_obstacle(specimen)
  found = Naming.of(specimen) catch obstacle {
    expect obstacle == expected
    return none
  }

  expect expected is none
  found
}

test "any structure is named, or else refused for the help's first reason" (seed: u64) {
  var rng = random.new(seed)
  for _ in 0..5 { _ = name_if_covered(specimens.unruly(edit rng)) }
}

// Without this, the generator could stop reaching a reason, and the test above would still pass.
test "the random structures meet every reason" {
  var rng = random.new(1), met = Set<Reason?>()
  for _ in 0..2000 {
    specimen = specimens.unruly(edit rng)
    _ = name_if_covered(specimen)
    met.add(expected_obstacle(specimen)?.reason)
  }

  expect met.has(none)
  expect Reason.all.filter(reason => not met.has(reason)) == [:too_large]
}

test "the limit on size counts every element" {
  expect name_if_covered(smiles.read("C(F)".repeat(50))) is not none
  expect name_if_covered(smiles.read("C(F)".repeat(50) + "O")) is none
}

test "three groups are too many only on one chain, and only as the suffix" {
  for (structure, name) in [
    ("OC(=O)C(C=O)(C=O)C=O", "2,2-diformyl-3-oxopropanoic acid"),
    ("OC(=O)COC(C(=O)O)C(=O)O", "2-(carboxymethoxy)propanedioic acid"),
    ("O=CCC1CC1C(C=O)C=O", "2-[2-(2-oxoethyl)cyclopropyl]propanedial"),
  ] {
    expect name_if_covered(smiles.read(structure))?.name() == name
  }
}
