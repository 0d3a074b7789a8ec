// Every name that's given has to lead back to the molecule that it was given for.
import random
import /src/molecule { Molecule, Order }
import /src/smiles
import ./reach
import ./reader
import ./specimens

// Returns none if the help says that the molecule isn't named.
fn checked_name(specimen: Molecule) -> Text? {
  name = (try reach.name_if_covered(specimen)).name()
  if not reader.describes(name, specimen) { panic("{name} is some other molecule") }
  name
}

test "the reader tells isomers apart" {
  expect reader.describes("2-methylpentane", smiles.read("CCCC(C)C"))
  expect not reader.describes("3-methylpentane", smiles.read("CCCC(C)C"))
  expect not reader.describes("but-1-ene", smiles.read("CC=CC"))
  expect not reader.describes("1,3-dichlorobenzene", smiles.read("ClC1=CC=C(Cl)C=C1"))
  expect not reader.describes("ethoxyethane", smiles.read("COCCC"))
}

test "the name of a random molecule leads back to it" (seed: u64) {
  var rng = random.new(seed)
  for _ in 0..3 { _ = checked_name(specimens.random_molecule(edit rng)) }
}

test "most random molecules do get a name" {
  var rng = random.new(1)
  expect List
      .filled_by(200, _ => checked_name(specimens.random_molecule(edit rng)))
      .count(name => name is not none)
    > 150
}

// Checks every molecule that can be made by attaching this many more atoms, at or after `first`.
// Returns how many were named.
fn check_all_grown_from(start: Molecule, first: Size, extra_atoms: Int) -> Int {
  var named = if checked_name(start) is none { 0 } else { 1 }
  if extra_atoms == 0 { return named }
  for id in first..start.atoms.size {
    for (order, symbol) in additions {
      if not specimens.has_room(start, id, order) { continue }
      grown = specimens.attached(start, id, order, smiles.read(symbol))
      named += check_all_grown_from(grown, id, extra_atoms - 1)
    }
  }

  named
}

const additions: List<(Order, Text)> = [
  (1, "C"),
  (2, "C"),
  (3, "C"),
  (1, "O"),
  (2, "O"),
  (1, "N"),
  (2, "N"),
  (3, "N"),
  (1, "Cl"),
]

// This includes esters, peroxides and the rest, so it also shows that none of them slips through.
test "every small molecule is refused or has a name that leads back to it" {
  set_time_limit(120s)
  expect check_all_grown_from(smiles.read("C"), 0, 4) > 1000
  expect check_all_grown_from(smiles.read("C1CC1"), 0, 3) > 1000
  expect check_all_grown_from(smiles.read("C1=CC=CC=C1"), 0, 3) > 1000
}
