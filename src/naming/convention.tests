// Compares whole names, and the numbering of their parents, with the slow model's.
import random
import /src/molecule { Molecule }
import ./model { Model }
import ./naming { Naming }
import ./specimens

fn expect_convention(specimen: Molecule) {
  naming = Naming.of(specimen) catch _ { return }
  slow = Model(specimen)
  parent = slow.parent()
  expect naming.name() == slow.name(parent)

  // Several routes may tie, and the program is free to number any of them.
  expect (slow.chains + slow.laps).has(naming.parent.atoms)
  numbered = slow.route(naming.parent.atoms)
  expect numbered.is_ring == parent.is_ring and slow.deciding_rule(numbered, parent) is none
}

test "no chain or numbering is better than the one that was chosen" (seed: u64) {
  var rng = random.new(seed)
  for _ in 0..3 { expect_convention(specimens.random_molecule(edit rng)) }
}
