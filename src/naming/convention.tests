// Compares whole names, and the numbering of their parents, with the slow model's.
import random
import /src/molecule { Molecule }
import /src/smiles
import ./model { Model, Route }
import ./reach
import ./specimens

fn expect_convention(specimen: Molecule) {
  naming = reach.name_if_covered(specimen) else return
  slow = Model(specimen)
  parent = slow.parent()
  expect naming.name() == slow.name(parent)

  // Several routes may tie, and the program is free to number any of them.
  expect (slow.chains + slow.laps).has(naming.parent.atoms)
  numbered = slow.route(naming.parent.atoms)
  expect numbered.is_ring == parent.is_ring and slow.deciding_rule(numbered, parent) is none
}

test "no chain or numbering is better than the one that was chosen" (seed: u64) {
  var rng = random.new(seed)
  for _ in 0..3 { expect_convention(specimens.random_molecule(edit rng)) }
}

test "the same holds where the chains are closely matched" (seed: u64) {
  var rng = random.new(seed)
  for _ in 0..2 { expect_convention(specimens.closely_matched(edit rng)) }
}

test "side groups that differ only in a number past 9 are ordered by its value" {
  expect_convention(smiles.read("OC(=O)C(CC(C)CCCCCCCCCC)(CCCCCCCCCC(C)CC)C(=O)O"))
}

// Returns the rules by which the best of these routes beats the others.
fn deciding_rules(slow: Model, routes: [Route]) -> List<Int> {
  winner = slow.best(routes) else return []
  routes.filter_map(other => slow.deciding_rule(winner, other))
}

// Without this, the generator could stop reaching a rule, and the tests above would still pass.
test "every rule decides some parent, and some side group if it can" {
  set_time_limit(120s)
  var rng = random.new(1), in_parents = Set<Int>(), in_side_groups = Set<Int>()
  for _ in 0..500 {
    specimen = specimens.closely_matched(edit rng)
    expect_convention(specimen)
    slow = Model(specimen)
    parent = slow.parent()
    rivals = if parent.is_ring { slow.laps } else { slow.chains }
    in_parents.extend(deciding_rules(slow, rivals.map(path => slow.route(path))))
    for branch in parent.branches {
      in_side_groups.extend(deciding_rules(slow, slow.side_routes(branch.from, branch.bond.to)))
    }
  }

  expect in_parents.keys().sorted() == [1, 2, 3, 4, 5, 6, 7, 8, 9, 10, 11]

  // Rules 1 and 5 are about the suffix, which a side group doesn't have.
  expect in_side_groups.keys().sorted() == [2, 3, 4, 6, 7, 8, 9, 10, 11]
}
