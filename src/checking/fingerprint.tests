import random
import /src/naming/model { Model }
import /src/naming/reach
import /src/naming/specimens
import /src/smiles

fn are_same(a: Str, b: Str) -> Bool { of(smiles.read(a)) == of(smiles.read(b)) }

test "isomers are told apart, and the two ways of drawing benzene aren't" {
  expect are_same("CC1=C(C)C=CC=C1", "CC1C(C)=CC=CC=1")
  expect not are_same("CC1=C(C)C=CC=CC=C1", "CC1C(C)=CC=CC=CC=1")
  expect not are_same("CC1=C(C)C=CC=C1", "CC1=CC(C)=CC=C1")
  expect not are_same("C1CC1C1CCCC1", "C1CCC1C1CCC1")
  expect not are_same("CCOCC", "COCCC")
}

test "a long row of rings doesn't take long" {
  expect are_same("C1CC1".repeat(33), "C1CC1".repeat(33))
}

test "molecules have the same fingerprint just when they have the same name" {
  var rng = random.new(1), by_name = Map<Text, Text>(), by_print = Map<Text, Text>()
  for _ in 0..1000 {
    specimen = specimens.closely_matched(edit rng)
    name = (reach.name_if_covered(specimen) else continue).name()
    print = of(specimen)
    expect of(specimens.shuffled(specimen, edit rng)) == print
    expect by_name.get_or_insert(name, print) == print
      and by_print.get_or_insert(print, name) == name
  }
}

test "any chain or ring is found again in a molecule that's redrawn" (seed: u64) {
  var rng = random.new(seed)
  specimen = specimens.closely_matched(edit rng)
  if reach.expected_obstacle(specimen) is not none { return }
  redrawn = specimens.shuffled(specimen, edit rng)
  (before, after) = (Model(specimen), Model(redrawn))
  routes = before.chains + before.laps
  route = routes[rng.below(routes.size)]
  found = counterpart(route, specimen, redrawn)
  expect (after.chains + after.laps).has(found)
  (ours, theirs) = (before.route(route), after.route(found))
  expect ours.figures() == theirs.figures() and before.cited(ours) == after.cited(theirs)
}
