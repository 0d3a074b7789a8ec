// Has the slow model name molecules as a student might, after any chain and in a book's spellings,
// and work out what the verdict should be.
import random { Rng }
import /src/molecule { Molecule }
import /src/naming/model { Model, Route }
import /src/naming/reach
import /src/naming/skeleton { Rule }
import /src/naming/specimens
import /src/smiles
import ./check { outcome_for }
import ./mistakes { Topic }

const book_names: List<(Text, Text)> = [
  ("1-methylethyl", "isopropyl"),
  ("2-methylpropyl", "isobutyl"),
  ("1-methylpropyl", "sec-butyl"),
  ("1,1-dimethylethyl", "tert-butyl"),
  ("ethenyl", "vinyl"),
  ("prop-2-enyl", "allyl"),
  ("phenylmethyl", "benzyl"),
  ("ethenyloxy", "vinyloxy"),
  ("prop-2-enyloxy", "allyloxy"),
  ("phenylmethoxy", "benzyloxy"),
  ("acetyl", "ethanoyl"),
]

const hubs: List<Str> = [
  "C1C(@)CCC(@)C1", "C1=CC(@)=CC(@)=C1", "OCC1C(@)CCC1@", "OCC(C(@)CO)C(@)CO", "OCC(@)CC(@)CO",
  "OCC(CO)C(C(@)CCCC)C(@)CCCC",
]

const book_arms: List<Str> = [
  "C(C)C", "CC(C)C", "C(C)CC", "C(C)(C)C", "C=C", "CC=C", "CC2=CC=CC=C2", "OC=C", "OCC=C",
  "OCC2=CC=CC=C2",
]

const arms: List<Str> = book_arms + ["C", "CC", "CCCC", "Cl", "I", "OC"]

// Picks a center, and puts a piece at each of its @ signs.
fn assembled(centers: [Str], pieces: [Str], edit rng: Rng) -> Molecule {
  var structure: Text = ""
  for char in centers[rng.below(centers.size)].chars {
    if char == '@' {
      structure += pieces[rng.below(pieces.size)]
    } else {
      structure.push_char(char)
    }
  }

  specimens.shuffled(smiles.read(structure), edit rng)
}

// Returns a molecule whose name may well turn on how a book alphabetizes its side groups.
fn bookish(edit rng: Rng) -> Molecule { assembled(hubs, arms, edit rng) }

fn any_molecule(edit rng: Rng) -> Molecule {
  match rng.below(3) {
    0 => bookish(edit rng)
    1 => specimens.closely_matched(edit rng)
    else => specimens.random_molecule(edit rng)
  }
}

// There's no word here for a side group that's attached by a triple bond.
fn can_be_spelled(route: Route) -> Bool { route.branches.all(branch => branch.bond.order < 3) }

// Half the time, this is one that ties with the winner on the first few rules.
fn any_route(slow: Model, edit rng: Rng) -> Route {
  winner = slow.parent().figures()
  tied = rng.below(2) * rng.below(10)
  routes = (slow.chains + slow.laps)
    .map(path => slow.route(path))
    .filter(route => can_be_spelled(route) and route.figures()[..tied] == winner[..tied])
  routes[rng.below(routes.size)]
}

// Returns the topic of the mistake in naming a molecule after this route, and how its words end.
fn expected_mistake(slow: Model, mine: Route) -> (Topic, Text)? {
  if mine.suffixes.is_empty() and not slow.present.is_empty() { return (:suffix, "you gave none.") }
  winner = slow.parent()
  if mine.is_ring != winner.is_ring { return (:ring_or_chain, "") }
  rule = try slow.deciding_rule(winner, mine)
  figures = slow.evidence(rule, winner, mine)
  (
    :rule(Rule.all[rule - 1]),
    "loses by rule {rule}, {Rule.all[rule - 1].statement}: your {figures}.",
  )
}

// Returns the topic of the mistake that was found.
fn check_parent(take slow: Model, mine: Route, known: [(Text, Text)]) -> Topic? {
  // Only the book names that the answer has can count, and an ether's is a name of its own.
  slow.book_names = Map.of_pairs(known)
  answer = slow.name(mine)
  slow.book_names.retain((_, book) => answer.count(book) > answer.count("{book}oxy"))
  if slow.name(mine) != answer { return none }

  outcome = outcome_for(answer, slow.specimen)
  (topic, ending) = expected_mistake(slow, mine) else {
    expect (answer, check.heading(outcome)) == (answer, "Right")
    return none
  }

  :wrong_name(mistake, parent) = outcome else panic("{answer} gets {check.reason(outcome)}")
  expect (answer, mistake.topic) == (answer, topic) and mistake.text.ends_with(ending)
  expect slow.name(slow.route(parent.atoms)) == answer
    and (slow.chains + slow.laps).has(parent.atoms)
  topic
}

fn check_any_parent(edit rng: Rng) -> Topic? {
  drawn = any_molecule(edit rng)
  if reach.expected_obstacle(drawn) is not none { return none }
  slow = Model(drawn)
  mine = any_route(slow, edit rng)
  check_parent(slow, mine, book_names.filter(_ => rng.below(3) > 0))
}

// Checks the name after each chain that ties with the parent until rule 10.
fn check_finalists(structure: Str) {
  drawn = smiles.read(structure)
  if reach.expected_obstacle(drawn) is not none { return }
  slow = Model(drawn)
  best = slow.parent().figures()
  for route in slow.chains.map(path => slow.route(path)) {
    if route.figures() == best { _ = check_parent(slow, route, book_names) }
  }
}

test "no book name changes how a rival's other groups are alphabetized" {
  set_time_limit(120s)
  (written, rivals, plain) = (each(book_arms), each(book_arms), each("Cl", "C"))
  check_finalists("OCC({plain})C({written})(C({rivals})CO)C({plain})CO")
}

test "ethanoyl is alphabetized as it's written, with or without something on it" {
  set_time_limit(120s)
  acyls = ["C(=O)C", "C(=O)CCl"]
  others = ["Br", "C(Cl)C", "CC", "C(=O)C", "C(=O)CCl", "C(=O)C(Cl)CC"]
  (acyl, first, second) = (each(acyls), each(others), each(others))
  check_finalists("OC(=O)C1({first})C({acyl})CCC1{second}")
  check_finalists("OC(=O)CC1({first})C({acyl})CCC1{second}")
  check_finalists("OC(=O)C({first})(C({acyl})CCCCC)C({second})CCCCC")
}

test "no name that the explanation gives for a side group is called a mistake" {
  group = each(book_arms + ["C(=O)C", "C=O", "C(=O)CC", "C2=CC=CC=C2"])
  drawn = smiles.read("OC(=O)C({group})C(=O)O")
  for step in (reach.name_if_covered(drawn) else panic("it has a name")).steps {
    aside = step.text.cut_text(", also called ").1 else continue
    for other in aside.cut(',').0.split_text(" or ") {
      answer = "2-({other})propanedioic acid"
      expected = if other.ends_with("-2-yl") { "Can't tell" } else { "Right" }
      expect (answer, check.heading(outcome_for(answer, drawn))) == (answer, expected)
    }
  }
}

test "a name after any chain or ring gets the first mistake that the model finds" (seed: u64) {
  var rng = random.new(seed)
  for _ in 0..2 { _ = check_any_parent(edit rng) }
}

// Without this, the generator could stop reaching a rule, and the test above would still pass.
test "those names meet every rule" {
  set_time_limit(120s)
  var rng = random.new(1), met = Set<Topic?>()
  for _ in 0..2500 { met.add(check_any_parent(edit rng)) }
  expect met.has(:suffix) and met.has(:ring_or_chain)
  expect Rule.all.filter(rule => not met.has(:rule(rule))) == []
}

test "a side group that's named after any route but the best is the mistake" (seed: u64) {
  var rng = random.new(seed)
  drawn = any_molecule(edit rng)
  if reach.expected_obstacle(drawn) is not none { return }
  var slow = Model(drawn)
  (parent, own) = (slow.parent(), slow.name(slow.parent()))
  for branch in parent.branches {
    routes = slow.side_routes(branch.from, branch.bond.to).filter(route => can_be_spelled(route))
    slow.forced_side = (branch.from, (rng.choice(routes) else continue).atoms)
    answer = slow.name(parent)
    outcome = outcome_for(answer, drawn)
    expect if answer == own {
      outcome is :right
    } else {
      outcome is :wrong_name(mistake, _) and mistake.topic == :side_group
    }
  }
}

test "the program's name is Right with its first ending's numbers before the stem" (seed: u64) {
  var rng = random.new(seed)
  drawn = any_molecule(edit rng)
  parts = (reach.name_if_covered(drawn) else return).parts
  prefixes = parts.filter(part => part.role is :substituents(_)).map(part => part.text).join("")
  (stem, some(rest)) = parts.map(part => part.text).join("")[prefixes.size..].cut('-') else return
  (locants, some(ending)) = rest.cut('-') else panic("a word follows the numbers")
  answer = "{prefixes}{if prefixes.is_empty() { "" } else { "-" }}{locants}-{stem}{ending}"
  expect (answer, check.heading(outcome_for(answer, drawn))) == (answer, "Right")
}

// These put groups side by side, with and without numbers, on a parent and on a side group.
const bracket_hubs: List<Str> = [
  "C(@)@", "OC(@)@", "C1=CC=CC=C1@", "OC1C(@)CCC1@", "OCC(CO)C(@)@", "OC(=O)C1CC1C(@)@",
  "OC(=O)C(@)C(@)C(=O)O",
]

const bracket_arms: List<Str> = [
  "Cl", "OC", "OCCCCC", "OC=C", "OCC=C", "CC=C", "C2CC=CCC2", "OC2CC2", "C(=O)C2CC2", "C(=O)C=C",
  "CCCCCCCCCC", "OCC(C)CCC",
]

test "brackets can be left out just where the help says" (seed: u64) {
  var rng = random.new(seed)
  for index in 0..10 {
    drawn = if index == 0 {
      any_molecule(edit rng)
    } else {
      assembled(bracket_hubs, bracket_arms, edit rng)
    }

    if reach.expected_obstacle(drawn) is not none { continue }
    var slow = Model(drawn)
    parent = slow.parent()
    slow.omission = :where_allowed
    allowed = slow.name(parent)
    expect (allowed, check.heading(outcome_for(allowed, drawn))) == (allowed, "Right")
    slow.omission = :everywhere
    careless = slow.name(parent)
    expect (careless, outcome_for(careless, drawn) is :right) == (careless, careless == allowed)
  }
}
