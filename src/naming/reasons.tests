// Compares each explanation with one that's worked out from the slow model.
import random
import /src/molecule { Molecule }
import /src/smiles
import ./explanation { Step }
import ./model { Kind, Model, Route, with_commas }
import ./reach
import ./skeleton { Rule }
import ./specimens

data Expected { text: Text, rival: Route? = none }

fn loss(slow: Model, subject: Str, parent: Route, rival: Route) -> Expected {
  rule = slow.deciding_rule(parent, rival) else panic("the rival lost")
  figures = slow.evidence(rule, parent, rival)
  Expected {
    text: "{subject} loses by rule {rule}, {Rule.all[rule - 1].statement}: its {figures}.",
    rival,
  }
}

fn title(kind: Kind) -> Text {
  if kind == :acid { "carboxylic acid" } else { kind.name }
}

fn group_text(present: [Kind]) -> Text {
  match present.map(kind => title(kind)) {
    [] => "There's no group here that takes a suffix."
    [only] => "The principal group, which gives the suffix, is the {only}."
    [first, ..] => {
      others = present[1..].map(kind => "the {title(kind)}").join(" and ")
      "The {first} outranks {others}, so it's the principal group and gives the suffix."
    }
  }
}

fn described(route: Route) -> Text {
  if route.is_benzene { return "benzene ring" }
  plural = if route.atoms.size == 1 { "" } else { "s" }
  "{if route.is_ring { "ring" } else { "chain" }} of {route.atoms.size} carbon{plural}"
}

// Returns each chain that can't be made longer, but for the parent, with its better numbering.
fn other_chains(slow: Model, parent: Route) -> List<Route> {
  if parent.is_ring { return [] }
  unfinished = Set.of(slow.chains.map(path => copy path[..path.size - 1]))
  slow.chains
    .filter(path => path <= path.reversed() and path.sorted() != parent.atoms.sorted())
    .filter(path => not unfinished.has(path) and not unfinished.has(path.reversed()))
    .filter_map(path => slow.best([slow.route(path), slow.route(path.reversed())]))
}

fn ring_contest(parent: Route, ring: Route, chain: Route) -> Expected {
  rival = if parent.is_ring { chain } else { ring }
  owner = if parent.is_ring { "the ring's" } else { "the chain's" }
  sizes = "its {rival.atoms.size} against {owner} {parent.atoms.size}"
  reason: Text = if rival.suffixes.size < parent.suffixes.size {
    "it has fewer principal groups: its {rival.suffixes.size} against {owner} {parent.suffixes.size}"
  } else if not parent.is_ring {
    "it has fewer carbons than the chain: {sizes}"
  } else if chain.atoms.size <= ring.atoms.size {
    "it has no more carbons than the ring: {sizes}"
  } else {
    "only the ring has a multiple bond"
  }

  subject = if parent.is_ring { "The best chain" } else { "The ring" }
  Expected { text: "{subject} loses because {reason}.", rival }
}

fn numbering_contest(slow: Model, parent: Route) -> Expected {
  numberings: List<List<Size>> = if parent.is_ring { slow.laps } else { [parent.atoms.reversed()] }
  losers = numberings
    .map(path => slow.route(path))
    .filter(other => slow.deciding_rule(parent, other) is not none)
  rival = slow.best(losers)
    else return Expected { text: "Every way of numbering it gives the same name." }
  loss(
    slow,
    if parent.is_ring { "The next best numbering" } else { "Counting from the other end" },
    parent,
    rival,
  )
}

// Returns the steps that come before the spelling.
fn expected_choices(slow: Model, parent: Route) -> List<Expected> {
  others = other_chains(slow, parent)
  is_alone = others.is_empty() and (slow.laps.is_empty() or slow.chains.is_empty())
  remark = if is_alone { " There's no other to choose." } else { "" }
  var steps: List<Expected> = [
    Expected { text: group_text(slow.present) },
    Expected { text: "The parent is the numbered {described(parent)}.{remark}" },
  ]
  by_rule = others.group_by(other => slow.deciding_rule(parent, other))
  for rule in 1..=11 {
    rival = slow.best(by_rule.get(rule) else continue) else continue
    steps.push(loss(slow, "Another chain", parent, rival))
  }

  if by_rule.has(none) {
    steps.push(Expected { text: "Another chain ties on every rule, and gives the same name." })
  }

  if (slow.best_ring(), slow.best_chain()) is (some(ring), some(chain)) {
    steps.push(ring_contest(parent, ring, chain))
  }

  if parent.atoms.size > 1 { steps.push(numbering_contest(slow, parent)) }
  steps
}

fn on_carbons(locants: [Int]) -> Text { "C{with_commas(locants).replace(",", ", C")}" }

// Returns what each part of the name means, in order.
fn expected_meanings(slow: Model, parent: Route) -> List<Text> {
  var meanings = slow.cited(parent)
    .chunks_by(each => each.0)
    .map(same => "{same[0].0.text} on {on_carbons(same.map(each => each.1))}.")
  meanings.push("a {described(parent)}.")
  bonds = (
    parent.doubles.map(at => (at, "double")) + parent.triples.map(at => (at, "triple"))
  ).sorted()
    .map(
      ((
        at,
        kind,
      )) => "a {kind} bond from C{at} to C{if at == parent.atoms.size { 1 } else { at + 1 }}"
    )
  if not bonds.is_empty() {
    meanings.push("{bonds.join(", ")}.")
  } else if not parent.is_benzene {
    meanings.push("only single bonds within the parent.")
  }

  if slow.present.first() is some(kind) {
    meanings.push("the {title(kind)} at {on_carbons(parent.suffixes)}.")
  }

  meanings
}

// Returns the part of the name that a spelling step quotes, and what it means, less any aside.
fn quoted(step: Step) -> (Text, Text) {
  (part, some(meaning)) = step.text.trim_prefix("“").cut_text("” means ") else panic("{step.text}")
  (prefix, some(aside)) = meaning.cut_text(", also called ") else return (part, meaning)
  (part, prefix + (aside.cut(',').1 else ""))
}

fn expect_true_explanation(specimen: Molecule) {
  naming = reach.name_if_covered(specimen) else return
  slow = Model(specimen)
  parent = slow.parent()
  expected = expected_choices(slow, parent)
  choices = naming.steps.filter(step => step.heading != "Spelling")
  expect choices.map(step => step.text) == expected.map(step => step.text)

  // The rival that's numbered on the drawing has to be the one that the words are about.
  for index, step in choices {
    expect (step.rival is none) == (expected[index].rival is none)
    (some(shown), some(rival)) = (step.rival, expected[index].rival) else continue
    expect (if rival.is_ring { slow.laps } else { slow.chains }).has(shown.atoms)
    expect slow.deciding_rule(slow.route(shown.atoms), rival) is none
  }

  spelled = naming.steps[choices.size..].map(step => quoted(step))
  expect spelled.map(each => each.1) == expected_meanings(slow, parent)
  expect spelled.map(each => each.0).join("").replace("-", "") == naming.name().replace("-", "")
}

test "each step gives the rule that decided, with the right figures and rival" (seed: u64) {
  var rng = random.new(seed)
  expect_true_explanation(specimens.random_molecule(edit rng))
  expect_true_explanation(specimens.closely_matched(edit rng))
}

test "a side group that follows its number is spelled as it is in the name" {
  group = each("C", "OC", "C=C", "CC=C", "CCl", "C(C)(C)C", "OCCCCC", "C(=O)CCl", "C(CCl)OC(C)C")
  specimen = smiles.read("OC(=O)CC({group})C(CCCCCCCCCCCCCC)CC(=O)O")
  naming = reach.name_if_covered(specimen) else panic("it has a name")
  for step in naming.steps.filter(step => step.heading == "Numbers") {
    expect step.text.contains("rule 11")
    figure = step.text.cut_text("the winner's ").1 else panic("{step.text}")
    expect naming.name().contains(figure.trim_suffix("."))
  }
}

test "a ring's last bond leads back to C1" {
  expect_true_explanation(smiles.read("OC1C(O)CC(O)CC=1"))
}

test "routes that tie on every rule do give the same name" (seed: u64) {
  var rng = random.new(seed)
  specimen = specimens.closely_matched(edit rng)
  naming = reach.name_if_covered(specimen) else return
  slow = Model(specimen)
  parent = slow.route(naming.parent.atoms)
  for path in if parent.is_ring { slow.laps } else { slow.chains } {
    other = slow.route(path)
    if slow.deciding_rule(parent, other) is none { expect slow.name(other) == naming.name() }
  }
}
