// Says why a molecule has its name, from the same skeletons and rules that chose it.
import /src/molecule { AtomId }
import ./book_names { BookName }
import ./groups { Group }
import ./skeleton { Rule, Skeleton }
import ./spelling { Part, locant_list }

// A step that compares the parent with another skeleton has that one as its `rival`.
pub data Step { heading: Text, text: Text, rival: Skeleton? = none }

fn described(subject: Skeleton) -> Text {
  carbons = subject.atoms.size.with_noun("carbon", "carbons")
  match subject.shape {
    :chain => "chain of {carbons}"
    :ring => "ring of {carbons}"
    :benzene => "benzene ring"
  }
}

// Returns what a rule looks at in a skeleton, up to the first difference from another.
fn measure(rule: Rule, subject: Skeleton, other: Skeleton) -> Text {
  match rule {
    :most_suffixes | :most_multiple_bonds | :longest | :most_double_bonds | :most_substituents => {
      "{-subject.score(rule)[0]}"
    }
    :low_suffixes | :low_multiple_bonds | :low_double_bonds | :low_substituents => {
      locant_list(subject.score(rule))
    }
    :alphabetical | :low_alphabetical => {
      for index, each in subject.substituents {
        counterpart = other.substituents[index]
        if each.prefix != counterpart.prefix { return each.prefix.text }
        if rule == :low_alphabetical and each.locant != counterpart.locant {
          return "{each.locant}-{each.prefix.multiplied(1, needs_brackets: false)}"
        }
      }

      panic("the rule tells the skeletons apart")
    }
  }
}

// `whose` goes before the loser's figure, as "its" does.
pub fn defeat(rule: Rule, winner: Skeleton, loser: Skeleton, whose: Str = "its") -> Text {
  // The rule that's given is the first that tells them apart, and it favors the winner.
  proved require skeleton.wins_by(rule.number(), winner, loser)

  evidence =
    "{whose} {measure(rule, loser, winner)} against the winner's {measure(rule, winner, loser)}"
  "loses by rule {rule.number()}, {rule.statement}: {evidence}."
}

fn group_step(present: [Group]) -> Step {
  principal = present.first()
    else return Step { heading: "Group", text: "There's no group here that takes a suffix." }

  if present.size == 1 {
    return Step {
      heading: "Group",
      text: "The principal group, which gives the suffix, is the {principal.title}.",
    }
  }

  others = present[1..].map(group => group.title).join(" and the ")
  Step {
    heading: "Group",
    text: "The {principal.title} outranks the {others}, so it's the principal group and gives the suffix.",
  }
}

pub fn ring_step(ring: Skeleton, chain: Skeleton) -> Step {
  outcome = skeleton.ring_or_chain(ring, chain)
  (winner, loser) = if outcome.is_ring_parent { (ring, chain) } else { (chain, ring) }
  against = if outcome.is_ring_parent { "against the ring's" } else { "against the chain's" }
  sizes = "its {loser.atoms.size} {against} {winner.atoms.size}"
  reason: Text = match outcome {
    :ring_has_more_groups | :chain_has_more_groups => {
      "it has fewer principal groups: its {loser.suffixes.size} {against} {winner.suffixes.size}"
    }
    :ring_is_as_large => "it has no more carbons than the ring: {sizes}"
    :only_ring_is_unsaturated => "only the ring has a multiple bond"
    :chain_is_larger => "it has fewer carbons than the chain: {sizes}"
  }

  subject = if outcome.is_ring_parent { "The best chain" } else { "The ring" }
  Step { heading: "Rival", text: "{subject} loses because {reason}.", rival: loser }
}

// Returns each chain but the parent, with its better numbering.
fn other_chains(parent: Skeleton, chains: [Skeleton]) -> List<Skeleton> {
  claim every other in result { chains.has(other) }

  var by_atoms = Map<List<AtomId>, Skeleton>()
  for chain in chains {
    invariant every _, kept in by_atoms { chains.has(kept) }

    edit kept = by_atoms.get_or_insert(chain.atoms.sorted(), chain)
    if chain.beats(kept) { kept = chain }
  }

  by_atoms.swap_remove(parent.atoms.sorted())
  prove every _, kept in by_atoms { chains.has(kept) }
  by_atoms.values()
}

// There's a step for each rule that knocked out a chain, which shows the best that it knocked out.
fn chain_steps(parent: Skeleton, others: [Skeleton]) -> List<Step> {
  proved require every other in others { not skeleton.is_better(other, parent) }

  var steps = List<Step>()
  by_rule = others.group_by(other => skeleton.deciding_rule(parent, other))
  for rule in Rule.all {
    rival = skeleton.best(by_rule.get(rule) else continue) else panic("a group isn't empty")
    steps.push(Step {
      heading: "Rival",
      text: "Another chain {defeat(rule, parent, rival)}",
      rival,
    })
  }

  if by_rule.has(none) {
    steps.push(Step {
      heading: "Tie",
      text: "Another chain ties on every rule, and gives the same name.",
    })
  }

  steps
}

// `numberings` are all of the ways to number the parent.
fn numbering_step(parent: Skeleton, numberings: [Skeleton]) -> Step {
  rival = skeleton.best(numberings.filter(other => parent.beats(other)))
    else return Step { heading: "Numbers", text: "Every way of numbering it gives the same name." }

  rule = skeleton.deciding_rule(parent, rival) else panic("the parent beats its rival")
  subject = if parent.shape == :chain {
    "Counting from the other end"
  } else {
    "The next best numbering"
  }

  Step { heading: "Numbers", text: "{subject} {defeat(rule, parent, rival)}", rival }
}

fn on_carbons(locants: [Int]) -> Text { locants.map(locant => "C{locant}").join(", ") }

// The names that a student may find for the same side group in another book.
fn other_name(prefix: Str) -> Str? {
  (try BookName.all.first_where(name => name.own == prefix)).aside
}

fn bonds_meaning(parent: Skeleton) -> Text {
  if parent.is_saturated() { return "only single bonds within the parent" }
  parent.multiple_bonds()
    .map(locant => {
      kind = if parent.double_bonds.has(locant) { "double" } else { "triple" }
      "a {kind} bond from C{locant} to C{locant % parent.atoms.size + 1}"
    })
    .join(", ")
}

fn part_step(part: Part, parent: Skeleton) -> Step {
  meaning: Text = match part.role {
    :substituents(citation) => {
      prefix = citation.prefix.text
      aside: Text = if other_name(prefix) is some(name) { ", also called {name}," } else { "" }
      "{prefix}{aside} on {on_carbons(citation.locants)}"
    }
    :stem => "a {described(parent)}"
    :bonds => bonds_meaning(parent)
    :suffix(group) => "the {group.title} at {on_carbons(parent.suffixes)}"
  }

  Step { heading: "Spelling", text: "“{part.text.trim_prefix("-")}” means {meaning}." }
}

// `present` has the molecule's groups from the highest priority down. `chains` and `laps` are all
// of the numbered chains and numberings of the ring that the parent was chosen from.
pub fn explain(
  parent: Skeleton,
  parts: [Part],
  present: [Group],
  chains: [Skeleton],
  laps: [Skeleton],
) -> List<Step> {
  proved require if parent.shape == :chain { skeleton.is_best(parent, chains) }

  others = if parent.shape == :chain { other_chains(parent, chains) } else { [] }
  is_unopposed = others.is_empty() and (laps.is_empty() or chains.is_empty())
  remark = if is_unopposed { " There's no other to choose." } else { "" }
  var steps: List<Step> = [
    group_step(present),
    Step { heading: "Parent", text: "The parent is the numbered {described(parent)}.{remark}" },
  ]
  steps.append(chain_steps(parent, others))
  if (skeleton.best(laps), skeleton.best(chains)) is (some(ring), some(chain)) {
    steps.push(ring_step(ring, chain))
  }

  if parent.atoms.size > 1 {
    atoms = parent.atoms.sorted()
    numberings = if parent.shape == :chain {
      chains.filter(chain => chain.atoms.sorted() == atoms)
    } else {
      copy laps
    }

    steps.push(numbering_step(parent, numberings))
  }

  steps + parts.map(part => part_step(part, parent))
}
