// The chains and rings that compete to be the base of a name, and the rules that choose among them.
import /src/molecule { AtomId }
import ./prefix { Prefix }

// A locant is an atom's number along a skeleton, counted from 1.
pub data Substituent { locant: Int, prefix: Prefix }

// Benzene's bonds are all alike however they're drawn, so it counts as having no double bonds.
pub type Shape = chain | ring | benzene

// A chain or a ring, with one way of numbering it.
pub data Skeleton {
  shape: Shape,
  // In the order of their locants.
  atoms: List<AtomId>,
  // Where the principal groups are. This is empty in a side group, which has no suffix.
  suffixes: List<Int> = [],
  // A bond has the locant of its first atom.
  double_bonds: List<Int> = [],
  triple_bonds: List<Int> = [],
  // In alphabetical order, and then by locant.
  substituents: List<Substituent> = [],
}

pub fn Skeleton.multiple_bonds(self) -> List<Int> {
  claim result.is_sorted() and is_permutation(result, @double_bonds + @triple_bonds)

  (@double_bonds + @triple_bonds).sorted()
}

pub fn Skeleton.is_saturated(self) -> Bool { @double_bonds.is_empty() and @triple_bonds.is_empty() }

// The first rule that tells two skeletons apart decides between them.
pub table Rule        | statement: Str {
  most_suffixes       | "the most principal groups"
  most_multiple_bonds | "the most double and triple bonds"
  longest             | "the most carbons"
  most_double_bonds   | "the most double bonds"
  low_suffixes        | "the lowest numbers for principal groups"
  low_multiple_bonds  | "the lowest numbers for double and triple bonds"
  low_double_bonds    | "the lowest numbers for double bonds"
  most_substituents   | "the most substituents"
  low_substituents    | "the lowest numbers for substituents"
  alphabetical        | "the substituents that come first alphabetically"
  low_alphabetical    | "the lowest numbers in alphabetical order"
}

// The help and the explanation number the rules from 1.
pub fn Rule.number(self) -> Int { Int(self) + 1 }

// The lower score wins. Lists are compared at their first point of difference, as locants are.
pub fn Skeleton.score(self, rule: Rule) -> List<Int> {
  match rule {
    :most_suffixes => [-@suffixes.size]
    :most_multiple_bonds => [-(@double_bonds.size + @triple_bonds.size)]
    :longest => [-@atoms.size]
    :most_double_bonds => [-@double_bonds.size]
    :low_suffixes => @suffixes
    :low_multiple_bonds => @multiple_bonds()
    :low_double_bonds => @double_bonds
    :most_substituents => [-@substituents.size]
    :low_substituents => @substituents.map(each => each.locant).sorted()
    :alphabetical => @substituents.flat_map(each => each.prefix.sort_key)
    :low_alphabetical => @substituents.map(each => each.locant)
  }
}

// Says whether the help's rule with this number, taken alone, prefers `a` to `b`. This repeats
// `score` and the order of `Rule` on purpose, so that a slip in either fails a proof.
pub spec fn prefers(number: Int, a: Skeleton, b: Skeleton) -> Bool {
  match number {
    1 => a.suffixes.size > b.suffixes.size
    2 => a.double_bonds.size + a.triple_bonds.size > b.double_bonds.size + b.triple_bonds.size
    3 => a.atoms.size > b.atoms.size
    4 => a.double_bonds.size > b.double_bonds.size
    5 => a.suffixes < b.suffixes
    6 => a.multiple_bonds() < b.multiple_bonds()
    7 => a.double_bonds < b.double_bonds
    8 => a.substituents.size > b.substituents.size
    9 => a.substituents.map(each => each.locant).sorted()
      < b.substituents.map(each => each.locant).sorted()
    10 => a.substituents.flat_map(each => each.prefix.sort_key)
      < b.substituents.flat_map(each => each.prefix.sort_key)
    11 => a.substituents.map(each => each.locant) < b.substituents.map(each => each.locant)
    else => false
  }
}

pub spec fn tie_before(number: Int, a: Skeleton, b: Skeleton) -> Bool {
  every earlier in 1..number { not prefers(earlier, a, b) and not prefers(earlier, b, a) }
}

pub spec fn wins_by(number: Int, a: Skeleton, b: Skeleton) -> Bool {
  prefers(number, a, b) and tie_before(number, a, b)
}

pub spec fn is_better(a: Skeleton, b: Skeleton) -> Bool {
  any number in 1..=11 { wins_by(number, a, b) }
}

// Returns the first rule that tells two skeletons apart. If none does, they're spelled the same.
pub fn deciding_rule(a: Skeleton, b: Skeleton) -> Rule? {
  claim match result {
    some(rule) => wins_by(rule.number(), a, b) or wins_by(rule.number(), b, a)
    none => tie_before(12, a, b)
  }

  Rule.all.first_where(rule => a.score(rule) != b.score(rule))
}

pub fn Skeleton.beats(self, other: Skeleton) -> Bool {
  claim result == is_better(self, other)

  rule = deciding_rule(self, other) else return false
  @score(rule) < other.score(rule)
}

proof fn rule_is_an_order(number: Int, a: Skeleton, b: Skeleton, c: Skeleton) {
  claim not (prefers(number, a, b) and prefers(number, b, a))
  claim if prefers(number, a, c) { prefers(number, a, b) or prefers(number, b, c) }
  claim if prefers(number, c, a) { prefers(number, c, b) or prefers(number, b, a) }
  claim if prefers(number, a, b) { prefers(number, a, c) or prefers(number, c, b) }
  claim if prefers(number, b, c) { prefers(number, b, a) or prefers(number, a, c) }
}

proof fn better_is_transitive(a: Skeleton, b: Skeleton, c: Skeleton) {
  claim if is_better(a, b) and is_better(b, c) { is_better(a, c) }

  prove every first in 1..=11 {
    every second in 1..=11 {
      if wins_by(first, a, b) and wins_by(second, b, c) { wins_by(min(first, second), a, c) }
    }
  } by {
    rule_is_an_order(min(first, second), a, b, c)
  }
}

pub spec fn is_best(winner: Skeleton, candidates: [Skeleton]) -> Bool {
  candidates.has(winner) and every other in candidates { not is_better(other, winner) }
}

pub fn best(candidates: [Skeleton]) -> Skeleton? {
  claim (result is none) == candidates.is_empty()
  claim if result is some(winner) { is_best(winner, candidates) }

  if candidates.is_empty() { return none }
  var leader = 0
  for index, candidate in candidates {
    invariant every other in candidates[..index] { not is_better(other, candidates[leader]) }

    prove every other in candidates[..index] {
      if is_better(candidate, candidates[leader]) { not is_better(other, candidate) }
    } by {
      better_is_transitive(other, candidate, candidates[leader])
    }

    if candidate.beats(candidates[leader]) { leader = index }
  }

  candidates[leader]
}

// How a ring fares against the best chain.
pub table RingOutcome      | is_ring_parent: Bool {
  ring_has_more_groups     | true
  chain_has_more_groups    | false
  ring_is_as_large         | true
  only_ring_is_unsaturated | true
  chain_is_larger          | false
}

// The help's words on a ring and a chain.
pub spec fn ring_wins(ring: Skeleton, chain: Skeleton) -> Bool {
  if ring.suffixes.size != chain.suffixes.size { return ring.suffixes.size > chain.suffixes.size }
  ring_bonds = ring.double_bonds.size + ring.triple_bonds.size
  chain_bonds = chain.double_bonds.size + chain.triple_bonds.size
  ring.atoms.size >= chain.atoms.size or (ring_bonds > 0 and chain_bonds == 0)
}

pub fn ring_or_chain(ring: Skeleton, chain: Skeleton) -> RingOutcome {
  claim result.is_ring_parent == ring_wins(ring, chain)

  if ring.suffixes.size > chain.suffixes.size { return :ring_has_more_groups }
  if ring.suffixes.size < chain.suffixes.size { return :chain_has_more_groups }
  if ring.atoms.size >= chain.atoms.size { return :ring_is_as_large }
  if chain.is_saturated() and not ring.is_saturated() { return :only_ring_is_unsaturated }
  :chain_is_larger
}

// Chooses between the best numbering of the ring and the best chain, either of which may be
// missing.
fn parent_among(ring: Skeleton?, chain: Skeleton?) -> Skeleton? {
  claim result == ring or result == chain
  claim if ring is some(other) {
    result is some(parent) and parent.suffixes.size >= other.suffixes.size
  }

  claim if chain is some(other) {
    result is some(parent) and parent.suffixes.size >= other.suffixes.size
  }

  claim if (ring, chain) is (some(a), some(b)) {
    result == if ring_wins(a, b) { ring } else { chain }
  }

  (some(the_ring), some(the_chain)) = (ring, chain) else return ring else chain
  if ring_or_chain(the_ring, the_chain).is_ring_parent { ring } else { chain }
}

// Says whether this is the parent that the help's rules choose, out of these numberings of the ring
// and these numbered chains.
pub spec fn is_parent(parent: Skeleton, laps: [Skeleton], chains: [Skeleton]) -> Bool {
  opaque

  if laps.is_empty() { return is_best(parent, chains) }
  if chains.is_empty() { return is_best(parent, laps) }
  any ring in laps {
    any chain in chains {
      is_best(ring, laps)
        and is_best(chain, chains)
        and parent == if ring_wins(ring, chain) { ring } else { chain }
    }
  }
}

pub fn choose_parent(laps: [Skeleton], chains: [Skeleton]) -> Skeleton? {
  claim match result {
    some(parent) => is_parent(parent, laps, chains)
    none => laps.is_empty() and chains.is_empty()
  }

  // The first claim covers this, but `is_parent` is opaque. Without this, `Naming.of` needs a long
  // search to prove what `explanation.explain` requires.
  claim if result is some(parent) { is_best(parent, laps) or is_best(parent, chains) }

  // However the rules fall, the name's suffix covers as many principal groups as it could.
  claim if result is some(parent) {
    every other in laps + chains { other.suffixes.size <= parent.suffixes.size }
  }

  (ring, chain) = (best(laps), best(chains))

  // This names the pair that `is_parent` asks for, which saves the prover a long search.
  prove if (ring, chain) is (some(a), some(b)) {
    if ring_wins(a, b) { is_parent(a, laps, chains) } else { is_parent(b, laps, chains) }
  }

  parent_among(ring, chain)
}
