// The chains and rings that compete to be the base of a name, and the rules that choose among them.
import /src/molecule { AtomId }
import ./prefix { Prefix }

// A locant is an atom's number along a skeleton, counted from 1.
pub data Substituent { locant: Int, prefix: Prefix }

// Benzene's bonds are all alike however they're drawn, so it counts as having no double bonds.
pub type Shape = chain | ring | benzene

// A chain or a ring, with one way of numbering it.
pub data Skeleton {
  shape: Shape,
  // In the order of their locants.
  atoms: List<AtomId>,
  // Where the principal groups are. This is empty in a side group, which has no suffix.
  suffixes: List<Int> = [],
  // A bond has the locant of its first atom.
  double_bonds: List<Int> = [],
  triple_bonds: List<Int> = [],
  // In alphabetical order, and then by locant.
  substituents: List<Substituent> = [],
}

pub fn Skeleton.multiple_bonds(self) -> List<Int> { (@double_bonds + @triple_bonds).sorted() }

pub fn Skeleton.is_saturated(self) -> Bool { @double_bonds.is_empty() and @triple_bonds.is_empty() }

// The first rule that tells two skeletons apart decides between them.
pub table Rule        | statement: Str {
  most_suffixes       | "the most principal groups"
  most_multiple_bonds | "the most double and triple bonds"
  longest             | "the most carbons"
  most_double_bonds   | "the most double bonds"
  low_suffixes        | "the lowest numbers for principal groups"
  low_multiple_bonds  | "the lowest numbers for double and triple bonds"
  low_double_bonds    | "the lowest numbers for double bonds"
  most_substituents   | "the most substituents"
  low_substituents    | "the lowest numbers for substituents"
  alphabetical        | "the substituents that come first alphabetically"
  low_alphabetical    | "the lowest numbers in alphabetical order"
}

// The help and the explanation number the rules from 1.
pub fn Rule.number(self) -> Int { Int(self) + 1 }

// The lower score wins. Lists are compared at their first point of difference, as locants are.
pub fn Skeleton.score(self, rule: Rule) -> List<Int> {
  match rule {
    :most_suffixes => [-@suffixes.size]
    :most_multiple_bonds => [-(@double_bonds.size + @triple_bonds.size)]
    :longest => [-@atoms.size]
    :most_double_bonds => [-@double_bonds.size]
    :low_suffixes => @suffixes
    :low_multiple_bonds => @multiple_bonds()
    :low_double_bonds => @double_bonds
    :most_substituents => [-@substituents.size]
    :low_substituents => @substituents.map(each => each.locant).sorted()
    :alphabetical => @substituents.flat_map(each => each.prefix.sort_key)
    :low_alphabetical => @substituents.map(each => each.locant)
  }
}

// Returns the first rule that tells two skeletons apart. If none does, they're spelled the same.
pub fn deciding_rule(a: Skeleton, b: Skeleton) -> Rule? {
  Rule.all.first_where(rule => a.score(rule) != b.score(rule))
}

pub fn Skeleton.beats(self, other: Skeleton) -> Bool {
  claim if is_plainly_better(self, other) { result }
  claim if is_plainly_better(other, self) { not result }

  rule = deciding_rule(self, other) else return false
  @score(rule) < other.score(rule)
}

pub fn best(candidates: [Skeleton]) -> Skeleton? {
  claim (result is none) == candidates.is_empty()
  claim if result is some(winner) { candidates.has(winner) }
  claim if result is some(winner) {
    every other in candidates { not is_plainly_better(other, winner) }
  }

  if candidates.is_empty() { return none }
  var leader = 0
  for index, candidate in candidates {
    if candidate.beats(candidates[leader]) { leader = index }
  }

  candidates[leader]
}

// The first three rules, as a student would check them.
spec fn is_plainly_better(a: Skeleton, b: Skeleton) -> Bool {
  a_bonds = a.double_bonds.size + a.triple_bonds.size
  b_bonds = b.double_bonds.size + b.triple_bonds.size
  if a.suffixes.size != b.suffixes.size { return a.suffixes.size > b.suffixes.size }
  if a_bonds != b_bonds { return a_bonds > b_bonds }
  a.atoms.size > b.atoms.size
}

// How a ring fares against the best chain.
pub table RingOutcome      | is_ring_parent: Bool {
  ring_has_more_groups     | true
  chain_has_more_groups    | false
  ring_is_as_large         | true
  only_ring_is_unsaturated | true
  chain_is_larger          | false
}

pub fn ring_or_chain(ring: Skeleton, chain: Skeleton) -> RingOutcome {
  if ring.suffixes.size > chain.suffixes.size { return :ring_has_more_groups }
  if ring.suffixes.size < chain.suffixes.size { return :chain_has_more_groups }
  if ring.atoms.size >= chain.atoms.size { return :ring_is_as_large }
  if chain.is_saturated() and not ring.is_saturated() { return :only_ring_is_unsaturated }
  :chain_is_larger
}

// Chooses between the best numbering of the ring and the best chain, either of which may be
// missing.
pub fn parent_among(ring: Skeleton?, chain: Skeleton?) -> Skeleton? {
  claim result == ring or result == chain
  claim if ring is some(other) {
    result is some(parent) and parent.suffixes.size >= other.suffixes.size
  }

  claim if chain is some(other) {
    result is some(parent) and parent.suffixes.size >= other.suffixes.size
  }

  (some(the_ring), some(the_chain)) = (ring, chain) else return ring else chain
  if ring_or_chain(the_ring, the_chain).is_ring_parent { ring } else { chain }
}
