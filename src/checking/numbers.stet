// Puts back the numbers that a name leaves out, and checks that its carbons have room for what the
// numbers put on them.
import /src/molecule { Element }
import /src/naming/scope { max_atoms }
import ./doubts { Doubt }
import ./fingerprint
import ./structure { Structure }
import ./typing { hyphenated }
import ./written { Backbone, Ending, Side }

pub type Flaw =
  | no_such_carbon(Int)
  | bond_past_end(Int)
  | bond_given_twice(Int)
  | overbonded(locant: Int, bonds: Int)

// `side_group` is the one that has the flaw, and is none for the parent.
pub data Impossible { flaw: Flaw, is_ring: Bool, size: Int, side_group: Text? }

pub fn Impossible.message(self) -> Text {
  owner: Text = if @side_group is some(text) { "the side group “{text}”" } else { "your parent" }
  extent = "{owner} is a {if @is_ring { "ring" } else { "chain" }} of {@size.with_noun("carbon", "carbons")}"
  match @flaw {
    :no_such_carbon(locant) => "There's no C{locant}, since {extent}."
    :bond_past_end(locant) =>
      "There's no C{locant + 1} for the bond from C{locant}, since {extent}."
    :bond_given_twice(locant) =>
      "C{locant} of {owner} would have too many bonds to the next carbon."
    :overbonded(locant, bonds) =>
      "C{locant} of {owner} would have {bonds} bonds, and carbon has only 4."
  }
}

// Afterward, every prefix and ending has as many locants as its count.
pub fn complete(edit parent: Backbone) {
  complete_backbone(
    edit parent,
    side_group: none,
    is_small: structure.atom_count(parent) <= max_atoms,
  )
}

// `is_small` says that the whole molecule is small enough to be built many times over.
fn complete_backbone(edit backbone: Backbone, side_group: Str?, is_small: Bool) {
  refuse_unclear_number(backbone)
  number_prefixes(edit backbone, is_parent: side_group is none)
  for edit ending in backbone.endings {
    if ending.locants.is_empty() {
      ending.locants = implied_locants(ending, backbone.shape == :chain, backbone.size)
    }
  }

  refuse_flaw(backbone, side_group)
  for edit mention in backbone.mentions {
    text = mention.side.text
    if edit mention.side.core is :carbons(inner) { complete_backbone(edit inner, text, is_small) }
  }

  index = backbone.endings.find_where(ending => ending.locants.size < ending.count) else return
  left_out = backbone.endings.sum(ending => ending.count - ending.locants.size)
  if left_out > 1 or backbone.endings[index].count > 1 { fail missing_from(backbone.base) }
  locant = left_out_locant(edit backbone, index, is_parent: side_group is none, is_small)
  backbone.endings[index].locants = [locant]
  refuse_flaw(backbone, side_group)
}

// This comes before any flaw, since the other prefixes may be meant for that group too.
fn refuse_unclear_number(backbone: Backbone) {
  for mention in backbone.mentions {
    if mention.locants.any(locant => not 1 <= locant <= backbone.size)
        and mention.may_own_its_numbers() {
      fail Doubt.unclear_number(hyphenated(mention.text))
    }
  }
}

fn missing_from(part: Str) -> Doubt { :missing_number(hyphenated(part)) }

// A prefix can do without its number just where the program's names do.
fn number_prefixes(edit backbone: Backbone, is_parent: Bool) {
  group_count = backbone.mentions.sum(mention => mention.count) + (backbone.suffix()?.count else 0)
  are_atoms_alike = if backbone.shape == :chain {
    backbone.size == 2
  } else {
    not backbone.endings.any(ending => ending.kind.is_bond())
  }

  needs_none = backbone.size == 1 or (is_parent and are_atoms_alike and group_count == 1)
  for edit mention in backbone.mentions {
    if needs_none and mention.locants.is_empty() { mention.locants = List.filled(mention.count, 1) }
    if mention.locants.size < mention.count { fail missing_from(mention.text) }
  }
}

// Returns the numbers that go without saying, even in the program's names, or else nothing.
fn implied_locants(ending: Ending, is_chain: Bool, size: Int) -> List<Int> {
  if ending.kind.is_joint() or size == 1 or (size == 2 and ending.kind.is_bond()) {
    return List.filled(ending.count, 1)
  }

  if not is_chain or ending.kind is not :acid | :aldehyde or ending.count > 2 { return [] }
  if ending.count == 1 { [1] } else { [1, size] }
}

// Returns the number that one of the endings has left out.
fn left_out_locant(edit backbone: Backbone, index: Size, is_parent: Bool, is_small: Bool) -> Int {
  var places = List<Int>()
  for locant in 1..=backbone.size {
    backbone.endings[index].locants = [locant]
    if flaw_in(backbone) is none { places.push(locant) }
  }

  if backbone.endings[index].kind == :ketone
      and places.any(at => is_between_carbons(backbone, at)) {
    places.retain(at => is_between_carbons(backbone, at))
  }

  // If there's no room anywhere, any number will show why.
  first = places.first() else return 1
  means_one = backbone.shape != :chain or is_chain_that_means_one(backbone)
  if places.size == 1 or (means_one and first == 1) { return first }
  if not is_small { fail missing_from(backbone.base) }
  wanted = fingerprint_with(edit backbone, index, first, is_parent)
  if places[1..].all(at => fingerprint_with(edit backbone, index, at, is_parent) == wanted) {
    return first
  }

  if means_one { 1 } else { fail missing_from(backbone.base) }
}

// These are ethanol, ethanamine, propene and propyne, with any prefixes.
fn is_chain_that_means_one(chain: Backbone) -> Bool {
  [only] = chain.endings else return false
  (chain.size, only.kind) is (2, :alcohol | :amine) | (3, :double_bond | :triple_bond)
}

// Says whether a C=O here would be a ketone, and not an aldehyde.
fn is_between_carbons(backbone: Backbone, locant: Int) -> Bool {
  backbone.shape != :chain
    or 1 < locant < backbone.size
    or backbone.mentions.any(
      mention => mention.locants.has(locant) and starts_with_carbon(mention.side)
    )
}

fn starts_with_carbon(side: Side) -> Bool {
  if side.links.last() is some(link) { return link == :carbonyl }
  side.core is not :simple(simple) or simple.element == :carbon
}

fn fingerprint_with(edit backbone: Backbone, index: Size, locant: Int, is_parent: Bool) -> Text {
  backbone.endings[index].locants = [locant]
  built = Structure.of(backbone)
  if is_parent { return fingerprint.of(built.molecule) }
  fingerprint.from_atom(built.molecule, built.parent.atoms[0])
}

fn refuse_flaw(backbone: Backbone, side_group: Str?) {
  flaw = flaw_in(backbone) else return
  fail Impossible {
    flaw,
    is_ring: backbone.shape != :chain,
    size: backbone.size,
    side_group: side_group.map(text => hyphenated(text)),
  }
}

// This looks only at the backbone's own carbons.
fn flaw_in(backbone: Backbone) -> Flaw? {
  size = backbone.size
  var bonds = List.filled(size, if backbone.shape == :benzene { 3 } else { 2 })
  if backbone.shape == :chain {
    bonds[0] -= 1
    bonds[size - 1] -= 1
  }

  for mention in backbone.mentions {
    for locant in mention.locants {
      if not 1 <= locant <= size { return :no_such_carbon(locant) }
      bonds[locant - 1] += mention.side.order()
    }
  }

  var multiple_bonds = List<Int>()
  for ending in backbone.endings {
    for locant in ending.locants {
      if not 1 <= locant <= size { return :no_such_carbon(locant) }
      bonds[locant - 1] += ending.kind.bonds
      if not ending.kind.is_bond() { continue }
      if locant > backbone.bond_count() { return :bond_past_end(locant) }
      if multiple_bonds.has(locant) { return :bond_given_twice(locant) }
      multiple_bonds.push(locant)
      bonds[locant % size] += ending.kind.bonds
    }
  }

  index = try bonds.find_where(count => count > Element.carbon.valence)
  :overbonded(index + 1, bonds[index])
}
