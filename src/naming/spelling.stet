// Turns a numbered skeleton into words.
import /src/molecule { Order }
import ./groups { Group }
import ./prefix { Form, Prefix }
import ./skeleton { Skeleton }
import ./words

// All of the substituents that share a prefix, as in 2,3-dimethyl.
pub data Citation { prefix: Prefix, locants: List<Int> }

pub type Role = substituents(Citation) | stem | bonds | suffix(Group)

// A name is its parts, joined.
pub data Part { text: Text, role: Role }

pub fn joined(parts: [Part]) -> Text { parts.map(part => part.text).join("") }

pub fn locant_list(locants: [Int]) -> Text { locants.map(locant => "{locant}").join(",") }

fn citations(skeleton: Skeleton) -> List<Citation> {
  var found = Map<Text, Citation>()
  for each in skeleton.substituents {
    found.get_or_insert(each.prefix.text, Citation { prefix: each.prefix, locants: [] }).locants
      .push(each.locant)
  }

  found.values()
}

// With no locant between two prefixes, the first could be read as part of the second.
pub fn could_merge(index: Int, prefix: Prefix) -> Bool { index > 0 and prefix.form != :halogen }

// `index` is how many other prefixes come before it.
pub fn Citation.spelled(self, index: Int, shows_locants: Bool) -> Text {
  word = @prefix.multiplied(@locants.size, not shows_locants and could_merge(index, @prefix))
  if shows_locants { "{locant_list(@locants)}-{word}" } else { word }
}

fn prefix_parts(skeleton: Skeleton, shows_locants: Bool) -> List<Part> {
  var parts = List<Part>()
  for index, citation in citations(skeleton) {
    hyphen = if shows_locants and index > 0 { "-" } else { "" }
    text = "{hyphen}{citation.spelled(index, shows_locants)}"
    parts.push(Part { text, role: :substituents(citation) })
  }

  parts
}

// Returns an ending such as -1,3-diene, or just diene.
fn counted(word: Str, locants: [Int], shows_locants: Bool) -> Text {
  numbers = if shows_locants { "-{locant_list(locants)}-" } else { "" }
  multiplier = words.multiplier(locants.size)

  // It's tetrol and tetrone, but tetraene.
  is_elided = word.starts_with("a") or word.starts_with("o")
  "{numbers}{if is_elided { multiplier.trim_suffix("a") } else { multiplier[..] }}{word}"
}

// Drops the vowel at the end of `text` if `next` starts with one, as in hex-1-en-3-yne. `count` is
// how many groups `next` stands for. The vowel stays before a multiplier, even octa or icosa.
fn elided(text: Str, next: Str, count: Int = 1) -> Text {
  is_before_vowel =
    next.bytes.first_where(byte => byte.is_letter()) is some('a' | 'e' | 'i' | 'o' | 'y')
  if is_before_vowel and count == 1 { text.trim_suffix("e") } else { text }
}

// Returns what follows the stem, such as ane or a-1,3-diene.
fn bond_ending(skeleton: Skeleton, shows_locants: Bool) -> Text {
  doubles = skeleton.double_bonds
  triples = skeleton.triple_bonds
  if skeleton.is_saturated() { return "ane" }
  ene = if doubles.is_empty() { "" } else { counted("ene", doubles, shows_locants) }
  yne = if triples.is_empty() { "" } else { counted("yne", triples, shows_locants) }
  first_count = if doubles.is_empty() { triples.size } else { doubles.size }
  "{if first_count > 1 { "a" } else { "" }}{elided(ene, yne, triples.size)}{yne}"
}

fn group_count(parent: Skeleton) -> Int { parent.substituents.size + parent.suffixes.size }

// A locant says nothing if there's one atom, or if there's one group and every atom is alike.
fn needs_group_locants(parent: Skeleton) -> Bool {
  are_atoms_alike = if parent.shape == :chain {
    parent.atoms.size == 2
  } else {
    parent.is_saturated()
  }

  parent.atoms.size > 1 and not (are_atoms_alike and group_count(parent) == 1)
}

// Ethene's double bond has only one place to be, and so has propene's or cyclohexene's while
// nothing is attached.
fn needs_bond_locants(parent: Skeleton) -> Bool {
  is_bare = group_count(parent) == 0 and parent.multiple_bonds().size == 1
  parent.atoms.size > 2 and not (is_bare and (parent.atoms.size == 3 or parent.shape == :ring))
}

// On a chain, a terminal group needs no locant, since it can only be at an end.
fn suffix(parent: Skeleton, group: Group) -> Text {
  if parent.shape != :chain {
    return counted(group.ring_suffix, parent.suffixes, needs_group_locants(parent))
  }

  counted(group.suffix, parent.suffixes, needs_group_locants(parent) and not group.is_terminal)
}

fn stem(skeleton: Skeleton) -> Text {
  match skeleton.shape {
    :chain => words.stem(skeleton.atoms.size)
    :ring => "cyclo{words.stem(skeleton.atoms.size)}"
    :benzene => "benzene"
  }
}

// The stem and suffix of the traditional name for benzene with one principal group.
table benzene_with(group: Group) -> (Str, Str)? {
  :acid     => ("benz", "oic acid")
  :aldehyde => ("benz", "aldehyde")
  :ketone   => none
  :alcohol  => ("phen", "ol")
  :amine    => ("anil", "ine")
}

// Returns the parts of the name that follow its prefixes.
pub fn base_parts(parent: Skeleton, principal: Group?) -> List<Part> {
  var parts: List<Part> = [Part { text: stem(parent), role: :stem }]
  if parent.shape != :benzene {
    parts.push(Part { text: bond_ending(parent, needs_bond_locants(parent)), role: :bonds })
  }

  group = principal else return parts
  if parent.shape == :benzene
      and parent.suffixes.size == 1
      and benzene_with(group) is some((start, end)) {
    return [Part { text: start, role: :stem }, Part { text: end, role: :suffix(group) }]
  }

  ending = suffix(parent, group)
  edit last = parts[parts.size - 1]
  last.text = elided(last.text, ending, parent.suffixes.size)
  parts + [Part { text: ending, role: :suffix(group) }]
}

pub fn parent_name(parent: Skeleton, principal: Group?) -> List<Part> {
  prefix_parts(parent, needs_group_locants(parent)) + base_parts(parent, principal)
}

fn form_of(side: Skeleton) -> Form {
  if not side.substituents.is_empty() { return :compound }
  if not side.is_saturated() and side.atoms.size > 2 { return :numbered }
  if side.atoms.size >= 10 { :long } else { :simple }
}

// Names a side group that's attached by its first atom, with a bond of this order.
pub fn side_group(side: Skeleton, order: Order) -> Prefix {
  // A chain that reaches a triple bond always carries on along it.
  require order < 3

  if side.substituents.find_where(each => each.locant == 1 and each.prefix.text == "oxo")
      is some(oxo) {
    var rest = copy side
    _ = rest.substituents.remove(oxo)
    return acyl_group(rest)
  }

  prefixes = joined(prefix_parts(side, shows_locants: side.atoms.size > 1))
  if side.shape == :benzene { return Prefix("{prefixes}phenyl", form_of(side)) }
  bonds = if side.is_saturated() {
    ""
  } else {
    bond_ending(side, shows_locants: side.atoms.size > 2)
  }

  ending = if order == 2 { "ylidene" } else { "yl" }
  Prefix("{prefixes}{stem(side)}{elided(bonds, ending)}{ending}", form_of(side))
}

// Names a side group that's attached by the carbon of a C=O, given without that oxygen.
fn acyl_group(side: Skeleton) -> Prefix {
  length = side.atoms.size
  if length == 1 {
    other = side.substituents.first() else return Prefix("formyl", :simple)
    if other.prefix.text.strip_suffix("phenyl") is some(prefixes) {
      return Prefix("{prefixes}benzoyl", other.prefix.form)
    }

    return other.prefix.extended("carbonyl")
  }

  bonds = elided(bond_ending(side, shows_locants: true), "oyl")
  base: Text = if length == 2 { "acetyl" } else { "{words.stem(length)}{bonds}oyl" }
  Prefix(joined(prefix_parts(side, shows_locants: true)) + base, form_of(side))
}

// Names an ether's oxygen together with the group beyond it. The four shortest and phenyl are
// contracted, as in methoxy.
pub fn alkoxy_group(side: Skeleton) -> Prefix {
  beyond = side_group(side, order: 1)
  is_short_alkyl = side.shape == :chain and side.is_saturated() and side.atoms.size <= 4
  if not is_short_alkyl and side.shape != :benzene { return beyond.extended("oxy") }
  Prefix("{beyond.text.trim_suffix("yl")}oxy", beyond.form)
}
