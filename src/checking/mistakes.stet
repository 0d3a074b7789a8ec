// Finds the first mistake in an answer that describes the right molecule. It looks only at the
// molecule that was built from the answer, so it can't depend on how that was drawn.
import /src/naming/explanation
import /src/naming/groups { Group }
import /src/naming/prefix { Prefix }
import /src/naming/search { Search }
import /src/naming/skeleton { Rule, Skeleton }
import /src/naming/spelling { Citation }
import /src/rings
import ./books
import ./brackets
import ./structure { Branch, Placement, Structure }
import ./typing { Bare, hyphenated, outline }
import ./written { Backbone, Side }

// In the order that they're looked for.
pub type Topic = suffix | ring_or_chain | rule(Rule) | side_group | order | spelling

pub data Mistake { topic: Topic, text: Text }

// `parent` and `built` are what was made of the answer. The molecule has to be one that has a name.
pub fn first(answer: Str, parent: Backbone, built: Structure) -> Mistake? {
  found_rings = rings.find(built.molecule)
  principal = groups.principal(groups.find(built.molecule))
  var walk = Search(built.molecule, found_rings, books.used_in(parent))
  var mine = walk.skeleton(built.parent.atoms, attachment: none)
  if suffix_mistake(parent, mine, principal) is some(text) {
    return Mistake { topic: :suffix, text }
  }

  sides = judge_sides(edit walk, parent, built.parent)
  respell(edit mine, sides)
  parent_mistake(mine, respelled(walk.ring_numberings(), sides), respelled(walk.chains(), sides))
    else prefix_mistake(parent, sides)
    else ending_mistake(parent, mine, principal)
    else hyphen_mistake(answer)
}

fn suffix_mistake(parent: Backbone, mine: Skeleton, principal: Group?) -> Text? {
  group = try principal
  advice = "The {group.title} is the principal group, so it should be the suffix"
  suffix = parent.suffix() else return "{advice}, and you gave none."
  if suffix.kind.group is some(given) and given != group {
    return "{advice}, and not the {given.title}."
  }

  if mine.shape == :chain and suffix.kind is :carboxylic_acid | :carbaldehyde {
    return "The suffix “{group.ring_suffix}” is only for rings. A chain takes in that group's carbon, and ends in “{group.suffix}”."
  }

  if suffix.count == mine.suffixes.size { return none }
  "Every {group.title} on your parent belongs in the suffix. It has {mine.suffixes.size}, and your suffix counts {suffix.count}."
}

fn parent_mistake(mine: Skeleton, laps: [Skeleton], chains: [Skeleton]) -> Mistake? {
  (best_ring, best_chain) = (skeleton.best(laps), skeleton.best(chains))
  is_ring = mine.shape != :chain
  if (best_ring, best_chain) is (some(ring), some(chain))
      and skeleton.ring_or_chain(ring, chain).is_ring_parent != is_ring {
    subject = if is_ring { "A chain" } else { "The ring" }
    reason = explanation.ring_step(ring, chain).text
    return Mistake { topic: :ring_or_chain, text: "{subject} should be the parent. {reason}" }
  }

  winner = try if is_ring { best_ring } else { best_chain }
  rule = try losing_rule(mine, winner)
  is_right_parent =
    is_ring or chains.any(other => other.atoms == mine.atoms.reversed() and not winner.beats(other))
  subject = if is_right_parent { "Your numbering" } else { "Your chain" }
  Mistake { topic: :rule(rule), text: "{subject} {explanation.defeat(rule, winner, mine, "your")}" }
}

fn losing_rule(mine: Skeleton, winner: Skeleton) -> Rule? {
  claim match result {
    some(rule) => skeleton.wins_by(rule.number(), winner, mine)
    none => not skeleton.is_better(winner, mine)
  }

  if winner.beats(mine) { skeleton.deciding_rule(winner, mine) } else { none }
}

// One of the answer's side groups. `prefix` is its right name, with the book names that the answer
// has there, and `is_right` says whether that's what it has. `standard` is the search's name for
// the group, which differs if the answer uses a book's name in one place and the program's in
// another.
data Judged { prefix: Prefix, standard: Prefix, is_right: Bool }

// Alphabetizes a skeleton's substituents as the answer spells them.
fn respell(edit subject: Skeleton, sides: [Judged]) {
  if sides.all(side => side.prefix == side.standard) { return }
  for edit each in subject.substituents {
    if sides.first_where(side => side.standard == each.prefix) is some(side) {
      each.prefix = side.prefix
    }
  }

  subject.substituents.sort_by(each => (each.prefix.sort_key[..], each.locant))
}

fn respelled(take rivals: List<Skeleton>, sides: [Judged]) -> List<Skeleton> {
  for edit rival in rivals { respell(edit rival, sides) }
  rivals
}

fn judge_sides(edit walk: Search, backbone: Backbone, placement: Placement) -> List<Judged> {
  List.filled_by(backbone.mentions.size, index => {
    judge(edit walk, backbone.mentions[index].side, placement.branches[index])
  })
}

fn judge(edit walk: Search, side: Side, branch: Branch) -> Judged {
  standard = walk.prefix(branch.from, branch.bond)
  has_book_name = books.name_of(side) is not none
  if has_book_name and not side.has_prefixes() {
    return Judged { prefix: standard, standard, is_right: true }
  }

  expected = if has_book_name { standard } else { walk.systematic_prefix(branch.from, branch.bond) }

  is_right = outline(expected.text).ends_with(outline(side.tail)) and match side.core {
    :simple(_) => true
    :carbons(backbone) => is_well_made(edit walk, backbone, branch.placement)
  }

  is_respelled = is_right and letters(side.text) != letters(expected.text)
  prefix = if is_respelled { Prefix(hyphenated(side.text), expected.form) } else { expected }
  Judged { prefix, standard, is_right }
}

fn letters(text: Str) -> List<u8> { text.bytes.filter(byte => byte.is_letter()) }

// Says whether a side group has the right chain, numbers and prefixes.
fn is_well_made(edit walk: Search, backbone: Backbone, placement: Placement) -> Bool {
  anchor = placement.anchor else panic("a side group hangs from an atom")
  sides = judge_sides(edit walk, backbone, placement)
  var mine = walk.skeleton(placement.atoms, anchor)
  respell(edit mine, sides)
  rivals = respelled(walk.side_rivals(anchor, placement.atoms[0]), sides)
  winner = skeleton.best(rivals) else panic("a side group has at least its first atom")
  skeleton.deciding_rule(winner, mine) is none
    and prefix_mistake(backbone, sides) is none
    and has_ordered_endings(backbone)
}

fn prefix_mistake(backbone: Backbone, sides: [Judged]) -> Mistake? {
  side_group_mistake(backbone, sides)
    else order_mistake(sides)
    else citation_mistake(backbone, sides)
}

fn side_group_mistake(backbone: Backbone, sides: [Judged]) -> Mistake? {
  index = try sides.find_where(side => not side.is_right)
  given = hyphenated(backbone.mentions[index].side.text)
  Mistake {
    topic: :side_group,
    text: "Your side group “{given}” should be “{sides[index].prefix.text}”.",
  }
}

fn order_mistake(sides: [Judged]) -> Mistake? {
  for index in 1..sides.size {
    (earlier, later) = (sides[index - 1].prefix, sides[index].prefix)
    if later.sort_key < earlier.sort_key {
      return Mistake {
        topic: :order,
        text: "The prefixes are out of alphabetical order: “{later.text}” should come before “{earlier.text}”.",
      }
    }
  }

  none
}

// Each group has to be cited once, with its numbers in order and the right multiplier and brackets.
fn citation_mistake(backbone: Backbone, sides: [Judged]) -> Mistake? {
  mentions = backbone.mentions
  for index, mention in mentions {
    prefix = sides[index].prefix
    same = List
      .filled_by(sides.size, other => other)
      .filter(other => sides[other].standard == sides[index].standard)
    could_merge = backbone.size == 1 and spelling.could_merge(index, prefix)
    if same.size == 1
        and mention.locants.is_sorted()
        and brackets.are_right(mention, prefix.form, could_merge) {
      continue
    }

    given = same.map(other => hyphenated(mentions[other].text)).join("” and “")
    citation = Citation {
      prefix,
      locants: same.flat_map(other => mentions[other].locants).sorted(),
    }

    right = citation.spelled(index, shows_locants: backbone.size > 1 and mention.is_numbered())
    return Mistake {
      topic: :spelling,
      text: "Your “{given}” should be “{typing.with_italics_set_off(right)}”.",
    }
  }

  none
}

fn has_ordered_endings(backbone: Backbone) -> Bool {
  backbone.endings.all(ending => ending.locants.is_sorted())
}

fn ending_mistake(parent: Backbone, mine: Skeleton, principal: Group?) -> Mistake? {
  base = spelling.joined(spelling.base_parts(mine, principal))
  if outline(base) == outline(parent.base) and has_ordered_endings(parent) { return none }
  Mistake { topic: :spelling, text: "Your “{hyphenated(parent.base)}” should be “{base}”." }
}

fn hyphen_mistake(answer: Str) -> Mistake? {
  if typing.has_right_hyphens(answer) { return none }
  right = hyphenated(Bare.of(answer).text)
  Mistake {
    topic: :spelling,
    text: "Hyphens go just between numbers and words, so yours should be “{right}”.",
  }
}
