// A name as it was written, whether or not that follows the convention. Each Str is a piece of the
// bare answer.
import /src/molecule { Element, Order }
import /src/naming/groups { Group }
import /src/naming/prefix { Form }
import /src/naming/skeleton { Shape }

// What can follow a stem. `bonds` is how many of its carbon's spare bonds it takes, which for an
// aldehyde includes the hydrogen's.
pub table Kind    | word: Str        | bonds: Int | group: Group? {
  double_bond     | "en"             | 1          | none
  triple_bond     | "yn"             | 2          | none
  acid            | "oicacid"        | 3          | :acid
  aldehyde        | "al"             | 3          | :aldehyde
  ketone          | "one"            | 2          | :ketone
  alcohol         | "ol"             | 1          | :alcohol
  amine           | "amine"          | 1          | :amine
  carboxylic_acid | "carboxylicacid" | 1          | :acid
  carbaldehyde    | "carbaldehyde"   | 1          | :aldehyde
  ylidene         | "ylidene"        | 2          | none
  yl              | "yl"             | 1          | none
  oyl             | "oyl"            | 3          | none
}

pub fn Kind.is_bond(self) -> Bool { self is :double_bond | :triple_bond }

// Says whether this is how a side group is attached.
pub fn Kind.is_joint(self) -> Bool { self is :ylidene | :yl | :oyl }

// Such as 1,3-diene. There may be fewer locants than the count.
pub data Ending { kind: Kind, count: Int = 1, locants: List<Int> = [], text: Str = "" }

// A side group is numbered from where it's attached, so the 2 of propan-2-yl has no meaning here.
pub fn Ending.has_stray_number(self) -> Bool { @kind.is_joint() and @locants is not [] | [1] }

// A parent, or the chain or ring of a side group. `base` is what follows its prefixes.
pub data Backbone {
  shape: Shape,
  size: Int,
  endings: List<Ending> = [],
  mentions: List<Mention> = [],
  base: Str = "",
}

// Counts the bonds between the backbone's own carbons.
pub fn Backbone.bond_count(self) -> Int {
  if @shape == :chain { @size - 1 } else { @size }
}

pub fn Backbone.suffix(self) -> read Ending? {
  @endings.first_where(ending => ending.kind.group is not none)
}

// The prefixes that have no chain or ring of their own.
pub table Simple | element: Element | order: Order {
  fluoro         | :fluorine        | 1
  chloro         | :chlorine        | 1
  bromo          | :bromine         | 1
  iodo           | :iodine          | 1
  amino          | :nitrogen        | 1
  hydroxy        | :oxygen          | 1
  oxo            | :oxygen          | 2
  carboxy        | :carbon          | 1
}

pub type Core = simple(Simple) | carbons(Backbone)

// What a side group can be attached through.
pub type Link = oxy | carbonyl

// `links` lead from the core toward the parent. `tail` is the part of `text` after any prefixes.
pub data Side {
  core: Core,
  links: List<Link> = [],
  // Whether the core came from a word that can't be given prefixes or numbers, as in isopropyloxy.
  has_fixed_core: Bool = false,
  // The form that it's written in, as far as its multiplier goes. That's simple or compound.
  form: Form = :simple,
  text: Str = "",
  tail: Str = "",
}

pub fn Side.has_prefixes(self) -> Bool {
  @core is :carbons(backbone) and not backbone.mentions.is_empty()
}

pub fn Side.has_number(self) -> Bool { @text.bytes.any(byte => byte.is_digit()) }

// Adds a link that's written out in full, which makes a compound word such as pentyloxy. An oxy
// does that only if it's joined straight to a carbon's word, so not in aminooxy or (pentyl)oxy.
pub fn Side.add_link(edit self, link: Link, is_after_bracket: Bool) {
  is_on_carbon = if @links.last() is some(last) { last == :carbonyl } else { @core is :carbons(_) }
  is_compound = link == :carbonyl or (is_on_carbon and not is_after_bracket) or @has_prefixes()
  @form = if is_compound { :compound } else { :simple }
  @links.push(link)
}

// Returns the order of the bond that attaches the side group.
pub fn Side.order(self) -> Order {
  match @core {
    :simple(simple) => simple.order
    :carbons(backbone) => if backbone.endings.any(ending => ending.kind == :ylidene) {
      2
    } else {
      1
    }
  }
}

// One prefix with its numbers and its multiplier, such as 2,3-dimethyl. There may be fewer
// locants than the count.
pub data Mention {
  locants: List<Int>,
  count: Int,
  multiplier: Str,
  is_bracketed: Bool,
  side: Side,
  text: Str,
}

// Says whether the answer gave it any locants.
pub fn Mention.is_numbered(self) -> Bool { @text.bytes.first() is some('0'..='9') }

// Says whether its locants could be meant for its own double or triple bonds, as the 3 of
// 3-cyclohexenyl could.
pub fn Mention.may_own_its_numbers(self) -> Bool {
  if @text.contains("(") or @side.has_fixed_core { return false }
  @side.core is :carbons(backbone)
    and backbone.endings.any(ending => ending.kind.is_bond() and ending.locants.is_empty())
}
