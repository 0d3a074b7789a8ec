// The names from other books that are as good as the program's.
import /src/naming/prefix { Prefix }
import ./typing
import ./written { Backbone, Side }

// Each side group's name in a book, and then the program's. A word comes before any that it starts
// with.
pub const side_groups = Map<Text, Text>.of_pairs([
  ("isopropyl", "1-methylethyl"),
  ("isobutyl", "2-methylpropyl"),
  ("sec-butyl", "1-methylpropyl"),
  ("tert-butyl", "1,1-dimethylethyl"),
  ("vinyloxy", "ethenyloxy"),
  ("allyloxy", "prop-2-enyloxy"),
  ("benzyloxy", "phenylmethoxy"),
  ("vinyl", "ethenyl"),
  ("allyl", "prop-2-enyl"),
  ("benzyl", "phenylmethyl"),
  ("ethanoyl", "acetyl"),
])

// These can't take prefixes.
pub const whole_names = Map<Text, Text>.of_pairs([
  ("acetone", "propan-2-one"),
  ("formaldehyde", "methanal"),
  ("acetaldehyde", "ethanal"),
  ("formic acid", "methanoic acid"),
  ("acetic acid", "ethanoic acid"),
  ("toluene", "methylbenzene"),
])

// The same, as the parser sees them.
pub const bare_side_groups =
  Map.of_pairs(side_groups.map((book, own) => (bare(book), bare("({own})"))))

pub const bare_whole_names = Map.of_pairs(whole_names.map((book, own) => (bare(book), bare(own))))

fn bare(name: Str) -> Text { typing.Bare.of(name).text }

// Returns the book name that a side group was given. One with something added, such as
// isopropyloxy, has none.
pub fn name_of(side: Side) -> Text? {
  word = typing.outline(side.tail)
  side_groups.keys().first_where(book => typing.outline(book) == word)
}

// Returns a prefix for each book name that an answer uses, by the program's name for that group.
pub fn used_in(backbone: Backbone) -> Map<Text, Prefix> {
  var used = Map<Text, Prefix>()
  for mention in backbone.mentions {
    if name_of(mention.side) is some(book) { used[side_groups[book]] = Prefix(book, :simple) }
    :carbons(inner) = mention.side.core else continue
    for own, prefix in used_in(inner) { used[own] = prefix }
  }

  used
}
