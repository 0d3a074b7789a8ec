// The names from other books that are as good as the program's: what each one means, and what it
// may carry.
import ./prefix { Prefix }

// A book's `word` for a side group, and the program's `own` name for it. A word comes before any
// that it starts with. `aside` is what the explanation says that the group is also called.
//
// One that `takes_prefixes` is spelled from a stem, as the program's names are, and so may carry
// prefixes and numbers, as in 2-chloroethan-1-oyl. The others are fixed words that carry neither.
pub table BookName | word: Str    | own: Str            | takes_prefixes: Bool | aside: Str? {
  isopropyl        | "isopropyl"  | "1-methylethyl"     | false                | "isopropyl or propan-2-yl"
  isobutyl         | "isobutyl"   | "2-methylpropyl"    | false                | "isobutyl"
  sec_butyl        | "sec-butyl"  | "1-methylpropyl"    | false                | "sec-butyl or butan-2-yl"
  tert_butyl       | "tert-butyl" | "1,1-dimethylethyl" | false                | "tert-butyl"
  vinyloxy         | "vinyloxy"   | "ethenyloxy"        | false                | none
  allyloxy         | "allyloxy"   | "prop-2-enyloxy"    | false                | none
  benzyloxy        | "benzyloxy"  | "phenylmethoxy"     | false                | none
  vinyl            | "vinyl"      | "ethenyl"           | false                | "vinyl"
  allyl            | "allyl"      | "prop-2-enyl"       | false                | "allyl"
  benzyl           | "benzyl"     | "phenylmethyl"      | false                | "benzyl"
  ethanoyl         | "ethanoyl"   | "acetyl"            | true                 | "ethanoyl"
}

// Returns one of the program's prefixes with this name in it, or none if it's for another group.
pub fn BookName.in_place_of(self, prefix: Prefix) -> Prefix? {
  carried = try prefix.text.strip_suffix(@own)
  if carried.is_empty() { return Prefix(@word, :simple) }
  if @takes_prefixes { Prefix("{carried}{@word}", prefix.form) } else { none }
}

// A book's name for a whole molecule, and then the program's. These carry nothing.
pub const whole_names = Map<Text, Text>.of_pairs([
  ("acetone", "propan-2-one"),
  ("formaldehyde", "methanal"),
  ("acetaldehyde", "ethanal"),
  ("formic acid", "methanoic acid"),
  ("acetic acid", "ethanoic acid"),
  ("toluene", "methylbenzene"),
])
