// Builds the molecule that a name describes, as a student would. It shares no code or word list
// with the program's naming, so that it can check it.
import scan { Scanner }
import /src/molecule { AtomId, Element, Molecule, Order }

pub const multipliers = [
  "", "di", "tri", "tetra", "penta", "hexa", "hepta", "octa", "nona", "deca", "undeca", "dodeca",
  "trideca", "tetradeca", "pentadeca", "hexadeca", "heptadeca", "octadeca", "nonadeca", "icosa",
  "henicosa", "docosa", "tricosa", "tetracosa", "pentacosa", "hexacosa", "heptacosa", "octacosa",
  "nonacosa", "triaconta", "hentriaconta", "dotriaconta", "tritriaconta", "tetratriaconta",
  "pentatriaconta", "hexatriaconta", "heptatriaconta", "octatriaconta", "nonatriaconta",
  "tetraconta",
]

const traditional = Map<Text, Text>.of_pairs([
  ("phenol", "benzenol"),
  ("aniline", "benzenamine"),
  ("benzoic acid", "benzenecarboxylic acid"),
  ("benzaldehyde", "benzenecarbaldehyde"),
  ("phenyl", "benzenyl"),
  ("phenoxy", "benzenoxy"),
  ("benzoyl", "benzenecarbonyl"),
  ("acetyl", "ethanoyl"),
  ("formyl", "methanoyl"),
])

const single_atoms = Map<Text, Element>.of_pairs([
  ("fluoro", :fluorine),
  ("chloro", :chlorine),
  ("bromo", :bromine),
  ("iodo", :iodine),
  ("amino", :nitrogen),
  ("hydroxy", :oxygen),
  ("oxo", :oxygen),
])

const endings = [
  "ol", "amine", "one", "al", "oic acid", "carbaldehyde", "carboxylic acid", "yl", "ylidene", "oxy",
  "oyl", "carbonyl",
]

// What's left of a name after its prefixes.
data Base {
  size: Int,
  is_ring: Bool,
  is_benzene: Bool = false,
  doubles: List<Int> = [],
  triples: List<Int> = [],
  ending: Text = "",
  ending_locants: List<Int> = [],
}

fn eat_locants(edit input: Scanner) -> List<Int> {
  _ = input.eat("-")
  text = input.eat_while(ascii_set("0123456789,"))
  if text.is_empty() { return [] }
  expect input.eat("-")
  text.split(',').map(digits => digits.to_int() else panic("a locant is a number"))
}

// Reads something like -1,3-dien. Where the locants are left out, they're all 1.
fn eat_counted(edit input: Scanner, word: Str) -> List<Int> {
  var ahead = copy input
  locants = eat_locants(edit ahead)
  for count in if locants.is_empty() {
    [1, 2, 3, 4].map(n => n)
  } else {
    [locants.size].map(n => n)
  } {
    multiplier = multipliers[count - 1]
    if ahead.eat("{multiplier}{word}") or ahead.eat("{multiplier.trim_suffix("a")}{word}") {
      input = ahead
      return if locants.is_empty() { List.filled(count, 1) } else { locants }
    }
  }

  []
}

fn eat_stem(edit input: Scanner) -> Int? {
  for size in reverse 1..=multipliers.size {
    if input.eat(
      ["meth", "eth", "prop", "but"].get(size - 1) else multipliers[size - 1].trim_suffix("a")
    ) {
      return size
    }
  }

  none
}

// Returns none unless the whole text is a base.
fn parse_base(text: Str) -> Base? {
  var input = scan.new(traditional.get(text) else text)
  var base = Base { size: 6, is_ring: true, is_benzene: true }
  if not input.eat("benzen") {
    is_ring = input.eat("cyclo")
    base = Base { size: try eat_stem(edit input), is_ring }
    if not input.eat("an") {
      _ = input.eat("a")
      base.doubles = eat_counted(edit input, "en")
      if not base.doubles.is_empty() { _ = input.eat("e") }
      base.triples = eat_counted(edit input, "yn")
    }
  }

  _ = input.eat("e")
  if input.is_at_end() { return base }
  for ending in endings {
    var ahead = copy input
    ending_locants = eat_counted(edit ahead, ending)
    if ahead.is_at_end() { return Base { ..base, ending, ending_locants } }
  }

  none
}

fn is_simple_prefix(text: Str) -> Bool {
  single_atoms.has(text)
    or text == "carboxy"
    or parse_base(text)?.ending is some("yl" | "ylidene" | "oxy" | "oyl" | "carbonyl")
}

// Returns the size of the bracketed text that this starts with, or none if it doesn't.
fn bracket_size(text: Str) -> Int? {
  var depth = 0
  for index, byte in text.bytes {
    if byte is '(' | '[' | '{' { depth += 1 }
    if depth == 0 { return none }
    if byte is ')' | ']' | '}' { depth -= 1 }
    if depth == 0 { return index + 1 }
  }

  none
}

// Splits the first prefix from the rest of a name, and returns its locants too.
fn first_prefix(text: Str) -> (List<Int>, Text, Text) {
  var input = scan.new(text)
  given = eat_locants(edit input)
  for count in if given.is_empty() { [1, 2, 3, 4].map(n => n) } else { [given.size].map(n => n) } {
    locants = if given.is_empty() { List.filled(count, 1) } else { given }
    plain = multipliers[count - 1]
    for multiplier in [
      "{plain}",
      if count == 2 { "bis" } else if count == 3 { "tris" } else { "{plain}kis" },
    ] {
      rest = text[input.offset()..].strip_prefix(multiplier) else continue
      if bracket_size(rest) is some(end) { return (locants, rest[1..end - 1], rest[end..]) }
      for end in reverse 1..=min(rest.size, 24) {
        if is_simple_prefix(rest[..end]) { return (locants, rest[..end], rest[end..]) }
      }
    }
  }

  panic("can't read {text}")
}

// `benzene_start` is the locant of benzene's first double bond, which a name doesn't give.
type Builder { built: Molecule, benzene_start: Int, needs_order: Bool }

fn Builder.grow(edit self, from: AtomId, element: Element, order: Order) -> ignorable AtomId {
  atom = @built.add_atom(element)
  @built.add_bond(from, atom, order)
  atom
}

fn Builder.grow_carbonyl(edit self, from: AtomId) -> ignorable AtomId {
  carbon = @grow(from, :carbon, 1)
  @grow(carbon, :oxygen, 2)
  carbon
}

fn Builder.add_prefix(edit self, text: Str, at: AtomId) {
  if single_atoms.get(text) is some(element) {
    @grow(at, element, if text == "oxo" { 2 } else { 1 })
  } else if text == "carboxy" {
    @grow(@grow_carbonyl(at), :oxygen, 1)
  } else if linked_group(text, "oxy") is some(inner) {
    @add_prefix(inner, @grow(at, :oxygen, 1))
  } else if linked_group(text, "carbonyl") is some(inner) {
    @add_prefix(inner, @grow_carbonyl(at))
  } else {
    @add_named(text, at)
  }
}

// Returns pentyl for pentyloxy, and 2-methylpentyl for (2-methylpentyl)oxy.
fn linked_group(text: Str, link: Str) -> Str? {
  inner = try text.strip_suffix(link)
  if bracket_size(inner) == inner.size { return inner[1..inner.size - 1] }
  if inner.ends_with("yl") or inner == "carboxy" { inner } else { none }
}

fn Builder.add_skeleton(edit self, base: Base) -> List<AtomId> {
  atoms = List.filled_by(base.size, _ => @built.add_atom(:carbon))
  bond_count = if base.is_ring { base.size } else { base.size - 1 }
  expect (base.doubles + base.triples).all(locant => 1 <= locant <= bond_count)
  for locant in 1..=bond_count {
    is_double = base.doubles.has(locant) or (base.is_benzene and locant % 2 == @benzene_start % 2)
    order: Order = if base.triples.has(locant) { 3 } else if is_double { 2 } else { 1 }
    @built.add_bond(atoms[locant - 1], atoms[locant % base.size], order)
  }

  atoms
}

// Adds a whole molecule, or a side group if there's an atom to attach it to.
fn Builder.add_named(edit self, name: Str, attachment: AtomId?) {
  var rest: Text = name, prefixes = List<(List<Int>, Text)>()
  while parse_base(rest) is none {
    (locants, text, after) = first_prefix(rest)
    prefixes.push((locants, text))
    rest = after
  }

  letters = prefixes.map(((_, text)) => text.bytes.filter(byte => byte.is_letter()))
  expect letters.is_sorted() or not @needs_order
  base = parse_base(rest) else panic("the loop found a base")
  atoms = @add_skeleton(base)
  for (locants, text) in prefixes {
    expect locants.is_sorted() or not @needs_order
    for locant in locants { @add_prefix(text, atoms[locant - 1]) }
  }

  for index, locant in base.ending_locants {
    // The second group of a dial or a dioic acid is at the far end.
    is_far_end = index == 1 and base.ending is "al" | "oic acid"
    atom = atoms[if is_far_end { base.size - 1 } else { locant - 1 }]
    if attachment is some(to) {
      @attach(base.ending, atom, to)
    } else {
      @add_suffix(base.ending, atom)
    }
  }
}

fn Builder.attach(edit self, ending: Str, atom: AtomId, to: AtomId) {
  match ending {
    "yl" => @built.add_bond(atom, to, 1)
    "ylidene" => @built.add_bond(atom, to, 2)
    "oxy" => @built.add_bond(atom, @grow(to, :oxygen, 1), 1)
    "carbonyl" => @built.add_bond(atom, @grow_carbonyl(to), 1)
    "oyl" => {
      @built.add_bond(atom, to, 1)
      @add_prefix("oxo", atom)
    }
    else => panic("a side group can't end in {ending}")
  }
}

fn Builder.add_suffix(edit self, ending: Str, atom: AtomId) {
  match ending {
    "ol" => @add_prefix("hydroxy", atom)
    "amine" => @add_prefix("amino", atom)
    "one" | "al" => @add_prefix("oxo", atom)
    "oic acid" => for text in ["oxo", "hydroxy"] { @add_prefix(text, atom) }
    "carbaldehyde" => @add_prefix("formyl", atom)
    "carboxylic acid" => @add_prefix("carboxy", atom)
    else => panic("a name can't end in {ending}")
  }
}

// Writes out every walk from the end of `path` that doesn't revisit an atom, and where one would.
fn walks(graph: Molecule, path: [AtomId]) -> Text {
  atom = graph.atoms[path[path.size - 1]]
  onward = atom.bonds.map(bond => match path.find(bond.to) {
    some(index) => "{bond.order}^{path.size - index}"
    none => "{bond.order}{walks(graph, path + [bond.to])}"
  })

  "{atom.element.symbol}({onward.sorted().join(" ")})"
}

// Says whether a name describes this molecule, which has one ring at most. One of the program's
// names has to have its prefixes and numbers in order too, but an answer needn't.
pub fn describes(name: Str, specimen: Molecule, needs_order: Bool = true) -> Bool {
  [1, 2].any(benzene_start => {
    var builder = Builder { built: Molecule.new(), benzene_start, needs_order }
    builder.add_named(name, attachment: none)
    expected = walks(builder.built, [0])
    List.filled_by(specimen.atoms.size, id => id).any(id => walks(specimen, [id]) == expected)
  })
}
