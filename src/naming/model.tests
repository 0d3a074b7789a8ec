// A slow model of the convention, written from the help's words. It tries every path of carbons,
// for the parent and again inside each side group, and spells out the whole name. It must share no
// code with the program's naming, or one slip would change both.
import /src/molecule { AtomId, Bond, Molecule }
import ./reader { multipliers }

// Returns this path and every longer one that starts with it.
fn all_paths(specimen: Molecule, path: [AtomId]) -> List<List<AtomId>> {
  var found: List<List<AtomId>> = [copy path]
  for bond in specimen.atoms[path[path.size - 1]].bonds {
    if specimen.atoms[bond.to].element == :carbon and not path.has(bond.to) {
      found.append(all_paths(specimen, path + [bond.to]))
    }
  }

  found
}

pub fn order_between(specimen: Molecule, a: AtomId, b: AtomId) -> Int {
  specimen.atoms[a].bonds.first_where(bond => bond.to == b)?.order else 0
}

// From the highest priority down.
pub type Kind = acid | aldehyde | ketone | alcohol | amine

// Returns the groups that a carbon carries.
pub fn groups_at(specimen: Molecule, carbon: AtomId) -> List<Kind> {
  labels = specimen.atoms[carbon].bonds.map(bond => (bond.order, specimen.atoms[bond.to].label()))
  hydroxyls = labels.count(each => each == (1, "OH"))
  amines = labels.count(each => each == (1, "NH₂"))
  if not labels.has((2, "O")) {
    return List.filled(hydroxyls, Kind.alcohol) + List.filled(amines, Kind.amine)
  }

  if hydroxyls > 0 { return [:acid] }
  if specimen.atoms[carbon].label() == "C" { [:ketone] } else { [:aldehyde] }
}

// Where a student leaves out the brackets around a side group that has nothing on it.
pub type Omission = nowhere | where_allowed | everywhere

pub type Model {
  pub specimen: Molecule,
  // From the highest priority down.
  pub present: List<Kind>,
  // Every path of carbons outside the ring, and every way around the ring.
  pub chains: List<List<AtomId>>,
  pub laps: List<List<AtomId>>,
  // For naming as a student might. These are a book's names for side groups, by the program's, and
  // a route to name a side group after, whether or not it's the best.
  pub book_names: Map<Text, Text> = Map(),
  pub forced_side: (AtomId, List<AtomId>)? = none,
  pub omission: Omission = :nowhere,
}

// The molecule has to be one that the help covers.
pub fn Model.new(specimen: Molecule) -> Model {
  carbons = List
    .filled_by(specimen.atoms.size, id => AtomId(id))
    .filter(id => specimen.atoms[id].element == :carbon)
  paths = carbons.flat_map(id => all_paths(specimen, [id]))
  laps = paths.filter(
    path => path.size > 2 and order_between(specimen, path[0], path[path.size - 1]) > 0
  )
  ring = laps.first() else []
  Model {
    specimen,
    present: Kind.all.filter(kind => carbons.any(id => groups_at(specimen, id).has(kind))),
    chains: paths.filter(path => not path.any(id => ring.has(id))),
    laps,
  }
}

// A bond out of a route that isn't part of a suffix.
pub data Branch { locant: Int, from: AtomId, bond: Bond }

// A numbered chain or ring, and what's on it.
pub data Route {
  atoms: List<AtomId>,
  is_ring: Bool,
  is_benzene: Bool = false,
  suffixes: List<Int> = [],
  doubles: List<Int> = [],
  triples: List<Int> = [],
  branches: List<Branch> = [],
}

// Returns the bonds from an atom of the parent that the suffix accounts for.
fn Model.suffix_bonds(self, atom: AtomId, is_ring: Bool) -> List<Bond> {
  principal = @present.first() else return []
  @specimen.atoms[atom].bonds.filter(bond => {
    label = @specimen.atoms[bond.to].label()
    if is_ring and principal is :acid | :aldehyde {
      return groups_at(@specimen, bond.to).has(principal)
    }

    groups_at(@specimen, atom).has(principal) and match principal {
      :acid => label is "O" | "OH"
      :aldehyde | :ketone => label == "O"
      :alcohol => label == "OH"
      :amine => label == "NH₂"
    }
  })
}

// `attachment` is the atom that a side group hangs from, and is none for a parent.
pub fn Model.route(self, atoms: [AtomId], attachment: AtomId? = none) -> Route {
  var route = Route { atoms, is_ring: @laps.any(lap => lap[0] == atoms[0]) }
  for index, atom in atoms {
    locant = index + 1
    in_suffix = if attachment is none { @suffix_bonds(atom, route.is_ring) } else { [] }
    is_acid_carbon = not in_suffix.is_empty() and groups_at(@specimen, atom).has(:acid)
    route.suffixes.grow_by(if is_acid_carbon { 1 } else { in_suffix.size }, locant)
    for bond in @specimen.atoms[atom].bonds {
      if atoms.has(bond.to) or in_suffix.has(bond) or attachment == bond.to { continue }
      route.branches.push(Branch { locant, from: atom, bond })
    }

    if locant == atoms.size and not route.is_ring { break }
    order = order_between(@specimen, atom, atoms[locant % atoms.size])
    if order == 2 { route.doubles.push(locant) }
    if order == 3 { route.triples.push(locant) }
  }

  alternates = route.doubles == [1, 3, 5] or route.doubles == [2, 4, 6]
  if route.is_ring and atoms.size == 6 and alternates and route.triples.is_empty() {
    return Route { ..route, is_benzene: true, doubles: [] }
  }

  route
}

// What each of the first nine rules looks at. A count is negated, so that lower is always better.
pub fn Route.figures(self) -> List<List<Int>> {
  multiples = (@doubles + @triples).sorted()
  [
    [-@suffixes.size],
    [-multiples.size],
    [-@atoms.size],
    [-@doubles.size],
    @suffixes,
    multiples,
    @doubles,
    [-@branches.size],
    @branches.map(branch => branch.locant),
  ]
}

// A prefix's name. The fields are in the order that alphabetizes it.
pub data Word {
  letters: List<u8>,
  numbers: List<Int>,
  text: Text,
  is_compound: Bool,
  has_nothing_on_it: Bool,
}

Word is Ordered

fn word(text: Str, is_compound: Bool = false) -> Word {
  var numbers = List<Int>()
  for run in text.bytes.split_where(byte => not byte.is_digit()) {
    if run.to_int() is some(number) { numbers.push(number) }
  }

  counted = text.replace("sec-butyl", "butyl").replace("tert-butyl", "butyl")
  Word {
    letters: counted.bytes.filter(byte => byte.is_letter()),
    numbers,
    text,
    is_compound,
    has_nothing_on_it: not is_compound,
  }
}

// Returns a prefix with its number, as a name would have them.
fn Word.after(self, locant: Int) -> Text {
  "{locant}-{if @is_compound or not @numbers.is_empty() { bracketed(@text) } else { @text }}"
}

// Returns a route's substituents and their locants, in alphabetical order.
pub fn Model.cited(self, route: Route) -> List<(Word, Int)> {
  route.branches.map(branch => (@prefix(branch.from, branch.bond), branch.locant)).sorted()
}

// Returns the number of the first rule that tells two routes apart.
pub fn Model.deciding_rule(self, a: Route, b: Route) -> Int? {
  (ours, theirs) = (a.figures(), b.figures())
  for index in 0..9 {
    if ours[index] != theirs[index] { return index + 1 }
  }

  (our_names, their_names) = (@cited(a), @cited(b))
  if our_names.map(each => each.0) != their_names.map(each => each.0) { return 10 }
  if our_names != their_names { 11 } else { none }
}

// Returns the figures that a rule compared, up to their first difference, with the loser's first.
pub fn Model.evidence(self, rule: Int, winner: Route, loser: Route) -> Text {
  if rule < 10 {
    return [loser, winner]
      .map(route => with_commas(route.figures()[rule - 1].map(figure => figure.abs())))
      .join(" against the winner's ")
  }

  sides = [winner, loser].map(route => @cited(route).map(((prefix, locant)) => {
    if rule == 10 { prefix.text } else { prefix.after(locant) }
  }))

  var at = 0
  while sides[0][at] == sides[1][at] { at += 1 }
  "{sides[1][at]} against the winner's {sides[0][at]}"
}

pub fn Model.best(self, routes: [Route]) -> Route? {
  lowest = try routes.map(route => route.figures()).min()
  finalists = routes.filter(route => route.figures() == lowest)
  if finalists.size == 1 { return finalists[0] }
  keys = finalists.map(route => {
    cited = @cited(route)
    (cited.map(each => each.0), cited.map(each => each.1))
  })

  finalists[try keys.find(try keys.min())]
}

pub fn Model.best_chain(self) -> Route? { @best(@chains.map(path => @route(path))) }

pub fn Model.best_ring(self) -> Route? { @best(@laps.map(lap => @route(lap))) }

pub fn Route.is_saturated(self) -> Bool { @doubles.is_empty() and @triples.is_empty() }

pub fn Model.parent(self) -> Route {
  (best_ring, best_chain) = (@best_ring(), @best_chain())
  (some(ring), some(chain)) =
    (best_ring, best_chain) else return best_ring else best_chain else panic("there's a carbon")

  is_ring_parent = if ring.suffixes.size != chain.suffixes.size {
    ring.suffixes.size > chain.suffixes.size
  } else {
    ring.atoms.size >= chain.atoms.size or (chain.is_saturated() and not ring.is_saturated())
  }

  if is_ring_parent { ring } else { chain }
}

// Returns every route that a side group could be named after. A COOH is never part of one.
pub fn Model.side_routes(self, attachment: AtomId, start: AtomId) -> List<Route> {
  (@chains.filter(path => path[0] == start) + @laps.filter(lap => lap[0] == start))
    .filter(path => not path.any(id => id == attachment or groups_at(@specimen, id).has(:acid)))
    .map(path => @route(path, attachment))
}

fn Model.side_route(self, attachment: AtomId, start: AtomId) -> Route {
  if @forced_side is some((from, path)) and (from, path[0]) == (attachment, start) {
    return @route(path, attachment)
  }

  @best(@side_routes(attachment, start)) else panic("a side group has a carbon")
}

fn Model.prefix(self, from: AtomId, bond: Bond) -> Word {
  own = @systematic_prefix(from, bond)
  if own.is_compound and own.text.ends_with("acetyl") and @book_names.has("acetyl") {
    return word(own.text.replace("acetyl", "ethanoyl"), is_compound: true)
  }

  word(@book_names.get(own.text) else return own)
}

fn Model.systematic_prefix(self, from: AtomId, bond: Bond) -> Word {
  atom = @specimen.atoms[bond.to]
  match atom.label()[..] {
    "F" => return word("fluoro")
    "Cl" => return word("chloro")
    "Br" => return word("bromo")
    "I" => return word("iodo")
    "NH₂" => return word("amino")
    "OH" => return word("hydroxy")
    "O" => return if bond.order == 2 { word("oxo") } else { @ether(from, bond.to) }
    else => {}
  }

  if groups_at(@specimen, bond.to).has(:acid) { return word("carboxy") }
  side = @side_route(from, bond.to)
  if groups_at(@specimen, bond.to).any(kind => kind is :ketone | :aldehyde) { return @acyl(side) }
  @side_word(side, if bond.order == 2 { "ylidene" } else { "yl" })
}

fn Model.side_word(self, side: Route, ending: Str) -> Word {
  bonds = if side.is_saturated() { "" } else { unsaturation(side, side.atoms.size > 2) }
  base: Text = if side.is_benzene { "phen" } else { root(side) + bonds }
  word("{@prefixes(side, side.atoms.size > 1)}{base}{ending}", not side.branches.is_empty())
}

fn Model.ether(self, from: AtomId, oxygen: AtomId) -> Word {
  onward = @specimen.atoms[oxygen].bonds.filter(bond => bond.to != from)
  side = @side_route(oxygen, onward[0].to)
  if side.is_benzene or (not side.is_ring and side.is_saturated() and side.atoms.size < 5) {
    return @side_word(side, "oxy")
  }

  linked(@side_word(side, "yl"), "oxy")
}

fn Model.acyl(self, with_oxygen: Route) -> Word {
  var side = copy with_oxygen
  side.branches.retain(each => each.locant > 1 or @specimen.atoms[each.bond.to].label() != "O")
  if side.atoms.size == 1 {
    [(beyond, _)] = @cited(side) else return word("formyl")
    if not beyond.text.ends_with("phenyl") { return linked(beyond, "carbonyl") }
    return word(beyond.text.replace("phenyl", "benzoyl"), beyond.is_compound)
  }

  base = "{root(side)}{unsaturation(side, true)}oyl".replace("ethanoyl", "acetyl")
  word(@prefixes(side, true) + base, not side.branches.is_empty())
}

fn linked(beyond: Word, link: Str) -> Word {
  text = (if beyond.is_compound { bracketed(beyond.text) } else { beyond.text }) + link
  Word { ..word(text, true), has_nothing_on_it: beyond.has_nothing_on_it }
}

fn bracketed(text: Str) -> Text {
  depths = List.filled_by(text.size, end => {
    text.bytes[..end].count(byte => "([\{".has(byte))
      - text.bytes[..end].count(byte => ")]}".has(byte))
  })

  pair = ["()", "[]", "\{}"][(depths.max() else 0) % 3]
  "{pair[..1]}{text}{pair[1..]}"
}

pub fn with_commas(locants: [Int]) -> Text { locants.map(locant => "{locant}").join(",") }

fn stem(size: Int) -> Text {
  ["meth", "eth", "prop", "but"].get(size - 1) else multipliers[size - 1].trim_suffix("a")
}

fn root(route: Route) -> Text {
  "{if route.is_ring { "cyclo" } else { "" }}{stem(route.atoms.size)}"
}

// Says whether a multiplier could be read as the start of this prefix, as with decyl.
fn is_long(text: Str) -> Bool {
  any size in 10..=multipliers.size { text.trim_prefix("cyclo").starts_with(stem(size)) }
}

fn Model.prefixes(self, route: Route, is_numbered: Bool) -> Text {
  var written = List<Text>()
  for same in @cited(route).chunks_by(each => each.0) {
    (prefix, count) = (same[0].0, same.size)
    multiplier: Text = if not prefix.is_compound or count == 1 {
      multipliers[count - 1]
    } else if count < 4 {
      ["bis", "tris"][count - 2]
    } else {
      "{multipliers[count - 1]}kis"
    }

    is_halogen = prefix.text is "fluoro" | "chloro" | "bromo" | "iodo"
    follows_a_prefix = not is_numbered and not written.is_empty()
    is_omitted = prefix.has_nothing_on_it and match @omission {
      :nowhere => false
      :where_allowed => count == 1 and not follows_a_prefix
      :everywhere => true
    }

    has_brackets = prefix.is_compound
      or not prefix.numbers.is_empty()
      or (count > 1 and is_long(prefix.text))
      or (follows_a_prefix and not is_halogen)
    numbers: Text = if is_numbered { "{with_commas(same.map(each => each.1))}-" } else { "" }
    written.push(
      numbers
        + multiplier
        + if has_brackets and not is_omitted { bracketed(prefix.text) } else { prefix.text }
    )
  }

  written.join(if is_numbered { "-" } else { "" })
}

// Adds an ending such as -1,2-diol to text that has lost its final e. That comes back unless the
// ending's own vowel is the next letter.
fn with_ending(text: Str, locants: [Int], is_numbered: Bool, ending: Str) -> Text {
  vowel = if locants.size > 1 or ending.starts_with("c") { "e" } else { "" }
  "{text}{vowel}{counted(locants, is_numbered, ending)}"
}

fn counted(locants: [Int], is_numbered: Bool, ending: Str) -> Text {
  numbers: Text = if is_numbered { "-{with_commas(locants)}-" } else { "" }
  numbers
    + "{multipliers[locants.size - 1]}|{ending}"
      .replace("a|o", "o")
      .replace("a|a", "a")
      .replace("|", "")
}

// Returns what follows the stem, without its final e.
fn unsaturation(route: Route, is_numbered: Bool) -> Text {
  if route.is_saturated() { return "an" }
  (first, ending) = if route.doubles.is_empty() {
    (route.triples, "yn")
  } else {
    (route.doubles, "en")
  }

  text = "{if first.size > 1 { "a" } else { "" }}{counted(first, is_numbered, ending)}"
  if route.doubles.is_empty() or route.triples.is_empty() { return text }
  with_ending(text, route.triples, is_numbered, "yn")
}

table suffix(kind: Kind, is_ring: Bool) -> Str {
  :acid     | false => "oic acid"
  :acid     | true  => "carboxylic acid"
  :aldehyde | false => "al"
  :aldehyde | true  => "carbaldehyde"
  :ketone   | _     => "one"
  :alcohol  | _     => "ol"
  :amine    | _     => "amine"
}

// Returns the name that the molecule has with this parent.
pub fn Model.name(self, parent: Route) -> Text {
  (size, group_count) = (parent.atoms.size, parent.branches.size + parent.suffixes.size)

  // A number that's left out is always a 1.
  is_at_first = parent.suffixes + parent.branches.map(branch => branch.locant) == [1]
  is_obvious =
    size == 1 or (is_at_first and (size == 2 or (parent.is_ring and parent.is_saturated())))
  is_bare_alkene = group_count == 0 and parent.doubles + parent.triples == [1]
  has_bond_numbers = size > 2 and not (is_bare_alkene and (size == 3 or parent.is_ring))
  base: Text = if parent.is_benzene {
    "benzen"
  } else {
    root(parent) + unsaturation(parent, has_bond_numbers)
  }

  prefixes = @prefixes(parent, not is_obvious)
  if parent.suffixes.is_empty() { return "{prefixes}{base}e" }
  principal = @present[0]
  is_implied = not parent.is_ring and principal is :acid | :aldehyde and parent.suffixes[0] == 1
  ending = suffix(principal, parent.is_ring)
  if parent.is_benzene and parent.suffixes == [1] {
    return prefixes + match principal {
      :acid => "benzoic acid"
      :aldehyde => "benzaldehyde"
      :alcohol => "phenol"
      :amine => "aniline"
      :ketone => panic("benzene has no room for a ketone")
    }
  }

  prefixes + with_ending(base, parent.suffixes, not is_obvious and not is_implied, ending)
}
