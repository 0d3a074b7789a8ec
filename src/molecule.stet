// A molecule as a graph, with no positions. Its hydrogens aren't stored, since they follow from the
// bonds.

pub table Element | symbol: Str | valence: Int {
  carbon          | "C"         | 4
  nitrogen        | "N"         | 3
  oxygen          | "O"         | 2
  fluorine        | "F"         | 1
  chlorine        | "Cl"        | 1
  bromine         | "Br"        | 1
  iodine          | "I"         | 1
}

// 1 for a single bond, 2 for a double and 3 for a triple.
pub type Order = Int where 1 <= it <= 3

// An atom's position in its molecule's list.
pub type AtomId = Size

// Each bond is stored on both of its atoms.
pub data Bond { to: AtomId, order: Order }

pub data Atom { element: Element, bonds: List<Bond> = [] }

// A double bond counts as two, and a triple bond as three.
pub fn Atom.bond_total(self) -> Int { @bonds.sum(bond => bond.order) }

// Returns none if the atom has more bonds than its element can make.
pub fn Atom.hydrogens(self) -> Size? {
  claim match result {
    some(count) => count + @bonds.sum(bond => bond.order) == @element.valence
    none => @bonds.sum(bond => bond.order) > @element.valence
  }

  Size.of(@element.valence - @bond_total())
}

pub fn Atom.is_overbonded(self) -> Bool { @hydrogens() is none }

// Returns the atom with its hydrogens, as in CH₃, or a flag if it has too many bonds.
pub fn Atom.label(self) -> Text {
  count = @hydrogens() else return "{@element.symbol}!"

  // Water and the hydrogen halides are written with their hydrogen first.
  is_hydrogen_first = @bonds.is_empty() and @element is not :carbon | :nitrogen
  if is_hydrogen_first { return term("H", count) + @element.symbol }
  "{@element.symbol}{term("H", count)}"
}

pub type Molecule { pub readonly atoms: List<Atom> = [] }
  // Every bond leads to another atom, which has the same bond back.
  claim every id, atom in @atoms {
    every bond in atom.bonds {
      bond.to != id
        and bond.to < @atoms.size
        and @atoms[bond.to].bonds.has(Bond { to: id, order: bond.order })
    }
  }

  // Two atoms have one bond between them at most.
  claim every atom in @atoms {
    every index, bond in atom.bonds {
      every earlier in atom.bonds[..index] { earlier.to != bond.to }
    }
  }

pub fn Molecule.new() -> Molecule { Molecule {} }

pub fn Molecule.add_atom(edit self, element: Element) -> ignorable AtomId {
  @atoms.push(Atom { element })
  @atoms.size - 1
}

pub fn Molecule.add_bond(edit self, a: AtomId, b: AtomId, order: Order) {
  require a != b and a < @atoms.size and b < @atoms.size
  require not @atoms[a].bonds.any(bond => bond.to == b)

  @atoms[a].bonds.push(Bond { to: b, order })
  @atoms[b].bonds.push(Bond { to: a, order })
}

// Returns how many atoms there are with each symbol, or none if one has too many bonds.
fn Molecule.symbol_counts(self) -> Map<Text, Int>? {
  claim (result is none) == @atoms.any(atom => atom.is_overbonded())
  claim if result is some(counts) {
    every element: Element {
      (counts.get(element.symbol) else 0) == @atoms.count(atom => atom.element == element)
    }
  }

  claim if result is some(counts) {
    (counts.get("H") else 0)
      == @atoms.sum(atom => atom.element.valence - atom.bonds.sum(bond => bond.order))
  }

  var counts = Map<Text, Int>()
  for atom in @atoms {
    counts.increment(atom.element.symbol)
    counts.get_or_insert("H", 0) += try atom.hydrogens()
  }

  counts
}

// Returns the formula in Hill order, or none if an atom has too many bonds. That order is carbon,
// hydrogen and then the alphabet, or only the alphabet if there's no carbon.
pub fn Molecule.formula(self) -> Text? {
  claim (result is none) == @atoms.any(atom => atom.is_overbonded())

  counts = try @symbol_counts()
  has_carbon = counts.has("C")
  symbols = counts.keys().sorted_by(symbol => (not (has_carbon and symbol is "C" | "H"), symbol))
  symbols.map(symbol => term(symbol, counts[symbol])).join("")
}

const subscript_digits = ["₀", "₁", "₂", "₃", "₄", "₅", "₆", "₇", "₈", "₉"]

// Returns one term of a formula, such as H₁₂. That's empty if the count is 0.
fn term(symbol: Str, count: Int) -> Text {
  if count == 0 { return "" }
  var text: Text = symbol
  if count > 1 {
    for digit in "{count}".bytes { text.add(subscript_digits[digit - '0']) }
  }

  text
}
