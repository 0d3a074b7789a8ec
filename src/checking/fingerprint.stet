// Tells whether two molecules are the same, without naming them.
import /src/molecule { AtomId, Bond, Molecule }
import /src/naming/search { Search }
import /src/rings

// Anything that a name here can describe is in one piece, and has no rings that share an atom.
fn is_covered(molecule: Molecule) -> Bool {
  found = rings.find(molecule)
  found.piece_count == 1 and found.systems.all(system => system.ring_count == 1)
}

// Returns a text that's equal for two molecules just when they're the same. The two ways of drawing
// benzene's bonds are the same.
pub fn of(molecule: Molecule) -> Text {
  require is_covered(molecule)

  found = rings.find(molecule)
  var printer = Printer(molecule, found)
  List.filled_by(molecule.atoms.size, atom => printer.branch(from: none, atom)).min()
    else panic("a molecule has an atom")
}

// This is like `of`, but the two atoms have to correspond too.
pub fn from_atom(molecule: Molecule, atom: AtomId) -> Text {
  found = rings.find(molecule)
  var printer = Printer(molecule, found)
  printer.branch(from: none, atom)
}

// Returns the atoms of `target` that correspond to a chain or a ring of `source`, in order. The
// molecules have to be the same.
pub fn counterpart(route: [AtomId], source: Molecule, target: Molecule) -> List<AtomId> {
  (source_rings, target_rings) = (rings.find(source), rings.find(target))
  var ours = Printer(source, source_rings), theirs = Printer(target, target_rings)
  atoms = List.filled_by(target.atoms.size, atom => AtomId(atom))
  if source_rings.has_atom(route[0]) {
    wanted = ours.route(from: none, route)
    laps = atoms.flat_map(atom => theirs.walk.laps(atom))
    return laps.first_where(lap => theirs.route(from: none, lap) == wanted)
      else panic("the molecules are the same")
  }

  whole = ours.branch(from: none, route[0])
  first = atoms.first_where(atom => theirs.branch(from: none, atom) == whole)
  var found: List<AtomId> = [first else panic("the molecules are the same")]
  for index in 1..route.size {
    (from, last) = (route[index - 1], found[index - 1])
    wanted = ours.across(from, bond_between(source, from, route[index]))
    next = target.atoms[last].bonds.first_where(bond => {
      not found.has(bond.to) and theirs.across(last, bond) == wanted
    })

    found.push((next else panic("equal branches have equal parts")).to)
  }

  found
}

fn bond_between(molecule: Molecule, from: AtomId, to: AtomId) -> Bond {
  molecule.atoms[from].bonds.first_where(bond => bond.to == to) else panic("they're bonded")
}

// Without `known`, each ring in a row of them would double the time.
type Printer { molecule: read Molecule, walk: Search, known: Map<(AtomId?, AtomId), Text> = Map() }

fn Printer.new(molecule: Molecule, found: rings.Rings) -> Printer {
  Printer { molecule, walk: Search(molecule, found) }
}

// Writes out all that can be reached from an atom without going back to `from`.
fn Printer.branch(edit self, from: AtomId?, atom: AtomId) -> Text {
  if @known.get((from, atom)) is some(text) { return text }
  laps = @walk.laps(atom)
  text = laps.map(lap => @route(from, lap)).min() else @route(from, [atom])
  @known[(from, atom)] = text
  text
}

fn Printer.across(edit self, from: AtomId, bond: Bond) -> Text {
  "{bond.order}{@branch(from, bond.to)}"
}

// Writes out one atom, or a ring in this order, with whatever is attached.
fn Printer.route(edit self, from: AtomId?, atoms: [AtomId]) -> Text {
  shape = @walk.shape(atoms)
  var text: Text = if shape == :chain { "" } else { "{shape.name}{atoms.size}" }
  for index, atom in atoms {
    outward = @molecule.atoms[atom].bonds.filter(bond => from != bond.to and not atoms.has(bond.to))
    branches = outward.map(bond => @across(atom, bond)).sorted()
    text += "{@molecule.atoms[atom].element.symbol}({branches.join(",")})"
    if shape == :ring {
      text += "{bond_between(@molecule, atom, atoms[(index + 1) % atoms.size]).order}"
    }
  }

  text
}
