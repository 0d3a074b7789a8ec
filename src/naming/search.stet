// Walks a molecule to find every skeleton that could be its parent, and names the side groups on
// each. For that, the molecule has to have passed `scope.check`. But `Search.new`, `laps` and
// `shape` need only that no two rings share an atom, so fingerprints use them on esters and several
// rings.
import /src/molecule { AtomId, Bond, Molecule }
import /src/rings { Rings }
import ./book_names { BookName }
import ./groups { Group }
import ./prefix { Prefix }
import ./scope
import ./skeleton { Shape, Skeleton, Substituent }
import ./spelling

// The skeletons that compete to be the parent. `laps` are the numberings of the ring.
pub data Candidates { laps: List<Skeleton>, chains: List<Skeleton> }

pub fn candidates(molecule: Molecule, rings: Rings) -> Candidates {
  claim every lap in result.laps { lap.shape != :chain }

  var walk = Search(molecule, rings)
  Candidates { laps: walk.ring_numberings(), chains: walk.chains() }
}

pub type Search {
  molecule: read Molecule,
  rings: read Rings,
  group_of: List<Group?>,
  principal: Group?,
  // The names to use in place of the program's, as when an answer says isopropyl.
  book_names: Set<BookName>,
  // The side group across each bond, by the atoms at its near and far ends. Without this, nested
  // groups would be named an exponential number of times.
  prefixes: Map<(AtomId, AtomId), Prefix> = Map(),
}

pub fn Search.new(
  molecule: Molecule,
  rings: Rings,
  take book_names: Set<BookName> = Set(),
) -> Search {
  group_of = groups.find(molecule)
  Search { molecule, rings, principal: groups.principal(group_of), group_of, book_names }
}

fn Search.is_chain_carbon(self, atom: AtomId) -> Bool {
  scope.is_chain_carbon(@molecule, @rings, atom)
}

// Returns each chain from one end to another, in both directions. A chain that stops short of an
// end always loses to one that carries on.
pub fn Search.chains(edit self) -> List<Skeleton> {
  var found = List<Skeleton>()
  for start, atom in @molecule.atoms {
    if not @is_chain_carbon(start) or atom.bonds.count(bond => @is_chain_carbon(bond.to)) > 1 {
      continue
    }

    for path in @paths(start, attachment: none) { found.push(@skeleton(path, attachment: none)) }
  }

  found
}

// Returns the paths from `start` to each end of its chain, going away from `attachment`.
fn Search.paths(self, start: AtomId, attachment: AtomId?) -> List<List<AtomId>> {
  var finished = List<List<AtomId>>(), growing: List<List<AtomId>> = [[start]]
  while growing.pop() is some(path) {
    onward = @molecule.atoms[path[path.size - 1]].bonds.filter(bond => {
      // In a side group, a COOH is the prefix carboxy, and its carbon isn't part of the chain.
      is_carboxy = attachment is not none and @group_of[bond.to] == :acid
      @is_chain_carbon(bond.to)
        and not is_carboxy
        and attachment != bond.to
        and not path.has(bond.to)
    })

    for bond in onward { growing.push(path + [bond.to]) }
    if onward.is_empty() { finished.push(path) }
  }

  finished
}

// Returns every way to number the ring, or nothing if there isn't one.
pub fn Search.ring_numberings(edit self) -> List<Skeleton> {
  claim every lap in result { lap.shape != :chain }

  var found = List<Skeleton>()
  for start in 0..@molecule.atoms.size {
    for lap in @laps(start) { found.push(@skeleton(lap, attachment: none)) }
  }

  found
}

fn Search.ring_bonds(self, atom: AtomId) -> List<Bond> {
  @molecule.atoms[atom].bonds.filter(bond => @rings.has_bond(atom, bond.to))
}

// Returns the ring's atoms from `start`, once in each direction.
pub fn Search.laps(self, start: AtomId) -> List<List<AtomId>> {
  claim every lap in result { lap.size > 0 and lap[0] == start and @rings.has_atom(start) }

  @ring_bonds(start).map(first => {
    var lap: List<AtomId> = [start, first.to]
    while @ring_bonds(lap[lap.size - 1]).first_where(bond => not lap.has(bond.to)) is some(next) {
      lap.push(next.to)
    }

    lap
  })
}

pub fn Search.shape(self, atoms: [AtomId]) -> Shape {
  if not @rings.has_atom(atoms[0]) { return :chain }
  alternates = atoms.all(atom => @ring_bonds(atom).sum(bond => bond.order) == 3)
  if atoms.size == 6 and alternates { :benzene } else { :ring }
}

// `attachment` is the atom that a side group hangs from, and is none for a parent.
pub fn Search.skeleton(edit self, atoms: [AtomId], attachment: AtomId?) -> Skeleton {
  claim atoms.size > 0 and (result.shape != :chain) == @rings.has_atom(atoms[0])

  var built = Skeleton { shape: @shape(atoms), atoms }
  for index, atom in atoms {
    locant = index + 1
    next = if built.shape == :chain {
      atoms.get(index + 1)
    } else {
      atoms[(index + 1) % atoms.size]
    }

    for bond in @molecule.atoms[atom].bonds {
      if next == bond.to and built.shape != :benzene {
        if bond.order == 2 { built.double_bonds.push(locant) }
        if bond.order == 3 { built.triple_bonds.push(locant) }
      }

      if attachment == bond.to or atoms.has(bond.to) { continue }
      if attachment is not none or not @is_suffix(built.shape, bond) {
        built.substituents.push(Substituent { locant, prefix: @prefix(atom, bond) })
      } else if not @is_acid_hydroxyl(bond) {
        built.suffixes.push(locant)
      }
    }
  }

  built.substituents.sort_by(each => each.prefix.sort_key[..])
  built
}

// Says whether a bond out of the parent leads to a principal group. A chain has to run through a
// terminal group's carbon to count it, but a ring only has to be bonded to it.
fn Search.is_suffix(self, shape: Shape, bond: Bond) -> Bool {
  is_principal = @principal is not none and @group_of[bond.to] == @principal
  is_principal and (shape != :chain or not @is_chain_carbon(bond.to))
}

// An acid has two oxygens, and is counted at the other one.
fn Search.is_acid_hydroxyl(self, bond: Bond) -> Bool {
  @group_of[bond.to] == :acid and bond.order == 1 and @molecule.atoms[bond.to].element == :oxygen
}

// Names whatever is across a bond from an atom.
pub fn Search.prefix(edit self, from: AtomId, bond: Bond) -> Prefix {
  if @prefixes.get((from, bond.to)) is some(known) { return known }
  named = @with_book_name(@systematic_prefix(from, bond))
  @prefixes[(from, bond.to)] = named
  named
}

fn Search.with_book_name(self, take own: Prefix) -> Prefix {
  for name in @book_names {
    if name.in_place_of(own) is some(renamed) { return renamed }
  }

  own
}

// This uses the book names only for what's on the group, and not for the group itself.
pub fn Search.systematic_prefix(edit self, from: AtomId, bond: Bond) -> Prefix {
  match @molecule.atoms[bond.to].element {
    :fluorine => Prefix("fluoro", :halogen)
    :chlorine => Prefix("chloro", :halogen)
    :bromine => Prefix("bromo", :halogen)
    :iodine => Prefix("iodo", :halogen)
    :nitrogen => Prefix("amino", :simple)
    :oxygen => @oxygen_prefix(from, bond)
    :carbon if @group_of[bond.to] == :acid => Prefix("carboxy", :simple)
    :carbon => spelling.side_group(@side_skeleton(from, bond.to), bond.order)
  }
}

fn Search.oxygen_prefix(edit self, from: AtomId, bond: Bond) -> Prefix {
  if bond.order == 2 { return Prefix("oxo", :simple) }
  onward = @molecule.atoms[bond.to].bonds.first_where(other => other.to != from)
    else return Prefix("hydroxy", :simple)

  spelling.alkoxy_group(@side_skeleton(bond.to, onward.to))
}

// A side group is chosen by the same rules as a parent, but always starts where it's attached.
pub fn Search.side_rivals(edit self, attachment: AtomId, start: AtomId) -> List<Skeleton> {
  routes = if @rings.has_atom(start) { @laps(start) } else { @paths(start, attachment) }
  routes.map(path => @skeleton(path, attachment))
}

fn Search.side_skeleton(edit self, attachment: AtomId, start: AtomId) -> Skeleton {
  skeleton.best(@side_rivals(attachment, start))
    else panic("a side group has at least its first atom")
}
