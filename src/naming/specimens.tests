// Makes molecules for tests to name.
import random { Rng }
import /src/molecule { AtomId, Element, Molecule, Order }
import /src/smiles

// Returns the same molecule as if its atoms and bonds had been drawn in another order.
pub fn shuffled(original: Molecule, edit rng: Rng) -> Molecule {
  var order = List.filled_by(original.atoms.size, id => id), redrawn = Molecule.new()
  rng.shuffle(edit order)
  var new_ids = Map<AtomId, AtomId>(), bonds = List<(AtomId, AtomId, Order)>()
  for id in order {
    new_ids[id] = redrawn.add_atom(original.atoms[id].element)
    for bond in original.atoms[id].bonds {
      if id < bond.to { bonds.push((id, bond.to, bond.order)) }
    }
  }

  rng.shuffle(edit bonds)
  for (a, b, bond_order) in bonds { redrawn.add_bond(new_ids[a], new_ids[b], bond_order) }
  redrawn
}

pub fn has_room(grown: Molecule, atom: AtomId, order: Order) -> Bool {
  grown.atoms[atom].hydrogens() is some(count) and count >= order
}

// Bonds the first atom of `piece` to an atom of `base`.
pub fn attached(base: Molecule, atom: AtomId, order: Order, piece: Molecule) -> Molecule {
  var grown = copy base
  first = base.atoms.size
  for each in piece.atoms { grown.add_atom(each.element) }
  for id, each in piece.atoms {
    for bond in each.bonds {
      if id < bond.to { grown.add_bond(first + id, first + bond.to, bond.order) }
    }
  }

  grown.add_bond(atom, first, order)
  grown
}

const cores = [
  "C", "C", "C", "CCCC", "CCCCCCC", "C1CC1", "C1CCCC1", "C1CCC=CC1", "C1=CC=CCCC1", "C1=CC=CC=C1",
]

const pieces: List<(Order, Text)> = [
  (1, "CC"),
  (1, "C(C)C"),
  (1, "C=C"),
  (1, "C#C"),
  (2, "C"),
  (1, "O"),
  (2, "O"),
  (1, "C=O"),
  (1, "C(=O)C"),
  (1, "C(=O)O"),
  (1, "OC"),
  (1, "N"),
  (1, "F"),
  (1, "Cl"),
  (1, "Br"),
  (1, "I"),
]

// Returns a valid molecule of up to 40 atoms, which is usually within the naming rules. Each uses
// only a few kinds of piece, so that its chains often tie.
pub fn random_molecule(edit rng: Rng) -> Molecule {
  var kinds: List<(Order, Text)> = [(1, "C"), (1, "C")]
  for _ in 0..1 + rng.below(4) { kinds.push(pieces[rng.below(pieces.size)]) }
  var grown = smiles.read(cores[rng.below(cores.size)])
  size = 2 + rng.below(36)
  for _ in 0..60 {
    if grown.atoms.size >= size { break }
    (order, piece) = kinds[rng.below(kinds.size)]

    // Favoring the newest atoms makes deep side groups.
    count = grown.atoms.size
    atom = count - 1 - rng.below(if rng.below(2) == 0 { count } else { min(count, 3) })
    if grown.atoms[atom].element == Element.carbon and has_room(grown, atom, order) {
      grown = attached(grown, atom, order, smiles.read(piece))
    }
  }

  grown
}

fn one_of(edit rng: Rng, choices: [Str]) -> Text { choices[rng.below(choices.size)] }

// The parts of an arm in SMILES, with a * for each substituent and a % for each multiple bond.
const segments: List<Str> = ["C", "C(*)", "C(*)", "C(*)(*)", "C%C", "C%C", "C(=O)C", "C(O)"]

// Each @ is a place for an arm.
const hubs: List<Str> = [
  "C(@)@", "C(@)(@)@", "C(@)(@)(@)@", "C1C(@)CCC1@", "C1C(@)CC(@)C1@", "C1=CC(@)=CC(@)=C1",
]

// An acid outranks everything on the hub, and so makes it a side group.
const anchors: List<Str> = ["", "", "OC(=O)C(C(=O)O)", "OC(=O)CO", "OC(=O)C(C(=O)O)C(=O)"]

// Some of these differ only in their numbers, or in a multiplier that counts toward their order.
const ornaments: List<Str> = [
  "F", "Cl", "Br", "C", "OC", "N", "CCl", "C(Cl)Cl", "OCCCl", "OC(Cl)C", "OC(C)C", "OCC",
]

// Returns a valid molecule whose arms are made of the same segments, often in the same order. So
// it tends to take one of the later rules to choose among its chains.
pub fn closely_matched(edit rng: Rng) -> Molecule {
  var arm = List.filled_by(1 + rng.below(3), _ => one_of(edit rng, segments))
  var outline = one_of(edit rng, anchors)
  for char in one_of(edit rng, hubs).chars {
    if char == '@' and rng.below(2) == 0 { rng.shuffle(edit arm) }
    if char == '@' { outline += arm.join("") } else { outline.push_char(char) }
  }

  palette = List.filled_by(2, _ => ornaments[rng.below(ornaments.size)])
  var structure: Text = ""
  for char in outline.chars {
    match char {
      '*' => structure += one_of(edit rng, palette)
      '%' => structure += one_of(edit rng, ["=", "#"])
      else => structure.push_char(char)
    }
  }

  shuffled(smiles.read(structure), edit rng)
}

const oddities: List<(Order, Text)> = [(1, "C"), (3, "N"), (2, "N"), (1, "C(=O)O"), (1, "C=O")]

// Returns a small structure that's often invalid or beyond the rules, and often for several
// reasons. Pieces go on atoms of any element, and then bonds may be added anywhere.
pub fn unruly(edit rng: Rng) -> Molecule {
  choices = pieces + oddities
  kinds = List.filled_by(1 + rng.below(3), _ => choices[rng.below(choices.size)])
  var grown =
    smiles.read(one_of(edit rng, ["C", "C", "CC", "CCC", "CCC", "C1CC1", "O", "N", "C.C"]))
  for _ in 0..rng.below(10) {
    (order, piece) = kinds[rng.below(kinds.size)]
    atom = rng.below(grown.atoms.size)
    if has_room(grown, atom, order) or rng.below(30) == 0 {
      grown = attached(grown, atom, order, smiles.read(piece))
    }
  }

  for _ in 0..rng.below(4) {
    (a, b) = (rng.below(grown.atoms.size), rng.below(grown.atoms.size))
    is_new = a != b and not grown.atoms[a].bonds.any(bond => bond.to == b)
    if is_new and has_room(grown, a, 1) and has_room(grown, b, 1) { grown.add_bond(a, b, 1) }
  }

  shuffled(grown, edit rng)
}
