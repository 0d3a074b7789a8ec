// Lets tests write molecules in SMILES, the chemists' line notation. This reads only atoms in
// capitals, = and #, branches in parentheses, one-digit ring closures and dots between pieces.
import ./molecule { AtomId, Element, Molecule, Order }

pub fn read(smiles: Str) -> Molecule {
  var built = Molecule.new(), previous: AtomId? = none, order: Order = 1
  var branch_points = List<AtomId?>(), open_rings = Map<Char, AtomId>()
  for char in smiles.replace("Cl", "L").replace("Br", "R").chars {
    match char {
      '=' => order = 2
      '#' => order = 3
      '.' => previous = none
      '(' => branch_points.push(previous)
      ')' => previous = branch_points.pop() else panic("no branch is open")
      '1'..='9' => {
        atom = previous else panic("a digit follows an atom")
        match open_rings.swap_remove(char) {
          some(other) => built.add_bond(other, atom, replace(edit order, 1))
          none => open_rings[char] = atom
        }
      }
      else => {
        atom = built.add_atom(element_for(char))
        if previous is some(other) { built.add_bond(other, atom, replace(edit order, 1)) }
        previous = atom
      }
    }
  }

  built
}

fn element_for(char: Char) -> Element {
  match char {
    'C' => :carbon
    'N' => :nitrogen
    'O' => :oxygen
    'F' => :fluorine
    'L' => :chlorine
    'R' => :bromine
    'I' => :iodine
    else => panic("that isn't an element")
  }
}
