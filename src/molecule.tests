import random
import ./naming/specimens
import ./smiles

fn labels(text: Str) -> Text { smiles.read(text).atoms.map(atom => atom.label()).join(" ") }

test "hydrogens fill each atom's valence" {
  expect labels("C") == "CH₄"
  expect labels("CC(=O)O") == "CH₃ C O OH"
  expect labels("C#CC=C") == "CH C CH CH₂"
  expect labels("NC(F)(Cl)C(Br)I") == "NH₂ C F Cl CH Br I"
  expect labels("O.Cl.N") == "H₂O HCl NH₃"
}

test "an atom with one bond too many is flagged" {
  expect labels("CC(C)(C)=C") == "CH₃ C! CH₃ CH₃ CH₂"
  expect labels("C#O") == "CH O!"
  expect labels("C=N=C") == "CH₂ N! CH₂"
  expect labels("CFClBrIC") == "CH₃ F! Cl! Br! I! CH₃"
}

test "the formula is in Hill order" {
  expect smiles.read("CCO").formula() == "C₂H₆O"
  expect smiles.read("ClC(Cl)(Cl)Cl").formula() == "CCl₄"
  expect smiles.read("OC(N)C(I)(Cl)C(F)Br").formula() == "C₃H₅BrClFINO"
  expect smiles.read("CCCCCCCCCC").formula() == "C₁₀H₂₂"
  expect smiles.read("Cl").formula() == "ClH"
  expect smiles.read("C=F").formula() is none
}

// Works out the formula of a valid molecule in one piece as a student would, from the degrees of
// unsaturation, and not from each atom's hydrogens.
pub fn textbook_formula(specimen: Molecule) -> Text {
  var counts = Map<Text, Int>()
  for symbol in ["C", "N", "O", "F", "Cl", "Br", "I"] {
    counts[symbol] = specimen.atoms.count(atom => atom.element.symbol == symbol)
  }

  bond_count = specimen.atoms.flat_map(atom => atom.bonds).sum(bond => bond.order) / 2
  unsaturation = bond_count - (specimen.atoms.size - 1)
  halogens = counts["F"] + counts["Cl"] + counts["Br"] + counts["I"]
  counts["H"] = 2 * counts["C"] + 2 + counts["N"] - halogens - 2 * unsaturation
  order = if counts["C"] > 0 { "C H Br Cl F I N O" } else { "Br Cl F H I N O" }
  var text: Text = ""
  for symbol in order.words() {
    if counts[symbol] > 0 { text += symbol }
    if counts[symbol] < 2 { continue }
    for digit in "{counts[symbol]}".bytes {
      text.push_char(Char.of(0x2050 + u32(digit)) else panic("that's a subscript digit"))
    }
  }

  text
}

test "the formula agrees with the degrees of unsaturation" (seed: u64) {
  var rng = random.new(seed)
  specimen = specimens.random_molecule(edit rng)
  expect specimen.formula() == textbook_formula(specimen)
}
