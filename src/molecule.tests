import ./smiles

fn labels(text: Str) -> Text { smiles.read(text).atoms.map(atom => atom.label()).join(" ") }

test "hydrogens fill each atom's valence" {
  expect labels("C") == "CH₄"
  expect labels("CC(=O)O") == "CH₃ C O OH"
  expect labels("C#CC=C") == "CH C CH CH₂"
  expect labels("NC(F)(Cl)C(Br)I") == "NH₂ C F Cl CH Br I"
  expect labels("O.Cl.N") == "H₂O HCl NH₃"
}

test "an atom with one bond too many is flagged" {
  expect labels("CC(C)(C)=C") == "CH₃ C! CH₃ CH₃ CH₂"
  expect labels("C#O") == "CH O!"
  expect labels("C=N=C") == "CH₂ N! CH₂"
  expect labels("CFClBrIC") == "CH₃ F! Cl! Br! I! CH₃"
}

test "the formula is in Hill order" {
  expect smiles.read("CCO").formula() == "C₂H₆O"
  expect smiles.read("ClC(Cl)(Cl)Cl").formula() == "CCl₄"
  expect smiles.read("OC(N)C(I)(Cl)C(F)Br").formula() == "C₃H₅BrClFINO"
  expect smiles.read("CCCCCCCCCC").formula() == "C₁₀H₂₂"
  expect smiles.read("Cl").formula() == "ClH"
  expect smiles.read("C=F").formula() is none
}
