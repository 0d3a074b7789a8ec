import random
import /src/smiles
import ./naming { Naming }
import ./reach
import ./specimens

fn explained(structure: Str) -> Text {
  Naming.of(smiles.read(structure)).steps.map(step => step.text).join("\n")
}

test "a whole explanation" {
  expect explained("CC(C)=CC(O)C(C)=O") == """
    The ketone outranks the alcohol, so it's the principal group and gives the suffix.
    The parent is the numbered chain of 6 carbons.
    Another chain loses by rule 1, the most principal groups: its 0 against the winner's 1.
    Another chain ties on every rule, and gives the same name.
    Counting from the other end loses by rule 5, the lowest numbers for principal groups: its 5 against the winner's 2.
    “3-hydroxy” means hydroxy on C3.
    “5-methyl” means methyl on C5.
    “hex” means a chain of 6 carbons.
    “4-en” means a double bond from C4 to C5.
    “2-one” means the ketone at C2.
    """
}

test "each rule is given when it's the one that decided" {
  for (structure, reason) in [
    ("CCCC(=C)CC", "rule 2, the most double and triple bonds: its 0 against the winner's 1."),
    ("CCCC(C)CC", "rule 3, the most carbons: its 5 against the winner's 6."),
    ("C=CC(C#C)C=C", "rule 4, the most double bonds: its 1 against the winner's 2."),
    (
      "CC=CC#C",
      "rule 6, the lowest numbers for double and triple bonds: its 2,4 against the winner's 1,3.",
    ),
    ("C#CCC=C", "rule 7, the lowest numbers for double bonds: its 4 against the winner's 1."),
    ("CCCC(CC)C(C)C", "rule 8, the most substituents: its 1 against the winner's 2."),
    (
      "CC(C)CC(C)(C)C",
      "rule 9, the lowest numbers for substituents: its 2,4,4 against the winner's 2,2,4.",
    ),
    (
      "ClCC(CBr)CI",
      "rule 10, the substituents that come first alphabetically: its chloromethyl against the winner's chloro.",
    ),
    (
      "CC(Cl)C(Br)C",
      "rule 11, the lowest numbers in alphabetical order: its 3-bromo against the winner's 2-bromo.",
    ),
    (
      "OCC1CCCCC1",
      "The ring loses because it has fewer principal groups: its 0 against the chain's 1.",
    ),
    (
      "CCCCC1CC1O",
      "The best chain loses because it has fewer principal groups: its 0 against the ring's 1.",
    ),
    (
      "CCCC1CC1",
      "The best chain loses because it has no more carbons than the ring: its 3 against the ring's 3.",
    ),
    ("CCCCC1=CC1", "The best chain loses because only the ring has a multiple bond."),
    (
      "CCCCC1CC1",
      "The ring loses because it has fewer carbons than the chain: its 3 against the chain's 4.",
    ),
    (
      "CC1CCC(C)C1",
      "The next best numbering loses by rule 9, the lowest numbers for substituents: its 1,4 against the winner's 1,3.",
    ),
    ("CCCC", "There's no other to choose."),
    ("CCCC", "Every way of numbering it gives the same name."),
    ("CCCC(C(C)C)CCC", "1-methylethyl, also called isopropyl or propan-2-yl, on C4."),
  ] {
    expect explained(structure).contains(reason)
  }
}

test "the explanation doesn't depend on how the molecule was drawn" (seed: u64) {
  var rng = random.new(seed)
  specimen = specimens.random_molecule(edit rng)
  first = reach.name_if_covered(specimen) else return
  second = Naming.of(specimens.shuffled(specimen, edit rng))
  expect first.steps.map(step => step.text) == second.steps.map(step => step.text)
}
