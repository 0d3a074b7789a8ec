import random
import /src/naming/reach
import /src/naming/specimens
import /src/smiles
import ./fingerprint
import ./numbers
import ./parser
import ./typing { Bare }

pub fn molecule_for(answer: Str) -> Molecule {
  bare = Bare.of(answer).text
  var parent = parser.parse(bare)
  numbers.complete(edit parent)
  built = Structure.of(parent).molecule
  expect built.atoms.size == atom_count(parent)
  built
}

// Each line has a structure and then a name for it.
pub fn expect_readings(lines: Str) {
  for line in lines.lines() {
    (structure, some(answer)) = line.cut(' ') else panic("a line has no name")
    expect (answer, fingerprint.of(molecule_for(answer)))
      == (answer, fingerprint.of(smiles.read(structure)))
  }
}

test "each of the program's names is read as the molecule that it was given for" (seed: u64) {
  var rng = random.new(seed)
  for specimen in [specimens.random_molecule(edit rng), specimens.closely_matched(edit rng)] {
    naming = reach.name_if_covered(specimen) else continue
    expect fingerprint.of(molecule_for(naming.name())) == fingerprint.of(specimen)
  }
}

test "so is each number word, as a stem and as a multiplier" {
  size = each(1..=49)
  structure = each(
    "C".repeat(size),
    "C".repeat(size + 51),
    "C(F)".repeat(size),
    "C(O)".repeat(size),
    "C#C".repeat(size),
    "OC{"(CCCCCCCCCCCCC)".repeat(size % 3 + 1)}",
    "OC{"C(OC(F)F)".repeat(size % 19)}",
  )

  specimen = smiles.read(structure)
  name = (try reach.name_if_covered(specimen)).name()
  expect fingerprint.of(molecule_for(name)) == fingerprint.of(specimen)
}

test "names that break the convention, or are beyond it, are read too" {
  expect_readings("""
    CCC(C)O                     1-methylpropan-1-ol
    CC(=O)O                     1-hydroxyethan-1-one
    CCC(=O)O                    ethanecarboxylic acid
    CC(=O)OC                    (methoxycarbonyl)methane
    CC(=O)OC                    (acetyloxy)methane
    C1=CC=CC=C1                 cyclohexa-1,3,5-triene
    C1CC1C(=O)C1CC1             dicyclopropylmethanone
    """)
}

test "an answer can't ask for more atoms than could be built" {
  expect molecule_for(
    "tris(".repeat(30) + "methyl" + ")methyl".repeat(29) + ")methane"
  ) fails Doubt.too_many_atoms(100_000)
}
