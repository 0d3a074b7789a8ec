import random { Rng }
import /src/naming/reach
import /src/naming/reader
import /src/naming/specimens
import /src/smiles
import ./mistakes { mistake_in }

pub fn outcome_for(answer: Str, drawn: Molecule) -> Outcome {
  Check.of(answer, drawn, Naming.of(drawn).name()).outcome
}

fn said(outcome: Outcome) -> Text { "{heading(outcome)}. {reason(outcome)}" }

fn verdict(answer: Str, structure: Str = "CCC(C)O") -> Text {
  said(outcome_for(answer, smiles.read(structure)))
}

test "a right name is Right, in either spelling" {
  expect verdict(each("butan-2-ol", " 2-Butanol ")).starts_with("Right. ")
}

test "a wrong name's parent is found on the drawing, numbered its way" {
  :wrong_name(_, parent) =
    outcome_for("butan-3-ol", smiles.read("OC(C)CC")) else panic("it's wrong")
  expect parent.atoms == [4, 3, 1, 2]
}

test "a different molecule gets its formula, its name or why it has none, and whether it's an isomer" {
  for (answer, formula, relation, naming) in [
    ("1-butanol", "C₄H₁₀O", "an", "That other molecule is butan-1-ol."),
    ("butanone", "C₄H₈O", "not an", "That other molecule is butan-2-one."),
    ("1-methoxyethan-1-one", "C₃H₆O₂", "not an", "don't cover an ester or an anhydride."),
    ("phenylbenzene", "C₁₂H₁₀", "not an", "don't cover more than one ring."),
    ("3-hectylcyclohexene", "C₁₀₆H₂₁₀", "not an", "don't cover a molecule of over 100 atoms"),
  ] {
    text = verdict(answer)
    expect text.starts_with(
      "A different molecule. Your answer describes {formula}, which is {relation} isomer of your drawing."
    )
    expect text.contains(naming)
  }
}

test "an impossible answer says why" {
  expect verdict("butan-5-ol").starts_with("Impossible. There's no C5")
}

test "Can't tell says where the reading stopped, or what's in the way" {
  for (answer, words) in [
    ("Butan-2-oll", "The reading stopped after “Butan-2-ol”, at “l”."),
    (" qwux6", "The reading stopped at the start, “qwux6”."),
    (
      "2-methyl",
      "The reading stopped at the end, after “2-methyl”, since the name isn't finished.",
    ),
    ("2-butane", "The reading stopped at the start, “2-butane”. A number there"),
    ("butan–2–ol", "The reading stopped after “butan”, at “–2–ol”."),
    ("s-butylbenzene", "The reading stopped at the start"),
    ("(".repeat(5000), "The reading stopped after “…{"(".repeat(24)}”, at “{"(".repeat(24)}…”."),
    ("  ", "There's no answer to read."),
    ("butanol", "A number is missing for “butanol”."),
    (
      "tris(".repeat(30) + "methyl" + ")methyl".repeat(29) + ")methane",
      "The reading stopped, since that would have over 100,000 atoms.",
    ),
  ] {
    expect verdict(answer).starts_with("Can't tell. {words}")
  }
}

test "a right name that loses the brackets around a group's own number is never Impossible" {
  (group, piece) = each(
    ("1-propenyl", "C=CC"),
    ("2-propynyl", "CC#C"),
    ("3-butenyl", "CCC=C"),
    ("2-cyclopentenyl", "C2C=CCC2"),
    ("3-cyclohexen-1-yl", "C2CC=CCC2"),
    ("2,4-cyclohexadienyl", "C2C=CC=CC2"),
    ("4-pentenyloxy", "OCCCC=C"),
    ("4-pentenoyl", "C(=O)CCC=C"),
    ("4-hexen-1-ynyl", "C#CCC=CC"),
    ("7-octenyl", "CCCCCCC=C"),
  )

  (name, structure) = each(
    ("@methanol", "OC@"),
    ("chloro-@methanol", "OC(Cl)@"),
    ("@ethane", "CC@"),
    ("2-(@methyl)propanedioic acid", "OC(=O)C(C@)C(=O)O"),
  )

  drawn = smiles.read(structure.replace("@", piece))
  expect outcome_for(name.replace("@", "({group})"), drawn) is :right | :wrong_name(_, _)
  answer = name.replace("@", group)
  text = said(outcome_for(answer, drawn))
  expect (answer, text.starts_with("Impossible")) == (answer, false)
  if name.contains("meth") and not group.starts_with("1") {
    expect text.starts_with("Can't tell") and text.contains("own number needs brackets")
  }
}

test "a prefix or an ending with too many numbers is quoted, with the multiplier that mends it" {
  // A # stands for the numbers, and an @ for the multiplier.
  (name, part) = each(
    ("#-@methylbenzene", "#-@methyl"),
    ("#-@methoxybenzene", "#-@methoxy"),
    ("#-@isopropylbenzene", "#-@isopropyl"),
    ("#-@allyloxybenzene", "#-@allyloxy"),
    ("#-@(prop-2-enyl)benzene", "#-@(prop-2-enyl)"),
    ("#-@(pentyloxy)benzene", "#-@(pentyloxy)"),
    ("#-@(chloromethyl)benzene", "#-@(chloromethyl)"),
    ("(#-@chlorohexyl)benzene", "#-@chloro"),
    ("hexane-#-@ol", "#-@ol"),
    ("#-hexane@ol", "#-hexane@ol"),
    ("hexa-#-@en-1-ol", "#-@en"),
    ("hexa-#-@ene", "#-@ene"),
    ("(#-hexa@enyl)benzene", "#-hexa@enyl"),
    ("benzene-#-@carboxylic acid", "#-@carboxylic acid"),
  )

  (locants, count, given) =
    each(("1,2", "two", ""), ("1,2,3", "three", ""), ("1,2,3", "three", "di"))
  text = verdict(name.replace("#", locants).replace("@", given))
  expect text.starts_with(
    "Can't tell. “{part.replace("#", locants).replace("@", given)}” has too many numbers"
  )
  multiplier = (text.cut_text("{count} numbers need “").1 else panic("{text}")).cut_text("”").0
  expect mistake_in(name.replace("#", locants).replace("@", multiplier)) is none
}

test "so is one with any count of numbers, even if there's no word for it" {
  (count, words) = each(
    (4, "four numbers need “tetra”."),
    (12, "12 numbers need “dodeca”."),
    (100, "100 numbers need “hecta”."),
    (101, "no multiplier here is as large as 101."),
  )

  text = verdict("{"2,".repeat(count - 1)}2-methylpropane")
  expect text.ends_with(",2-methyl” has too many numbers: {words}")
}

test "the multiplier suits a side group as it's written, even if that isn't its right name" {
  for (multiplier, groups) in [
    (
      "bis",
      "methyloxy phenyloxy benzoyloxy ethanoyloxy vinylcarbonyl chlorocarbonyl methoxycarbonyloxy (methyl)carbonyl (2-chloroethanoyl) (2-chloroethyl)oxy (isopropyl)oxy benzyloxyoxy",
    ),
    (
      "di",
      "pentoxy phenoxy benzoyl benzyl benzyloxy aminooxy carboxyoxy methyloxyoxy (pentyl)oxy (vinyl)oxy",
    ),
  ] {
    for group in groups.words() {
      expect verdict("1,2-{group}benzene").ends_with("two numbers need “{multiplier}”.")
    }
  }
}

test "numbers that no multiplier would mend aren't given one" {
  answer = each("2-butane", "1,2-butane", "1,2-phenol", "(ethane-1,2-yl)benzene")
  expect verdict(answer).contains("A number there has nothing to go with.")
}

test "stereochemistry can't be checked" {
  answer = each(
    "(R)-butan-2-ol",
    "(2S)-2-butanol",
    "S-butan-2-ol",
    "butan-2-ol (R)",
    "(2E,4Z)-hexa-2,4-diene",
    "cis-but-2-ene",
    "Trans 2-butene",
    "[(1E)-prop-1-enyl]benzene",
  )

  expect verdict(answer)
    == "Can't tell. Cis, trans, E, Z, R and S can't be checked against a drawing."
}

test "with a number changed, a name is the same molecule just when the other reader says so" (
  seed: u64,
) {
  var rng = random.new(seed)
  drawn = specimens.closely_matched(edit rng)
  own = (reach.name_if_covered(drawn) else return).name()
  expect outcome_of(own, drawn) is :right

  // Changing one number mostly gives an isomer, or else a wrong or impossible name.
  for at, byte in own.bytes {
    if not byte.is_digit() or rng.below(4) > 0 { continue }
    answer = "{own[..at]}{1 + rng.below(6)}{own[at + 1..]}"
    match outcome_of(answer, drawn) {
      :right => expect answer == own
      :wrong_name(_, _) =>
        expect answer != own and reader.describes(answer, drawn, needs_order: false)
      :different(described) => {
        expect described.is_isomer and not reader.describes(answer, drawn, needs_order: false)
        :named(name) = described.identity else continue
        expect name != own and not reader.describes(name, drawn)
      }
      :impossible(_) | :cant_tell(_) => expect answer != own
    }
  }
}

const pieces: List<Str> = [
  "(", ")", "[", "-", ",", "1", "2", "3", "0", "di", "bis", "tri", "meth", "eth", "prop", "cyclo",
  "an", "en", "yn", "e", "a", "ol", "one", "al", "yl", "oxy", "oyl", "ylidene", "carbonyl", "oxo",
  "2-methyl", "hydroxy", "carboxy", "phenyl", "benzene", "é", " ",
]

fn damaged(name: Str, edit rng: Rng) -> Text {
  at = rng.below(name.size + 1)
  end = min(name.size, at + rng.below(2) * rng.below(8))
  insertion = if rng.below(3) == 0 { "" } else { pieces[rng.below(pieces.size)] }
  "{name[..at]}{insertion}{name[end..]}"
}

test "a damaged name is Right only if its words are whole, and its verdict isn't the drawing's doing" (
  seed: u64,
) {
  var rng = random.new(seed)
  drawn = specimens.random_molecule(edit rng)
  own = (reach.name_if_covered(drawn) else return).name()
  redrawn = specimens.shuffled(drawn, edit rng)
  for _ in 0..20 {
    answer = damaged(own, edit rng)
    outcome = outcome_of(answer, drawn)
    expect said(outcome_of(answer, redrawn)) == said(outcome)
    if outcome is :right {
      expect answer.bytes.filter(byte => byte.is_letter())
        == own.bytes.filter(byte => byte.is_letter())
    }
  }
}

test "any text at all gets a verdict" (text: Text, choices: List<u8>) {
  for answer in [text, choices.map(choice => pieces[choice % pieces.size]).join("")] {
    expect not verdict(answer).is_empty()
  }
}
