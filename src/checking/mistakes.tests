import random
import /src/naming/reach
import /src/naming/specimens
import ./numbers
import ./parser

pub fn mistake_in(answer: Str) -> Mistake? {
  bare = Bare.of(answer).text
  var parent = parser.parse(bare)
  numbers.complete(edit parent)
  first(answer, parent, Structure.of(parent))
}

// Each line has an answer, a bar, and then a piece of what's said about it.
pub fn expect_mistakes(topic: Topic, lines: Str) {
  for line in lines.lines() {
    (answer, some(words)) = line.cut('|') else panic("a line has no bar")
    mistake = mistake_in(answer) else panic("{answer} has no mistake")
    expect mistake.text.contains(words.trim()) and mistake.topic == topic
  }
}

test "the program's own names have no mistake" (seed: u64) {
  var rng = random.new(seed)
  for specimen in [specimens.random_molecule(edit rng), specimens.closely_matched(edit rng)] {
    expect mistake_in((reach.name_if_covered(specimen) else continue).name()) is none
  }
}

test "nor have numbers that are moved, needless or left out, or brackets that are left out" {
  for answer in [
    " 2-Butanol ",
    "1,3-butadiene",
    "4-penten-2-ol",
    "(1-propenyl)benzene",
    "1,2-ethanediol",
    "2-cyclohexen-1-one",
    "2-methyl-2-butenoic acid",
    "1-methyl-4-[1-methylethyl]cyclohexane",
    "ethan-1-ol",
    "prop-1-ene",
    "1-methylcyclohexane",
    "hexane-1,6-dioic acid",
    "1-propanal",
    "(prop-2-en-1-yl)benzene",
    "1-chloro-1-methoxymethane",
    "1-chloro-1-(methoxy)methane",
    "(1-chloromethyl)benzene",
    "(eth-1-enyl)benzene",
    "butanone",
    "propenal",
    "3-methylcyclohexene",
    "2-chloroethanol",
    "1-(cyclohexenyl)ethanone",
    "2-cyclohexenylethanol",
    "2-methyl butane",
    "1-pentyloxyhexane",
    "2-prop-2-en-1-ylphenol",
  ] {
    expect mistake_in(answer) is none
  }
}

test "the wrong group as the suffix comes first" {
  expect_mistakes(:suffix, """
    3-hydroxybutane          | The alcohol is the principal group, so it should be the suffix, and you gave none.
    3-oxobutan-1-ol          | The ketone is the principal group, so it should be the suffix, and not the alcohol.
    propan-1-one             | The aldehyde is the principal group
    1-hydroxyethan-1-one     | The carboxylic acid is the principal group
    4-hydroxybutan-2-ol      | belongs in the suffix. It has 2, and your suffix counts 1.
    ethanecarboxylic acid    | “carboxylic acid” is only for rings
    """)
}

test "then the wrong choice between a ring and a chain" {
  expect_mistakes(:ring_or_chain, """
    2-(4-methylcyclohexyl)propane | The ring should be the parent. The best chain loses because it has no more carbons than the ring: its 3 against the ring's 6.
    butylcyclopropane             | A chain should be the parent. The ring loses because it has fewer carbons
    phenylmethanal                | The ring should be the parent.
    """)
}

test "then the first rule on which the parent or its numbering loses" {
  for (number, line) in [
    (
      1,
      "2-(hydroxymethyl)pentan-1-ol | Your chain loses by rule 1, the most principal groups: your 1 against the winner's 2.",
    ),
    (2, "3-methylidenehexane | your 0 against the winner's 1."),
    (
      3,
      "1-methylpropan-1-ol | Your chain loses by rule 3, the most carbons: your 3 against the winner's 4.",
    ),
    (4, "3-ethenylpent-1-en-4-yne | your 1 against the winner's 2."),
    (
      5,
      "butan-3-ol | Your numbering loses by rule 5, the lowest numbers for principal groups: your 3 against the winner's 2.",
    ),
    (5, "2-methylbutanone | your 3 against the winner's 2."),
    (6, "pent-2-en-4-yne | your 2,4 against the winner's 1,3."),
    (7, "pent-4-en-1-yne | your 4 against the winner's 1."),
    (8, "3-(1-methylethyl)pentane | your 1 against the winner's 2."),
    (
      9,
      "4-methyl-3-ethylpentane | Your numbering loses by rule 9, the lowest numbers for substituents: your 3,4 against the winner's 2,3.",
    ),
    (9, "6-methylcyclohexene | your 6 against the winner's 3."),
    (9, "2-chloroethane | your 2 against the winner's 1."),
    (10, "1-bromo-2-(chloromethyl)-3-iodopropane | your chloromethyl against the winner's chloro."),
    (11, "3-bromo-2-chlorobutane | your 3-bromo against the winner's 2-bromo."),
  ] {
    expect_mistakes(:rule(Rule.all[number - 1]), line)
  }
}

test "then a side group's name" {
  expect_mistakes(:side_group, """
    5-(1-ethylethyl)nonane                 | Your side group “1-ethylethyl” should be “1-methylpropyl”.
    (dimethylmethyl)benzene                | should be “1-methylethyl”
    2-(6-chlorophenyl)ethan-1-ol           | should be “2-chlorophenyl”
    (2-methyl-1-chloropropyl)benzene       | should be “1-chloro-2-methylpropyl”
    (1-methyl-1-methylethyl)benzene        | should be “1,1-dimethylethyl”
    (buta-3,1-dienyl)benzene               | should be “buta-1,3-dienyl”
    (methyloxy)benzene                     | should be “methoxy”
    pentoxybenzene                         | should be “pentyloxy”
    (2-methylpentyloxy)benzene             | should be “(2-methylpentyl)oxy”
    4-(2-methylethanoyl)benzoic acid       | should be “propanoyl”
    4-(1-oxoethyl)benzoic acid             | should be “acetyl”
    4-(2-hydroxy-2-oxoethyl)benzoic acid   | should be “carboxymethyl”
    4-propanyl-2-methylphenol              | should be “propyl”
    """)
}

test "then the order of the prefixes" {
  expect_mistakes(:order, """
    2-methyl-3-ethylpentane                        | “ethyl” should come before “methyl”.
    2,2-dimethyl-3-ethylpentane                    | “ethyl” should come before “methyl”.
    2-methyl-3-ethyl-4-methylpentane               | “ethyl” should come before “methyl”.
    7-(2-methylbutyl)-6-(1-methylbutyl)dodecane    | “1-methylbutyl” should come before
    """)
}

test "and then any other spelling" {
  expect_mistakes(:spelling, """
    2-methyl-2-methylpropane         | Your “2-methyl” and “2-methyl” should be “2,2-dimethyl”.
    3,2-dimethylbutane               | should be “2,3-dimethyl”
    2,2-bismethylpropane             | should be “2,2-dimethyl”
    1,4-di(chloromethyl)benzene      | should be “1,4-bis(chloromethyl)”
    2-(methyl)butane                 | should be “2-methyl”
    chloromethoxymethane             | Your “methoxy” should be “(methoxy)”.
    chlorovinyloxymethanol           | Your “vinyloxy” should be “(vinyloxy)”.
    1,2-dipentyloxyhexane            | should be “1,2-bis(pentyloxy)”
    1-(2-methylpentyl)oxyheptane     | should be “1-[(2-methylpentyl)oxy]”
    butane-2-ol                      | Your “butane-2-ol” should be “butan-2-ol”.
    but-1,3-diene                    | should be “buta-1,3-diene”
    butane-3,1-diol                  | should be “butane-1,3-diol”
    pent-4-yn-1-ene                  | should be “pent-1-en-4-yne”
    butan                            | should be “butane”
    benzenol                         | should be “phenol”
    cyclohexa-1,3,5-triene           | should be “benzene”
    2-methyl-butane                  | yours should be “2-methylbutane”.
    butan 2 ol                       | yours should be “butan-2-ol”.
    """)
}
