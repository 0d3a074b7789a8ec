import /src/naming/skeleton { Rule }
import ./mistakes { expect_mistakes, mistake_in }
import ./parser
import ./structure { expect_readings, molecule_for }

test "each book name means what it should" {
  expect_readings("""
    C1CC1C(C)C                  isopropylcyclopropane
    C1CC1CC(C)C                 isobutylcyclopropane
    C1CC1C(C)CC                 sec-butylcyclopropane
    C1CC1C(C)(C)C               tert-butylcyclopropane
    C1CC1C=C                    vinylcyclopropane
    C1CC1CC=C                   allylcyclopropane
    C1CC1CC2=CC=CC=C2           benzylcyclopropane
    C1CC1OC=C                   (vinyloxy)cyclopropane
    C1CC1OCC=C                  (allyloxy)cyclopropane
    C1CC1OCC2=CC=CC=C2          (benzyloxy)cyclopropane
    CC(C)=O                     Acetone
    C=O                         formaldehyde
    CC=O                        acetaldehyde
    OC=O                        formic acid
    CC(=O)O                     acetic acid
    CC1=CC=CC=C1                toluene
    """)
}

test "they aren't read with prefixes, and no others are read" {
  for answer in [
    "(2-chlorovinyl)benzene", "2-(4-chlorobenzyl)propan-1-ol", "4-chlorotoluene",
    "chloroacetic acid", "1-chloroacetone", "2-isopropoxypropane", "isopropanol", "isobutane",
    "n-butane", "neopentylbenzene",
  ] {
    expect molecule_for(answer) fails parser.Stopped { .. }
  }
}

test "they're as good as the program's, in any mix" {
  for answer in whole_names.keys() + [
    "5-sec-butylnonane",
    "5-(sec-butyl)nonane",
    "1-isopropyl-4-methylcyclohexane",
    "1,4-diisopropylbenzene",
    "1,4-bis(isopropyl)benzene",
    "1,3-di-tert-butylbenzene",
    "1,3-ditert-butylbenzene",
    "1-tert-butyl-4-ethylbenzene",
    "1-sec-butyl-4-tert-butylbenzene",
    "3-vinyl-1,4-pentadiene",
    "1-allyl-2-(1-propenyl)benzene",
    "2-benzyl-1-butanol",
    "2-(benzyloxy)ethanol",
    "4-ethanoylbenzoic acid",
    "3,5-diethanoylbenzoic acid",
    "4-(ethan-1-oyl)benzoic acid",
    "4-(2-chloroethanoyl)benzoic acid",
    "3-(2-chloroacetyl)-5-ethanoylbenzoic acid",
    "2-(4-isobutylphenyl)propanoic acid",
    "(4-isopropyl-2-methylphenyl)methanol",
    "(1-isopropyl-2-methylpropyl)cyclohexane",
    "2-isopropyl-5-methyl-4-[2-methyl-1-(1-methylethyl)propyl]phenol",
    "2-(1-isopropyl-2-methylpropyl)-5-methyl-4-(1-methylethyl)phenol",
  ] {
    expect (answer, mistake_in(answer)?.text) == (answer, none)
  }
}

test "two arms that are alike still tie if their groups are spelled differently" {
  for answer in [
    "4-(1-ethenylprop-2-enyl)-3,5-divinylhepta-1,6-diene",
    "3,5-diethenyl-4-(1-vinylprop-2-enyl)hepta-1,6-diene",
  ] {
    expect mistake_in(answer)?.text == none
  }
}

test "they're alphabetized as they're written, but for sec- and tert-" {
  expect_mistakes(:order, """
    4-methyl-1-isopropylcyclohexane     | “isopropyl” should come before “methyl”
    4-ethyl-1-tert-butylbenzene         | “tert-butyl” should come before “ethyl”
    2-vinyl-4-methylphenol              | “methyl” should come before “vinyl”
    """)
  expect_mistakes(:rule(Rule.low_alphabetical), """
    4-isopropyl-1-methylcyclohexane     | your 4-isopropyl against the winner's 1-isopropyl.
    1-(1-methylethyl)-4-methylbenzene   | your 4-methyl against the winner's 1-methyl.
    4-tert-butyl-1-chlorobenzene        | your 4-tert-butyl against the winner's 1-tert-butyl.
    """)
  expect_mistakes(:side_group, """
    (5-isopropyl-3-methylphenyl)methanol | should be “3-isopropyl-5-methylphenyl”
    isopropyloxybenzene                  | should be “1-methylethoxy”
    """)
}

test "a group is still cited once, under whichever name" {
  expect_mistakes(:spelling, """
    1-isopropyl-4-(1-methylethyl)benzene | should be “1,4-diisopropyl”
    1-tert-butyl-3-tert-butylbenzene     | should be “1,3-di-tert-butyl”
    tertbutylbenzene                     | should be “tert-butylbenzene”
    """)
}
