import ./structure { expect_readings, molecule_for }

// Returns why an answer describes no molecule.
fn refusal(answer: Str) -> Text {
  _ = molecule_for(answer) catch e {
    return match e {
      Doubt(:missing_number(part)) => "missing from {part}"
      Impossible(impossible) => impossible.message()
      else => panic("it couldn't be read")
    }
  }

  "none"
}

test "a number can be left out of an ending if only one molecule could be meant" {
  expect_readings("""
    CCC(C)=O                    butanone
    CC(C)=O                     propanone
    C=CC=O                      propenal
    C=CC(C)=O                   3-butenone
    CC(C)C(C)=O                 2-methylbutanone
    CCC(C)=O                    1-methylpropanone
    CC(=O)C1CC1                 1-cyclopropylethanone
    CC=O                        ethanone
    OCC(Cl)(Cl)Cl               1,1,1-trichloroethanol
    CC(C)(C)CO                  2,2-dimethylpropanol
    C=CC(C)(C)CC1CC1            (2,2-dimethylbutenyl)cyclopropane
    OCC1(C)C=CC1                (1-methylcyclobutenyl)methanol
    """)
}

test "failing that, it means 1 in a ring, ethanol, ethanamine, propene or propyne" {
  expect_readings("""
    CC1C=CCCC1                  3-methylcyclohexene
    CC1CCCCC1O                  2-methylcyclohexanol
    O=C1C=CCCC1                 2-cyclohexenone
    OCC1=CCCC1                  (cyclopentenyl)methanol
    ClCCO                       2-chloroethanol
    ClC(C)O                     1-chloroethanol
    ClCCN                       2-chloroethanamine
    ClC(C)N                     1-chloroethanamine
    ClCC=C                      3-chloropropene
    ClCC#C                      3-chloropropyne
    ClC#CC                      1-chloropropyne
    """)
}

test "no other number is guessed" {
  for (answer, part) in [
    ("butanol", "butanol"),
    ("pentanone", "pentanone"),
    ("butenone", "butenone"),
    ("cyclohexenone", "cyclohexenone"),
    ("ethanediol", "ethanediol"),
    ("butane-2-diol", "butane-2-diol"),
    ("propanamine", "propanamine"),
    ("butyne", "butyne"),
    ("2-chloroethenamine", "ethenamine"),
    ("2-chloroethenol", "ethenol"),
    ("2-chloroethanone", "ethanone"),
    ("(propynyl)benzene", "propynyl"),
    ("(propenyl)benzene", "propenyl"),
    ("(2-methylpropenyl)benzene", "propenyl"),
    ("2-dimethylpropane", "2-dimethyl"),
    ("methylpropane", "methyl"),
    ("methylcyclohexene", "methyl"),
    ("chloroethanol", "chloro"),
    ("dichlorobenzene", "dichloro"),
    ("3-chloromethylpentane", "methyl"),
    ("(chloroethyl)benzene", "chloro"),
  ] {
    expect refusal(answer) == "missing from {part}"
  }
}

test "a number beyond the chain or ring, or a carbon with too many bonds, is impossible" {
  for (answer, reason) in [
    ("butan-5-ol", "There's no C5, since your parent is a chain of 4 carbons."),
    ("0-methylbutane", "There's no C0,"),
    ("5-methylbutanol", "There's no C5,"),
    ("7-chlorophenol", "There's no C7, since your parent is a ring of 6 carbons."),
    ("but-4-ene", "There's no C5 for the bond from C4,"),
    ("methene", "There's no C2 for the bond from C1,"),
    ("(3-chloroethyl)benzene", "no C3, since the side group “3-chloroethyl” is a chain of 2"),
    ("2,2-dimethylbutan-2-ol", "C2 of your parent would have 5 bonds, and carbon has only 4."),
    ("1,1-dichlorobenzene", "C1 of your parent would have 5 bonds"),
    ("2-methylbut-2-yne", "C2 of your parent would have 5 bonds"),
    ("1,1-dimethylcyclohex-6-ene", "C1 of your parent would have 5 bonds"),
    ("butan-2-al", "C2 of your parent would have 5 bonds"),
    ("2,2-dimethylpropene", "C2 of your parent would have 5 bonds"),
    ("1-methylcyclohexanone", "C1 of your parent would have 5 bonds"),
    ("(1-chloroacetyl)benzene", "C1 of the side group “1-chloroacetyl” would have 5 bonds"),
    ("etha-1,1-diene", "C1 of your parent would have too many bonds to the next carbon."),
  ] {
    expect refusal(answer).contains(reason)
  }
}
