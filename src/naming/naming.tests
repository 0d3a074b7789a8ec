// Names worked out by hand from the textbook rules.
import /src/smiles
import ./scope { Obstacle, Reason }

// Each line has a structure and then its name.
fn expect_names(lines: Str) {
  for line in lines.lines() {
    (structure, some(name)) = line.cut(' ') else panic("a line has no name")
    expect Naming.of(smiles.read(structure)).name() == name.trim()
  }
}

fn refusal(structure: Str) -> Reason? {
  _ = Naming.of(smiles.read(structure)) catch obstacle { return obstacle.reason }
  none
}

test "alkanes" {
  expect_names("""
    C                          methane
    CC                         ethane
    CCCCCCCCCCCC               dodecane
    CC(C)C                     2-methylpropane
    CC(C)(C)C                  2,2-dimethylpropane
    CCC(CC)C                   3-methylpentane
    CC(C)CC(C)(C)C             2,2,4-trimethylpentane
    CCC(C)C(CC)CCC             4-ethyl-3-methylheptane
    CCC(CC)CC(C)(C)C           4-ethyl-2,2-dimethylhexane
    """)
}

test "ties between chains and between numberings" {
  expect_names("""
    CCCC(CC)C(C)C              3-ethyl-2-methylhexane
    CCC(C)C(C)CCCCC(C)C        2,7,8-trimethyldecane
    CCC(C)CC(CC)CC             3-ethyl-5-methylheptane
    CCC(C)C(CCC)C(C)C(C)C      2,3,5-trimethyl-4-propylheptane
    CCC(C)CC(CC(C)C)CC(C)C     2,6-dimethyl-4-(2-methylpropyl)octane
    CC(C)CC(C(C)CC)CC(C)C      2,5-dimethyl-4-(2-methylpropyl)heptane
    ClCC(CBr)CI                1-bromo-3-chloro-2-(iodomethyl)propane
    """)
}

test "branched side groups" {
  expect_names("""
    CCCC(C(C)C)CCC                            4-(1-methylethyl)heptane
    CCCC(C(C)(C)C)C(CC)CCC                    4-(1,1-dimethylethyl)-5-ethyloctane
    CCCC(C(C)C)(C(C)C)CCC                     4,4-bis(1-methylethyl)heptane
    CCCCCC(CC(C)CC)C(C(C)CCC)CCCCC            6-(1-methylbutyl)-7-(2-methylbutyl)dodecane
    CCCCCCC(CC(CCl)CCC)CCCCCC                 7-[2-(chloromethyl)pentyl]tridecane
    CCCCCCCCCCCC(CCCCCCCCCC)(CCCCCCCCCC)CCCCCCCCCCC  12,12-di(decyl)tricosane
    """)
}

test "halides" {
  expect_names("""
    CCl                        chloromethane
    ClC(Cl)(Cl)Cl              tetrachloromethane
    FC(Cl)Br                   bromochlorofluoromethane
    CCI                        iodoethane
    CC(Cl)Cl                   1,1-dichloroethane
    FC(F)(F)C(Cl)Br            2-bromo-2-chloro-1,1,1-trifluoroethane
    CC(Cl)C(Br)C               2-bromo-3-chlorobutane
    CC(C)CCC(Br)C              2-bromo-5-methylhexane
    CCC(CCl)CC                 3-(chloromethyl)pentane
    CCC(C)CCl                  1-chloro-2-methylbutane
    """)
}

test "alkenes and alkynes" {
  expect_names("""
    C=C                        ethene
    C#C                        ethyne
    CC=C                       propene
    CC#C                       propyne
    C=C=C                      propa-1,2-diene
    C=CCl                      chloroethene
    ClC=CCl                    1,2-dichloroethene
    ClCC=C                     3-chloroprop-1-ene
    CC(C)=C                    2-methylprop-1-ene
    CC=CC                      but-2-ene
    CC(C)CC=CC                 5-methylhex-2-ene
    C=CC(C)=C                  2-methylbuta-1,3-diene
    CC#CC#C                    penta-1,3-diyne
    """)
}

test "the parent holds the most multiple bonds, even if another chain is longer" {
  expect_names("""
    CCCC(=C)CC                 2-ethylpent-1-ene
    CCCC(C=C)CCCC              3-propylhept-1-ene
    C=CC(=C)C=C                3-methylidenepenta-1,4-diene
    C=CC(C=C)CC=C              3-ethenylhexa-1,5-diene
    C=CC(C#C)C=C               3-ethynylpenta-1,4-diene
    C=CCCC(CC=C)CCC=C          5-(prop-2-enyl)nona-1,8-diene
    C=CCC(=C(C)C)CC=C          4-(1-methylethylidene)hepta-1,6-diene
    """)
}

test "a double bond gets the lower number only when it ties with a triple bond" {
  expect_names("""
    CC=CC#C                    pent-3-en-1-yne
    C#CCC=C                    pent-1-en-4-yne
    C=CC=CC#C                  hexa-1,3-dien-5-yne
    C=CC#CC#C                  hex-1-ene-3,5-diyne
    """)
}

test "an invalid structure has no name, and the atoms at fault are listed" {
  expect Naming.of(smiles.read("CC(C)(C)(C)CFC")) fails Obstacle {
    reason: :overbonded,
    atoms: [1, 6],
  }

  expect refusal("CC.C") == :separate_pieces
}

test "the rules stop at 100 atoms, and need a carbon" {
  expect Naming.of(smiles.read("C".repeat(100))).name() == "hectane"
  expect refusal("C".repeat(101)) == :too_large
  expect refusal(each("O", "ClCl", "NN")) == :no_carbon
}
