// Names worked out by hand from the textbook rules.
import /src/smiles
import ./scope { Obstacle, Reason }

// Each line has a structure and then its name.
fn expect_names(lines: Str) {
  for line in lines.lines() {
    (structure, some(name)) = line.cut(' ') else panic("a line has no name")
    expect Naming.of(smiles.read(structure)).name() == name.trim()
  }
}

fn refusal(structure: Str) -> Reason? {
  _ = Naming.of(smiles.read(structure)) catch obstacle { return obstacle.reason }
  none
}

test "alkanes" {
  expect_names("""
    C                          methane
    CC                         ethane
    CCCCCCCCCCCC               dodecane
    CC(C)C                     2-methylpropane
    CC(C)(C)C                  2,2-dimethylpropane
    CCC(CC)C                   3-methylpentane
    CC(C)CC(C)(C)C             2,2,4-trimethylpentane
    CCC(C)C(CC)CCC             4-ethyl-3-methylheptane
    CCC(CC)CC(C)(C)C           4-ethyl-2,2-dimethylhexane
    """)
}

test "ties between chains and between numberings" {
  expect_names("""
    CCCC(CC)C(C)C              3-ethyl-2-methylhexane
    CCC(C)C(C)CCCCC(C)C        2,7,8-trimethyldecane
    CCC(C)CC(CC)CC             3-ethyl-5-methylheptane
    CCC(C)C(CCC)C(C)C(C)C      2,3,5-trimethyl-4-propylheptane
    CCC(C)CC(CC(C)C)CC(C)C     2,6-dimethyl-4-(2-methylpropyl)octane
    CC(C)CC(C(C)CC)CC(C)C      2,5-dimethyl-4-(2-methylpropyl)heptane
    ClCC(CBr)CI                1-bromo-3-chloro-2-(iodomethyl)propane
    """)
}

test "branched side groups" {
  expect_names("""
    CCCC(C(C)C)CCC                            4-(1-methylethyl)heptane
    CCCC(C(C)(C)C)C(CC)CCC                    4-(1,1-dimethylethyl)-5-ethyloctane
    CCCC(C(C)C)(C(C)C)CCC                     4,4-bis(1-methylethyl)heptane
    CCCCCC(CC(C)CC)C(C(C)CCC)CCCCC            6-(1-methylbutyl)-7-(2-methylbutyl)dodecane
    CCCCCCC(CC(CCl)CCC)CCCCCC                 7-[2-(chloromethyl)pentyl]tridecane
    CCCCCCCCCCCC(CCCCCCCCCC)(CCCCCCCCCC)CCCCCCCCCCC  12,12-di(decyl)tricosane
    """)
}

test "halides" {
  expect_names("""
    CCl                        chloromethane
    ClC(Cl)(Cl)Cl              tetrachloromethane
    FC(Cl)Br                   bromochlorofluoromethane
    CCI                        iodoethane
    CC(Cl)Cl                   1,1-dichloroethane
    FC(F)(F)C(Cl)Br            2-bromo-2-chloro-1,1,1-trifluoroethane
    CC(Cl)C(Br)C               2-bromo-3-chlorobutane
    CC(C)CCC(Br)C              2-bromo-5-methylhexane
    CCC(CCl)CC                 3-(chloromethyl)pentane
    CCC(C)CCl                  1-chloro-2-methylbutane
    """)
}

test "alkenes and alkynes" {
  expect_names("""
    C=C                        ethene
    C#C                        ethyne
    CC=C                       propene
    CC#C                       propyne
    C=C=C                      propa-1,2-diene
    C=CCl                      chloroethene
    ClC=CCl                    1,2-dichloroethene
    ClCC=C                     3-chloroprop-1-ene
    CC(C)=C                    2-methylprop-1-ene
    CC=CC                      but-2-ene
    CC(C)CC=CC                 5-methylhex-2-ene
    C=CC(C)=C                  2-methylbuta-1,3-diene
    CC#CC#C                    penta-1,3-diyne
    """)
}

test "the parent holds the most multiple bonds, even if another chain is longer" {
  expect_names("""
    CCCC(=C)CC                 2-ethylpent-1-ene
    CCCC(C=C)CCCC              3-propylhept-1-ene
    C=CC(=C)C=C                3-methylidenepenta-1,4-diene
    C=CC(C=C)CC=C              3-ethenylhexa-1,5-diene
    C=CC(C#C)C=C               3-ethynylpenta-1,4-diene
    C=CCCC(CC=C)CCC=C          5-(prop-2-enyl)nona-1,8-diene
    C=CCC(=C(C)C)CC=C          4-(1-methylethylidene)hepta-1,6-diene
    """)
}

test "a double bond gets the lower number only when it ties with a triple bond" {
  expect_names("""
    CC=CC#C                    pent-3-en-1-yne
    C#CCC=C                    pent-1-en-4-yne
    C=CC=CC#C                  hexa-1,3-dien-5-yne
    C=CC#CC#C                  hex-1-ene-3,5-diyne
    """)
}

test "alcohols" {
  expect_names("""
    CO                         methanol
    CCO                        ethanol
    C=CO                       ethenol
    OCO                        methanediol
    OCCO                       ethane-1,2-diol
    ClCCO                      2-chloroethan-1-ol
    CC(C)(C)O                  2-methylpropan-2-ol
    OCC(O)C(O)CO               butane-1,2,3,4-tetrol
    C=CCC(O)C                  pent-4-en-2-ol
    CCCCC(CC)CO                2-ethylhexan-1-ol
    C=CCC(CO)CO                2-(prop-2-enyl)propane-1,3-diol
    OCC(CO)(CO)CO              2,2-bis(hydroxymethyl)propane-1,3-diol
    CC(C)=CCCC(C)=CCO          3,7-dimethylocta-2,6-dien-1-ol
    """)
}

test "the e stays before a multiplier that starts with a vowel" {
  expect_names("""
    OCC(O)C(O)C(O)C(O)C(O)C(O)CO   octane-1,2,3,4,5,6,7,8-octol
    C=CC#CC#CC#CC#CC#CC#CC#CC#CC   nonadec-1-ene-3,5,7,9,11,13,15,17-octayne
    """)
}

test "aldehydes and ketones" {
  expect_names("""
    C=O                        methanal
    CC=O                       ethanal
    O=CC=O                     ethanedial
    C=CC=O                     prop-2-enal
    CC(C)=O                    propan-2-one
    CC(=O)CC(=O)C              pentane-2,4-dione
    CC(C)=CC(C)=O              4-methylpent-3-en-2-one
    CC(=O)CC(C)(C)O            4-hydroxy-4-methylpentan-2-one
    CC(=O)CCC=O                4-oxopentanal
    OCC(O)C(O)C(O)C(O)C=O      2,3,4,5,6-pentahydroxyhexanal
    CC(=O)C(C(C)=O)C(C)=O      3-acetylpentane-2,4-dione
    """)
}

test "carboxylic acids" {
  expect_names("""
    OC=O                       methanoic acid
    CC(=O)O                    ethanoic acid
    OC(=O)C(=O)O               ethanedioic acid
    ClC(Cl)(Cl)C(=O)O          2,2,2-trichloroethanoic acid
    CC(O)C(=O)O                2-hydroxypropanoic acid
    CC(=O)C(=O)O               2-oxopropanoic acid
    OC(=O)C=CC(=O)O            but-2-enedioic acid
    CCCC(CCC)C(=O)O            2-propylpentanoic acid
    CCCCCCCCC=CCCCCCCCC(=O)O   octadec-9-enoic acid
    O=CC(C)C(=O)O              2-methyl-3-oxopropanoic acid
    CCC(C=O)C(=O)O             2-formylbutanoic acid
    CCCC(CC=O)C(=O)O           2-(2-oxoethyl)pentanoic acid
    OC(=O)C(C(=O)C=C)C(=O)O    2-(prop-2-enoyl)propanedioic acid
    OC(=O)C(C(=O)CCl)C(=O)O    2-(2-chloroacetyl)propanedioic acid
    """)
}

test "rings" {
  expect_names("""
    C1CC1                      cyclopropane
    CC1CCCCC1                  methylcyclohexane
    CC1CCC(CC)C1               1-ethyl-3-methylcyclopentane
    CCC1CCC(C)CC1C             1-ethyl-2,4-dimethylcyclohexane
    CC1CC(C)(C)CCC1            1,1,3-trimethylcyclohexane
    CC(C)C1CCCCC1              (1-methylethyl)cyclohexane
    C1=CCCCC1                  cyclohexene
    C1#CCCCCCC1                cyclooctyne
    CC1C=CCCC1                 3-methylcyclohex-1-ene
    CC1=CCCCC1C                1,6-dimethylcyclohex-1-ene
    CC1C=CC=C1                 5-methylcyclopenta-1,3-diene
    C1=CC=CC=CC=C1             cycloocta-1,3,5,7-tetraene
    C=C1CCCCC1                 methylidenecyclohexane
    CC1=CCC(C(=C)C)CC1         1-methyl-4-(1-methylethenyl)cyclohex-1-ene
    """)
}

test "groups on rings" {
  expect_names("""
    OC1CCCCC1                  cyclohexanol
    O=C1CCCC1                  cyclopentanone
    OC1C=CCCC1                 cyclohex-2-en-1-ol
    CC1CCC(C(C)C)C(O)C1        5-methyl-2-(1-methylethyl)cyclohexan-1-ol
    O=C1C=CC(=O)C=C1           cyclohexa-2,5-diene-1,4-dione
    CC(=O)C1CCCCC1=O           2-acetylcyclohexan-1-one
    O=CC1CCCCC1                cyclohexanecarbaldehyde
    OC(=O)C1CC1                cyclopropanecarboxylic acid
    OC(=O)C1=CCCC1             cyclopent-1-ene-1-carboxylic acid
    OC(=O)C1CCC(=O)CC1         4-oxocyclohexane-1-carboxylic acid
    OC(=O)C1C(C(=O)O)C1C(=O)O  cyclopropane-1,2,3-tricarboxylic acid
    OC(=O)CC1CCCC1C(=O)O       2-(carboxymethyl)cyclopentane-1-carboxylic acid
    """)
}

test "a ring or a chain as the parent" {
  expect_names("""
    CCCC1CC1                   propylcyclopropane
    CCCCC1CC1                  1-cyclopropylbutane
    CCCCC1=CC1                 1-butylcycloprop-1-ene
    C=CC1CCCCC1                ethenylcyclohexane
    OCC1CCCCC1                 cyclohexylmethanol
    OCC1CCCCC1O                2-(hydroxymethyl)cyclohexan-1-ol
    CC(=O)C1CC1                1-cyclopropylethan-1-one
    OCCC1C=CCCC1               2-(cyclohex-2-enyl)ethan-1-ol
    OC(=O)C=C1CCCC1            2-cyclopentylideneethanoic acid
    OC(=O)CCC1CCC1C            3-(2-methylcyclobutyl)propanoic acid
    CCC(C(=O)C1CC1)C(=O)O      2-(cyclopropylcarbonyl)butanoic acid
    """)
}

test "benzene, whichever way its double bonds are drawn" {
  expect_names("""
    C1=CC=CC=C1                     benzene
    CC1=CC=CC=C1                    methylbenzene
    CC1=C(C)C=CC=C1                 1,2-dimethylbenzene
    CC1C(C)=CC=CC=1                 1,2-dimethylbenzene
    ClC1=CC=C(Br)C=C1               1-bromo-4-chlorobenzene
    OC1=CC=CC=C1                    phenol
    OC1=C(Cl)C=C(Cl)C=C1            2,4-dichlorophenol
    OC1=CC=C(O)C=C1                 benzene-1,4-diol
    O=CC1=CC=CC=C1                  benzaldehyde
    OC(=O)C1=CC=CC=C1O              2-hydroxybenzoic acid
    OC(=O)C1=CC=C(C(=O)O)C=C1       benzene-1,4-dicarboxylic acid
    CCCCCCCC1=CC=CC=C1              1-phenylheptane
    OC(Cl)C1=CC=CC=C1               chloro(phenyl)methanol
    OCC1=CC=C(Cl)C=C1               (4-chlorophenyl)methanol
    CCC(C(=O)C1=CC=CC=C1)C(=O)O     2-benzoylbutanoic acid
    CC(C)CC1=CC=C(C(C)C(=O)O)C=C1   2-[4-(2-methylpropyl)phenyl]propanoic acid
    """)
}

test "ethers" {
  expect_names("""
    COC                        methoxymethane
    CCOCC                      ethoxyethane
    COC(C)(C)C                 2-methoxy-2-methylpropane
    COCCOC                     1,2-dimethoxyethane
    CC(C)OC(C)C                2-(1-methylethoxy)propane
    CCCCCOCCCCCC               1-(pentyloxy)hexane
    C=CCOCC=C                  3-(prop-2-enyloxy)prop-1-ene
    CCCC(C)COCCO               2-[(2-methylpentyl)oxy]ethan-1-ol
    COCCl                      chloro(methoxy)methane
    COC1=CC=CC=C1              methoxybenzene
    OCCOC1CCCC1                2-(cyclopentyloxy)ethan-1-ol
    COC1=CC(C=O)=CC=C1O        4-hydroxy-3-methoxybenzaldehyde
    OC(=O)COC1=CC=C(Cl)C=C1Cl  2-(2,4-dichlorophenoxy)ethanoic acid
    """)
}

test "primary amines, and no other nitrogen" {
  expect_names("""
    CN                         methanamine
    CC(N)C                     propan-2-amine
    NCCCCCCN                   hexane-1,6-diamine
    NCCO                       2-aminoethan-1-ol
    CC(N)C(=O)O                2-aminopropanoic acid
    NC1CCCCC1                  cyclohexanamine
    NC1=CC=C(C)C=C1            4-methylaniline
    NC1=CC=C(N)C=C1            benzene-1,4-diamine
    """)
  expect refusal(each("CC(N)=O", "O=CN(C)C")) == :amide
  expect refusal("CC#N") == :nitrile
  expect refusal(each("CC=N", "CC=NC")) == :imine
  expect refusal(each("CNC", "CN(C)C")) == :substituted_amine
  expect refusal(each("CNO", "CN=O", "CNN")) == :heteroatom_bond
  expect refusal("NC(N)=O") == :carbonate
}

test "only one ring is covered, and only of carbon" {
  expect refusal(each("C1CC1C1CC1", "C1CCC2CCCCC2C1", "C1CC12CC2")) == :several_rings
  expect refusal(each("C1CO1", "C1=CC=NC=C1", "O=C1CCCO1")) == :heterocycle
}

test "groups that the rules don't cover are refused, and not taken for ones that they do" {
  expect refusal(each("CC(=O)OC", "O=COC", "CC(=O)OC(C)=O")) == :ester
  expect refusal(each("CC(=O)Cl", "O=CF")) == :acid_halide
  expect refusal(each("OC(=O)O", "ClC(=O)Cl", "OC(=O)Cl")) == :carbonate
  expect refusal(each("C=C=O", "O=C=O")) == :ketene
  expect refusal(each("COO", "COCl", "CC(=O)OO")) == :heteroatom_bond
  expect refusal("OC(=O)CC(O)(C(=O)O)CC(=O)O") == :many_acids
  expect refusal("O=CC(C=O)C=O") == :many_aldehydes
}

test "an invalid structure has no name, and the atoms at fault are listed" {
  expect Naming.of(smiles.read("CC(C)(C)(C)CFC")) fails Obstacle {
    reason: :overbonded,
    atoms: [1, 6],
  }

  expect refusal("CC.C") == :separate_pieces
}

test "the rules stop at 100 atoms, and need a carbon" {
  expect Naming.of(smiles.read("C".repeat(100))).name() == "hectane"
  expect refusal("C".repeat(101)) == :too_large
  expect refusal(each("O", "ClCl", "NN")) == :no_carbon
}
