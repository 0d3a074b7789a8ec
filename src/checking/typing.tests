test "capitals, spaces, hyphens and the shapes of brackets are set aside" {
  expect Bare.of(" 2-[4-(Chloro methyl)\u{a0}phenyl}Ethanol").text
    == "2(4(chloromethyl)phenyl)ethanol"
  expect Bare.of("2-2-dimethyl").text == "2-2dimethyl"
}

test "each byte is traced back to what was typed" {
  expect Bare.of(" 2-é B").offsets == [1, 3, 3, 6]
}

test "a hyphen goes between a number and a word, and nowhere else" {
  expect has_right_hyphens(each("2,2-bis(1-Methylethyl)-3-oxo butanoic acid", "ethane"))
  expect not has_right_hyphens(each("2-methyl-butane", "2methylbutane", "butan-2ol", "-ethane"))
}

expect hyphenated("2(1chloroethyl)but3enoicacid") == "2-(1-chloroethyl)but-3-enoic acid"
expect outline("[(2,2-dimethylpentyl)oxy]") == "((dimethylpentyl)oxy)"
