import ./analysis { Analysis }

table expected(example: Example) -> Str? {
  :bent_chain           => "3-methylhexane"
  :tied_chains          => "3-ethyl-2-methylhexane"
  :isooctane            => "2,2,4-trimethylpentane"
  :alphabet             => "2-bromo-3-chlorobutane"
  :short_alkene         => "2-ethylpent-1-ene"
  :alkenol              => "pent-4-en-2-ol"
  :halothane            => "2-bromo-2-chloro-1,1,1-trifluoroethane"
  :diacetone            => "4-hydroxy-4-methylpentan-2-one"
  :lactic_acid          => "2-hydroxypropanoic acid"
  :menthol              => "5-methyl-2-(1-methylethyl)cyclohexan-1-ol"
  :ibuprofen            => "2-[4-(2-methylpropyl)phenyl]propanoic acid"
  :overbonded or :ester => none
}

test "each example is the molecule that its title says" {
  example = each(Example.all)
  expect Analysis.of(example.drawing()).name() == expected(example)
}
