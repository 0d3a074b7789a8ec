import ./typing { Bare }
import ./written { Core }

// Writes out the parts, with each one's count and then its locants.
fn shown(backbone: Backbone) -> Text {
  prefixes = backbone.mentions.map(each => "{each.count}{each.locants}<{shown_side(each.side)}>")
  endings = backbone.endings.map(each => "{each.count}{each.locants}{each.kind.word}")
  (prefixes + ["{backbone.shape.name}{backbone.size}"] + endings).join(" ").replace(", ", ",")
}

fn shown_side(side: Side) -> Text {
  core: Text = match side.core {
    :simple(simple) => simple.name
    :carbons(backbone) => shown(backbone)
  }

  core + side.links.map(link => " {link.name}").join("")
}

// Returns the parts, or else what's left where the reading stopped.
fn parts_of(answer: Str) -> Text {
  bare = Bare.of(answer).text
  shown(parse(bare) catch Stopped(stop) { return "stops at {bare[stop.offset..]}" })
}

test "a name is read into its prefixes, its stem and its endings" {
  for (answer, parts) in [
    ("hectane", "chain100"),
    ("2,2-dimethylpropane", "2[2,2]<chain1 1[]yl> chain3"),
    ("hexa-1,3-dien-5-yn-2-ol", "chain6 2[1,3]en 1[5]yn 1[2]ol"),
    ("butane-1,2,3,4-tetrol", "chain4 4[1,2,3,4]ol"),
    ("cyclohexanecarboxylic acid", "ring6 1[]carboxylicacid"),
    ("4-chlorophenol", "1[4]<chloro> benzene6 1[1]ol"),
    ("chloro(methoxy)methane", "1[]<chloro> 1[]<chain1 1[1]yl oxy> chain1"),
    ("[(2-iodopentyl)oxy]benzene", "1[]<1[2]<iodo> chain5 1[]yl oxy> benzene6"),
  ] {
    expect parts_of(answer) == parts
  }
}

test "numbers before a stem go to the ending that needs them" {
  for (book, standard) in [
    ("2-butanol", "butan-2-ol"),
    ("1,3-butadiene", "buta-1,3-diene"),
    ("4-penten-2-ol", "pent-4-en-2-ol"),
    ("2-pent-4-enol", "pent-4-en-2-ol"),
    ("2-butenal", "but-2-enal"),
    ("1,2-ethenediol", "ethene-1,2-diol"),
    ("2-chloro-1-ethenol", "2-chloroethen-1-ol"),
    ("(2-methyl-1-propenyl)benzene", "(2-methylprop-1-enyl)benzene"),
    ("(1,3,5-tridecatrienyl)benzene", "(trideca-1,3,5-trienyl)benzene"),
  ] {
    expect parts_of(book) == parts_of(standard) and not parts_of(book).contains("stops")
  }
}

test "the count of numbers says whether tridecyl is one group or three" {
  expect parts_of("1-tridecylbenzene") == "1[1]<chain13 1[]yl> benzene6"
  expect parts_of("1,2,3-tridecylbenzene") == "3[1,2,3]<chain10 1[]yl> benzene6"
}

test "the reading stops where the answer stops making sense" {
  for (answer, rest) in [
    ("", ""),
    ("qwux6", "qwux6"),
    ("butan-2-oll", "l"),
    ("2-methyl", ""),
    ("2-metylbutane", "metylbutane"),
    ("2-2-dimethylpropane", "-2dimethylpropane"),
    ("cycloethane", "ethane"),
    ("3-(chloromethylpentane", ""),
    ("2-(methylamino)ethanol", "amino)ethanol"),
    ("2-butane", "2butane"),
    ("2-but-2-ene", "2but2ene"),
    ("4-(propan-2-yl)heptane", "propan2yl)heptane"),
    ("4-(2-propyl)heptane", "2propyl)heptane"),
    ("butan-02-ol", "02ol"),
    ("butan-99999999999999999999-ol", "99999999999999999999ol"),
  ] {
    expect parts_of(answer) == "stops at {rest}"
  }
}

test "a part that has too many numbers isn't read" {
  expect parts_of("2,2-methylpropane") fails Doubt.too_many_numbers(Surplus {
    part: "2,2methyl",
    ..,
  })

  expect parts_of("butane-1,2-ol") fails Doubt.too_many_numbers(Surplus { part: "1,2ol", .. })
}

test "brackets are read only as deep as a name's can be" {
  expect parts_of("(".repeat(5000)) == "stops at {"(".repeat(5000 - 101)}"
  expect not parts_of("(".repeat(100) + "methyl)".repeat(100) + "methane").contains("stops")
}
