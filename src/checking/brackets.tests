import ./mistakes { mistake_in }

// Returns the ways of writing a group that are right, where @ stands for it in a name.
fn right_ways(name: Str, group: Str, ways: [Str]) -> Text {
  ways.filter(way => mistake_in(name.replace("@", way.replace("@", group))) is none).join(" ")
}

const twice: List<Str> = ["di@", "di(@)", "bis@", "bis(@)"]

test "each kind of side group has its own brackets and multiplier" {
  for (group, alone, multiplied) in [
    ("chloro", "@", "di@"),
    ("methyl", "@", "di@"),
    ("decyl", "@", "di(@)"),
    ("prop-2-enoyl", "@ (@)", "di(@)"),
    ("propenoyl", "@ (@)", "di@ di(@)"),
    ("pentyloxy", "@ (@)", "bis(@)"),
    ("eth-1-enyl", "@ (@)", "di@ di(@)"),
    ("isopropyl", "@ (@)", "di@ di(@) bis(@)"),
    ("ethanoyl", "@ (@)", "di@ di(@) bis(@)"),
  ] {
    expect (group, right_ways("2-@butanedioic acid", group, ["@", "(@)"])) == (group, alone)
    expect (group, right_ways("2,3-@butanedioic acid", group, twice)) == (group, multiplied)
  }
}

test "brackets are needed straight after another prefix, and optional after a number there" {
  expect right_ways("chloro@methanol", each("methoxy", "vinyloxy"), ["@", "(@)"]) == "(@)"
  expect right_ways("1-chloro-1-@methanol", "methoxy", ["@", "(@)"]) == "@ (@)"
  expect right_ways("chloro@methanol", "fluoro", ["@", "(@)"]) == "@"
}
