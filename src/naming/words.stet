// The number words in names, such as the hex in hexane and the tri in trimethyl.
import ./scope { max_atoms }

const units = ["", "hen", "do", "tri", "tetra", "penta", "hexa", "hepta", "octa", "nona"]

const tens = [
  "", "deca", "cosa", "triaconta", "tetraconta", "pentaconta", "hexaconta", "heptaconta",
  "octaconta", "nonaconta", "hecta",
]

// Returns the word that says how many of something there are, which is empty for one.
pub fn multiplier(count: Int) -> Text {
  require 1 <= count <= max_atoms

  match count {
    1 => ""
    2 => "di"
    11 => "undeca"
    20 => "icosa"
    21 => "henicosa"
    else => "{units[count % 10]}{tens[count / 10]}"
  }
}

// Returns the multiplier for a side group that has prefixes of its own.
pub fn compound_multiplier(count: Int) -> Text {
  match count {
    1 => ""
    2 => "bis"
    3 => "tris"
    else => "{multiplier(count)}kis"
  }
}

// Returns the word for a chain of this many carbons.
pub fn stem(length: Int) -> Text {
  match length {
    1 => "meth"
    2 => "eth"
    3 => "prop"
    4 => "but"
    else => multiplier(length).trim_suffix("a")
  }
}

test "the stems are the ones in the IUPAC tables" {
  expect [5, 9, 10, 11, 12, 13, 20, 21, 22, 23].map(length => stem(length)).join(" ")
    == "pent non dec undec dodec tridec icos henicos docos tricos"
  expect [30, 31, 32, 48, 99, 100].map(length => stem(length)).join(" ")
    == "triacont hentriacont dotriacont octatetracont nonanonacont hect"
}
