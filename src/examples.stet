// The drawings that come with the program. Each is stored as the keys that draw it.
import ./drawing { Drawing }
import ./keys
import ./sketch { Sketch }

pub table Example | title: Str                                 | typed: Str {
  bent_chain      | "The longest chain isn't the straight one" | "666644422"
  tied_chains     | "Two chains of the same length"            | "66666444228848"
  isooctane       | "Isooctane: the first point of difference" | "666648244822"
  alphabet        | "The alphabet breaks a tie"                | "66648b248l"
  short_alkene    | "A double bond beats a longer chain"       | "668=2666"
  alkenol         | "An OH outranks a double bond"             | "6=668o26"
  halothane       | "Halothane, an anesthetic"                 | "f68f22f868l26b"
  diacetone       | "A ketone outranks an alcohol"             | "68o228668o=26"
  lactic_acid     | "Lactic acid, from sour milk"              | "62o868o=26o"
  menthol         | "Menthol: numbering a ring"                | "68o23691374147469"
  ibuprofen       | "Ibuprofen: the ring as a side group"      | "628669=63=62868o=26o44414=7"
  overbonded      | "A carbon with five bonds"                 | "682286="
  ester           | "An ester, which is beyond the rules"      | "68o=26o66"
}

pub fn Example.drawing(self) -> Drawing {
  var pad = Sketch.new()
  for char in @typed.chars {
    change = keys.edit_for(:char(char)) else panic("an example has only drawing keys")
    pad.apply(change) catch refusal { panic("an example's edit was refused: {refusal.message}") }
  }

  pad.drawing
}
