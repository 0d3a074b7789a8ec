// Turns a numbered skeleton into words.
import ./prefix { Form, Prefix }
import ./skeleton { Skeleton }
import ./words

// All of the substituents that share a prefix, as in 2,3-dimethyl.
pub data Citation { prefix: Prefix, locants: List<Int> }

pub type Role = substituents(Citation) | stem | bonds

// A name is its parts, joined.
pub data Part { text: Text, role: Role }

pub fn joined(parts: [Part]) -> Text { parts.map(part => part.text).join("") }

pub fn locant_list(locants: [Int]) -> Text { locants.map(locant => "{locant}").join(",") }

fn citations(skeleton: Skeleton) -> List<Citation> {
  var found = Map<Text, Citation>()
  for each in skeleton.substituents {
    found.get_or_insert(each.prefix.text, Citation { prefix: each.prefix, locants: [] }).locants
      .push(each.locant)
  }

  found.values()
}

fn prefix_parts(skeleton: Skeleton, shows_locants: Bool) -> List<Part> {
  var parts = List<Part>()
  for index, citation in citations(skeleton) {
    // With no locant between two prefixes, the first could be read as part of the second.
    needs_brackets = not shows_locants and index > 0 and citation.prefix.form != :halogen
    word = citation.prefix.multiplied(citation.locants.size, needs_brackets)
    hyphen = if index > 0 { "-" } else { "" }
    text = if shows_locants { "{hyphen}{locant_list(citation.locants)}-{word}" } else { word }
    parts.push(Part { text, role: :substituents(citation) })
  }

  parts
}

// A locant says nothing if there's one atom, or if there's one group and every atom is alike.
fn needs_locants(parent: Skeleton) -> Bool {
  parent.atoms.size > 1 and not (parent.atoms.size == 2 and parent.substituents.size == 1)
}

pub fn parent_name(parent: Skeleton) -> List<Part> {
  var parts = prefix_parts(parent, needs_locants(parent))
  parts.push(Part { text: words.stem(parent.atoms.size), role: :stem })
  parts.push(Part { text: "ane", role: :bonds })
  parts
}

fn form_of(side: Skeleton) -> Form {
  if not side.substituents.is_empty() { return :compound }
  if side.atoms.size >= 10 { :long } else { :simple }
}

// Names a side group that's attached by its first atom.
pub fn side_group(side: Skeleton) -> Prefix {
  prefixes = joined(prefix_parts(side, shows_locants: side.atoms.size > 1))
  Prefix("{prefixes}{words.stem(side.atoms.size)}yl", form_of(side))
}
