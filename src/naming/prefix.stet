// The names of side groups, such as chloro or 1-methylethyl, and their alphabetical order.
import ./words

// This decides a prefix's brackets and its multiplier.
pub type Form =
  | halogen   // dichloro
  | simple    // dimethyl
  | long      // tri(decyl), since tridecyl is a different group
  | numbered  // di(prop-2-enyl)
  | compound  // bis(1-methylethyl)

pub fn Form.multiplier(self, count: Int) -> Text {
  if self == :compound { words.compound_multiplier(count) } else { words.multiplier(count) }
}

pub type Prefix {
  pub readonly text: Text,
  pub readonly form: Form,
  pub readonly sort_key: List<Int>,
}

pub fn Prefix.new(take text: Text, form: Form) -> Prefix {
  Prefix { sort_key: sort_key(text), text, form }
}

// Prefixes are ordered by their letters, and then by their locants. The text itself comes last so
// that different prefixes never tie. Each part ends in a 0, which puts a shorter part first and
// lets keys be joined. Only a user's answer can have sec- or tert-, whose letters don't count.
fn sort_key(text: Str) -> List<Int> {
  counted = text.replace("sec-", "").replace("tert-", "")
  letters = counted.bytes.filter(byte => byte.is_letter()).map(byte => Int(byte))
  locants = text.split_in(not_digits).filter_map(digits => digits.to_int())
  letters + [0] + locants + [0] + text.bytes.map(byte => Int(byte)) + [0]
}

const not_digits = ascii_set_where(byte => byte is not '0'..='9')

// Returns the prefix as it's written for this many of the group, without their locants.
pub fn Prefix.multiplied(self, count: Int, needs_brackets: Bool) -> Text {
  is_enclosed = needs_brackets or @form is :compound | :numbered or (@form == :long and count > 1)
  @form.multiplier(count) + if is_enclosed { enclosed(@text) } else { @text }
}

// Returns the prefix for this group when it's attached through another, as in cyclohexylcarbonyl.
pub fn Prefix.extended(self, link: Str) -> Prefix {
  Prefix((if @form == :compound { enclosed(@text) } else { @text }) + link, :compound)
}

// Brackets nest as {[()]}, and then start again.
pub fn enclosed(text: Str) -> Text {
  var depth = 0, deepest = 0
  for byte in text.bytes {
    if byte is '(' | '[' | '{' { depth += 1 }
    if byte is ')' | ']' | '}' { depth -= 1 }
    deepest = max(deepest, depth)
  }

  match deepest % 3 {
    0 => "({text})"
    1 => "[{text}]"
    else => "\{{text}}"
  }
}

test "prefixes sort by their letters, and then by their locants as numbers" {
  in_order = [
    "2,2-dimethylpropyl", "ethyl", "methyl", "2-methyldodecyl", "10-methyldodecyl", "1-methylethyl",
  ]
  expect in_order.map(text => sort_key(text)).is_sorted()
}

expect enclosed(enclosed(enclosed(enclosed("a")))) == "(\{[(a)]})"
