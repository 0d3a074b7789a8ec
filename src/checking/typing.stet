// Sets aside the parts of an answer that don't say which molecule is meant: its capitals, spaces,
// hyphens and shapes of bracket.
import unicode

// An answer as the parser reads it, such as 2methylbutan2ol. `offsets` says where each of its bytes
// came from in what was typed.
pub data Bare { text: Text, offsets: List<Size> }

// Returns none for a space.
fn plain_char(char: Char) -> Char? {
  match char {
    '[' | '{' => '('
    ']' | '}' => ')'
    else => if char.is_space() { none } else { char.lower_ascii() }
  }
}

// Returns the text in lower case, with round brackets and no spaces.
pub fn plain(typed: Str) -> Text {
  var text: Text = ""
  for char in typed.chars { text.push_char(plain_char(char) else continue) }
  text
}

// A hyphen stays between two digits, so that 2-2 isn't read as 22.
pub fn Bare.of(typed: Str) -> Bare {
  var bare = Bare { text: "", offsets: [] }, hyphen: Size? = none
  for (offset, typed_char) in unicode.char_indices(typed) {
    char = plain_char(typed_char) else continue
    if char == '-' {
      hyphen = offset
      continue
    }

    if hyphen.take() is some(at) and char.is_digit() and bare.text.bytes.last() is some('0'..='9') {
      bare.push('-', at)
    }

    bare.push(char, offset)
  }

  bare
}

fn Bare.push(edit self, char: Char, offset: Size) {
  @text.push_char(char)
  @offsets.grow_to(@text.size, offset)
}

// Puts the hyphens and the space back into a piece of a bare answer.
pub fn hyphenated(bare: Str) -> Text {
  var text: Text = "", previous = '('
  for char in bare.chars {
    if is_numeric(char) != is_numeric(previous) and previous != '(' { text.push('-') }
    text.push_char(char)
    previous = char
  }

  with_italics_set_off(text)
    .replace("secbutyl", "sec-butyl")
    .replace("tertbutyl", "tert-butyl")
    .replace("acid", " acid")
}

// Books write both ditert-butyl and di-tert-butyl. Every multiplier ends in an a or an i.
pub fn with_italics_set_off(name: Str) -> Text {
  name
    .replace("isec", "i-sec")
    .replace("asec", "a-sec")
    .replace("itert", "i-tert")
    .replace("atert", "a-tert")
}

fn is_numeric(char: Char) -> Bool { char.is_digit() or char == ',' }

pub fn has_right_hyphens(typed: Str) -> Bool {
  with_italics_set_off(plain(typed)) == plain(hyphenated(Bare.of(typed).text))
}

// Returns just the words and the brackets, which stay the same wherever the numbers are put.
pub fn outline(name: Str) -> Text { plain(name).split_in(numbers_and_hyphens).list().join("") }

const numbers_and_hyphens = ascii_set("0123456789,-")

// Says whether there's a cis, trans, E, Z, R or S, as in (2R,3S)- or trans-2-butene.
pub fn has_stereochemistry(typed: Str) -> Bool {
  text = plain(typed)
  if text.contains("cis") or text.contains("trans") { return true }
  words = text.replace("s-butyl", "butyl").split_in(not_letters).list()
  words.size > 1 and words.any(word => word is "e" | "z" | "r" | "s" | "ez" | "rs")
}

const not_letters = ascii_set_where(byte => not byte.is_letter())
