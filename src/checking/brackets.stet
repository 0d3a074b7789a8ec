// The help's rule on a prefix's brackets, and on the multiplier that goes before them.
import /src/naming/prefix { Form }
import ./books
import ./written { Mention }

// `form` is that of the group's right name. `could_merge` says that it follows another prefix on a
// chain of one carbon, where there need be no number between them.
pub fn are_right(mention: Mention, form: Form, could_merge: Bool) -> Bool {
  are_allowed = if are_needed(mention, form, could_merge) {
    mention.is_bracketed
  } else {
    not mention.is_bracketed or are_optional(mention, form, could_merge)
  }

  are_allowed and has_right_multiplier(mention, form)
}

fn are_needed(mention: Mention, form: Form, could_merge: Bool) -> Bool {
  // It's straight after another prefix, as in chloro(methoxy)methane.
  if could_merge and not mention.is_numbered() { return true }

  // It has something on it, as in (2-chloroethyl).
  if form == :compound and mention.side.has_prefixes() { return true }

  mention.count > 1 and match form {
    :halogen | :simple => false
    :numbered => mention.side.has_number()  // di(prop-2-enyl), but dipropenoyl
    :compound => true                       // bis(pentyloxy)
    :long => true                           // di(decyl)
  }
}

fn are_optional(mention: Mention, form: Form, could_merge: Bool) -> Bool {
  // The program's own names have them, as in 1-(pentyloxy)pentane.
  if form is :numbered | :compound or could_merge { return true }

  // They may hold a needless number, as in (eth-1-enyl), or a book's name, as in (isopropyl).
  mention.side.has_number() or books.name_of(mention.side) is not none
}

// A book's name in brackets may keep the bis of the name that it replaces, as in bis(isopropyl).
fn has_right_multiplier(mention: Mention, form: Form) -> Bool {
  if mention.multiplier == form.multiplier(mention.count) { return true }
  mention.is_bracketed
    and books.name_of(mention.side) is not none
    and mention.multiplier == Form.compound.multiplier(mention.count)
}
