// The reasons for Can't tell, and what's said about each.
import /src/naming/prefix { Form }
import /src/naming/scope { max_atoms }
import ./typing

// The step that meets one of these fails with it.
pub type Doubt =
  // `before` and `after` are what was typed on each side of the place where the reading stopped.
  | stopped(before: Text, after: Text, is_at_stray_number: Bool)
  | missing_number(part: Text)
  // The prefix has a number that can't be its place, but may be its own.
  | unclear_number(prefix: Text)
  | too_many_numbers(Surplus)
  | stereochemistry
  | too_many_atoms(most: Int)

// A prefix or an ending that has `count` numbers, which is more than its multiplier says.
pub data Surplus { part: Text, count: Int, form: Form = :simple, may_own_its_numbers: Bool = false }

// How much of the answer to quote on each side of a stop.
const quoted_bytes = 24

const bracket_advice = "A side group's own number needs brackets, as in (2-butenyl)."

const counts_from_two = ["two", "three", "four", "five", "six", "seven", "eight", "nine"]

fn surplus_message(surplus: Surplus) -> Text {
  (part, count) = (typing.hyphenated(surplus.part), surplus.count)
  if count > max_atoms {
    return "“{part}” has too many numbers: no multiplier here is as large as {count}."
  }

  how_many: Text = counts_from_two.get(count - 2) else "{count}"
  need = "{how_many} numbers need “{surplus.form.multiplier(count)}”."
  if not surplus.may_own_its_numbers { return "“{part}” has too many numbers: {need}" }
  "It isn't clear whose numbers are in “{part}”. As its places, {need} {bracket_advice}"
}

pub fn Doubt.message(self) -> Text {
  match self {
    :stopped(before, after, is_at_stray_number) => {
      (ending, start) = (before.last_bytes(quoted_bytes), after.first_bytes(quoted_bytes))
      behind = "“{if ending == before { "" } else { "…" }}{ending}”"
      ahead = "“{start}{if start == after { "" } else { "…" }}”"
      place: Text = match (before.is_empty(), after.is_empty()) {
        (true, true) => return "There's no answer to read."
        (true, false) => "at the start, {ahead}"
        (false, true) => "at the end, after {behind}, since the name isn't finished"
        (false, false) => "after {behind}, at {ahead}"
      }

      remark = if is_at_stray_number { " A number there has nothing to go with." } else { "" }
      "The reading stopped {place}.{remark} The help lists the spellings that can be read."
    }
    :missing_number(part) => "A number is missing for “{part}”."
    :unclear_number(prefix) => "It isn't clear whose number is in “{prefix}”. {bracket_advice}"
    :too_many_numbers(surplus) => surplus_message(surplus)
    :stereochemistry => "Cis, trans, E, Z, R and S can't be checked against a drawing."
    :too_many_atoms(most) =>
      "The reading stopped, since that would have over {most.with_commas()} atoms."
  }
}
