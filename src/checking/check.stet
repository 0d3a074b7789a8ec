// Checks the user's own name for a molecule.
import /src/molecule { Molecule }
import /src/naming/naming { Naming }
import /src/naming/scope { Reason, max_atoms }
import /src/naming/skeleton { Skeleton }
import ./fingerprint
import ./mistakes { Mistake }
import ./numbers { Impossible, MissingNumber, UnclearNumber }
import ./parser { Stopped, Surplus }
import ./structure { Structure, TooManyAtoms }
import ./typing { Bare }

// The molecule that an answer describes, when that isn't the drawing.
pub data Other { formula: Text, is_isomer: Bool, identity: Identity }

pub type Identity = named(Text) | unnamed(Reason)

// `before` and `after` are what was typed on each side of the place where the reading stopped.
pub type Doubt =
  | stopped(before: Text, after: Text, is_at_stray_number: Bool)
  | missing_number(Text)
  | unclear_number(Text)
  | too_many_numbers(Surplus)
  | stereochemistry
  | too_many_atoms

// A wrong name's `parent` has the drawing's atoms, in the order that the answer numbers them.
pub type Outcome =
  | right
  | wrong_name(Mistake, parent: Skeleton)
  | different(Other)
  | impossible(Impossible)
  | cant_tell(Doubt)

pub data Check { answer: Text, outcome: Outcome }

// `name` is the program's name for the molecule that's `drawn`.
pub fn Check.of(answer: Str, drawn: Molecule, name: Str) -> Check {
  claim result.answer == answer
  claim if answer == name { result.outcome is :right }

  is_own_name = typing.plain(answer) == typing.plain(name)
  Check { answer, outcome: if is_own_name { :right } else { outcome_of(answer, drawn) } }
}

fn outcome_of(answer: Str, drawn: Molecule) -> Outcome {
  bare = Bare.of(answer)
  var parent = parser.parse(bare.text) catch stop {
    return :cant_tell(doubt_at(stop, answer, bare))
  }

  numbers.complete(edit parent) catch e {
    return match e {
      Impossible(impossible) => :impossible(impossible)
      MissingNumber(missing) => :cant_tell(:missing_number(missing.part))
      UnclearNumber(unclear) => :cant_tell(:unclear_number(unclear.prefix))
      TooManyAtoms(_) => :cant_tell(:too_many_atoms)
    }
  }

  built = Structure.of(parent)
  if not is_same(built.molecule, drawn) { return :different(other(built.molecule, drawn)) }
  mistake = mistakes.first(answer, parent, built) else return :right
  atoms = fingerprint.counterpart(built.parent.atoms, built.molecule, drawn)
  :wrong_name(mistake, Skeleton { shape: parent.shape, atoms })
}

// The sizes come first, since an answer's molecule may be far too large for a fingerprint.
fn is_same(a: Molecule, b: Molecule) -> Bool {
  a.atoms.size == b.atoms.size and fingerprint.of(a) == fingerprint.of(b)
}

fn other(described: Molecule, drawn: Molecule) -> Other {
  formula = described.formula() else panic("an overbonded answer is impossible")
  Other { is_isomer: drawn.formula() == formula, formula, identity: identity_of(described) }
}

fn identity_of(described: Molecule) -> Identity {
  :named((Naming.of(described) catch obstacle { return :unnamed(obstacle.reason) }).name())
}

fn doubt_at(stop: Stopped, answer: Str, bare: Bare) -> Doubt {
  if typing.has_stereochemistry(answer) { return :stereochemistry }
  if stop.cause is :too_many_numbers(surplus) { return :too_many_numbers(surplus) }
  at = bare.offsets.get(stop.offset) else answer.size
  :stopped(answer[..at].trim(), answer[at..].trim(), stop.cause is :stray_number)
}

pub table heading(outcome: Outcome) -> Str {
  :right            => "Right"
  :wrong_name(_, _) => "Right molecule, wrong name"
  :different(_)     => "A different molecule"
  :impossible(_)    => "Impossible"
  :cant_tell(_)     => "Can't tell"
}

pub fn reason(outcome: Outcome) -> Text {
  match outcome {
    :right => "That's a correct name for your drawing."
    :wrong_name(mistake, _) => mistake.text
    :different(described) => described.message()
    :impossible(impossible) => impossible.message()
    :cant_tell(doubt) => doubt.message()
  }
}

fn Other.message(self) -> Text {
  relation = if @is_isomer { "an isomer" } else { "not an isomer" }
  naming: Text = match @identity {
    :named(name) => "That other molecule is {name}."
    :unnamed(reason) => "It has no name, since the rules here don't cover {reason.description}."
  }

  "Your answer describes {@formula}, which is {relation} of your drawing. {naming}"
}

// How much of the answer to quote on each side of a stop.
const quoted_bytes = 24

const bracket_advice = "A side group's own number needs brackets, as in (2-butenyl)."

const counts_from_two = ["two", "three", "four", "five", "six", "seven", "eight", "nine"]

fn surplus_message(surplus: Surplus) -> Text {
  (part, count) = (typing.hyphenated(surplus.part), surplus.count)
  if count > max_atoms {
    return "“{part}” has too many numbers: no multiplier here is as large as {count}."
  }

  how_many: Text = counts_from_two.get(count - 2) else "{count}"
  need = "{how_many} numbers need “{surplus.form.multiplier(count)}”."
  if not surplus.may_own_its_numbers { return "“{part}” has too many numbers: {need}" }
  "It isn't clear whose numbers are in “{part}”. As its places, {need} {bracket_advice}"
}

fn Doubt.message(self) -> Text {
  match self {
    :stopped(before, after, is_at_stray_number) => {
      (ending, start) = (before.last_bytes(quoted_bytes), after.first_bytes(quoted_bytes))
      behind = "“{if ending == before { "" } else { "…" }}{ending}”"
      ahead = "“{start}{if start == after { "" } else { "…" }}”"
      place: Text = match (before.is_empty(), after.is_empty()) {
        (true, true) => return "There's no answer to read."
        (true, false) => "at the start, {ahead}"
        (false, true) => "at the end, after {behind}, since the name isn't finished"
        (false, false) => "after {behind}, at {ahead}"
      }

      remark = if is_at_stray_number { " A number there has nothing to go with." } else { "" }
      "The reading stopped {place}.{remark} The help lists the spellings that can be read."
    }
    :missing_number(part) => "A number is missing for “{part}”."
    :unclear_number(prefix) => "It isn't clear whose number is in “{prefix}”. {bracket_advice}"
    :too_many_numbers(surplus) => surplus_message(surplus)
    :stereochemistry => "Cis, trans, E, Z, R and S can't be checked against a drawing."
    :too_many_atoms => {
      "The reading stopped, since that would have over {structure.most_atoms.with_commas()} atoms."
    }
  }
}
