// Checks the user's own name for a molecule.
import /src/molecule { Molecule }
import /src/naming/naming { Naming }
import /src/naming/scope { Reason }
import /src/naming/skeleton { Skeleton }
import ./doubts { Doubt }
import ./fingerprint
import ./mistakes { Mistake }
import ./numbers { Impossible }
import ./parser { Stopped }
import ./structure { Structure }
import ./typing { Bare }

// The molecule that an answer describes, when that isn't the drawing.
pub data Other { formula: Text, is_isomer: Bool, identity: Identity }

pub type Identity = named(Text) | unnamed(Reason)

// A wrong name's `parent` has the drawing's atoms, in the order that the answer numbers them.
pub type Outcome =
  | right
  | wrong_name(Mistake, parent: Skeleton)
  | different(Other)
  | impossible(Impossible)
  | cant_tell(Doubt)

pub data Check { answer: Text, outcome: Outcome }

// `name` is the program's name for the molecule that's `drawn`.
pub fn Check.of(answer: Str, drawn: Molecule, name: Str) -> Check {
  claim result.answer == answer
  claim if answer == name { result.outcome is :right }

  is_own_name = typing.plain(answer) == typing.plain(name)
  Check { answer, outcome: if is_own_name { :right } else { outcome_of(answer, drawn) } }
}

fn outcome_of(answer: Str, drawn: Molecule) -> Outcome {
  bare = Bare.of(answer)
  var parent = parser.parse(bare.text) catch e {
    if typing.has_stereochemistry(answer) { return :cant_tell(:stereochemistry) }
    return match e {
      Stopped(stop) => :cant_tell(as_typed(stop, answer, bare))
      Doubt(doubt) => :cant_tell(doubt)
    }
  }

  numbers.complete(edit parent) catch e {
    return match e {
      Impossible(impossible) => :impossible(impossible)
      Doubt(doubt) => :cant_tell(doubt)
    }
  }

  built = Structure.of(parent)
  if not is_same(built.molecule, drawn) { return :different(other(built.molecule, drawn)) }
  mistake = mistakes.first(answer, parent, built) else return :right
  atoms = fingerprint.counterpart(built.parent.atoms, built.molecule, drawn)
  :wrong_name(mistake, Skeleton { shape: parent.shape, atoms })
}

// The sizes come first, since an answer's molecule may be far too large for a fingerprint.
fn is_same(a: Molecule, b: Molecule) -> Bool {
  a.atoms.size == b.atoms.size and fingerprint.of(a) == fingerprint.of(b)
}

fn other(described: Molecule, drawn: Molecule) -> Other {
  formula = described.formula() else panic("an overbonded answer is impossible")
  Other { is_isomer: drawn.formula() == formula, formula, identity: identity_of(described) }
}

fn identity_of(described: Molecule) -> Identity {
  :named((Naming.of(described) catch obstacle { return :unnamed(obstacle.reason) }).name())
}

// The parser sees only the bare answer, so this finds its stop in what was typed.
fn as_typed(stop: Stopped, answer: Str, bare: Bare) -> Doubt {
  at = bare.offsets.get(stop.offset) else answer.size
  :stopped(answer[..at].trim(), answer[at..].trim(), stop.is_at_stray_number)
}

pub table heading(outcome: Outcome) -> Str {
  :right            => "Right"
  :wrong_name(_, _) => "Right molecule, wrong name"
  :different(_)     => "A different molecule"
  :impossible(_)    => "Impossible"
  :cant_tell(_)     => "Can't tell"
}

pub fn reason(outcome: Outcome) -> Text {
  match outcome {
    :right => "That's a correct name for your drawing."
    :wrong_name(mistake, _) => mistake.text
    :different(described) => described.message()
    :impossible(impossible) => impossible.message()
    :cant_tell(doubt) => doubt.message()
  }
}

fn Other.message(self) -> Text {
  relation = if @is_isomer { "an isomer" } else { "not an isomer" }
  naming: Text = match @identity {
    :named(name) => "That other molecule is {name}."
    :unnamed(reason) => "It has no name, since the rules here don't cover {reason.description}."
  }

  "Your answer describes {@formula}, which is {relation} of your drawing. {naming}"
}
