// The state of the interface, and what the user can do to it. There are no ports here.
import ./analysis { Analysis }
import ./checking/check { Check }
import ./drawing { Drawing }
import ./examples { Example }
import ./history { History }
import ./picture { Highlight }
import ./shelf { Permission, Title }
import ./sketch { Edit, Sketch }

// The ways to leave a drawing behind.
pub type Departure = quit | open

// Why leaving would throw away the only copy of the work.
pub type Risk = unsaved | saved_copy_lost

// A row of the gallery.
pub type Entry = saved(Title) | example(Example)

// `problem` says why the saved drawings are missing. It can't be a notice, which the gallery
// covers. `has_agreed` says whether the user said yes to losing the drawing, on the way here.
pub data Gallery { entries: List<Entry>, problem: Text?, has_agreed: Bool }

pub type Dialog = save | replace(Title) | open(Gallery) | discard(Departure, Risk) | help

// The drawing as it was opened or last saved, what it was called, and the history's sheet that it's
// on.
data Baseline { drawing: Drawing, title: Title? = none, sheet: Int = 0 }

pub type App {
  history: History,
  pub readonly analysis: Analysis,
  // The name before the last change to the molecule, if there was one both then and now.
  pub readonly previous_name: Text? = none,
  pub readonly is_name_hidden: Bool = false,
  pub readonly is_explaining: Bool = false,
  // Whether the explanation or a check was used more recently than the cursor.
  is_following_step: Bool = false,
  // The selected step of the explanation.
  pub readonly step: Size = 0,
  // The verdict that's showing.
  pub readonly check: Check? = none,
  last_answer: Text = "",
  baseline: Baseline,
  pub dialog: Dialog? = none,
  pub typed_title: Text = "",
  // What's on the answer line, while that's open.
  pub typed_answer: Text? = none,
  // The selected row of the gallery.
  pub choice: Size = 0,
  // A message about the last key.
  pub notice: Text = "",
}
  // The name and the formula are never those of an earlier drawing.
  claim @analysis == Analysis.of(@history.current.drawing)

  // Nor is a verdict.
  claim @check is none or @check == @analysis.check(@last_answer)

  // Only saving or opening a drawing can make it count as saved.
  claim every method except [mark_saved, start_from] { @baseline == old @baseline }

  // A hidden name stays hidden until it's asked for, and isn't explained.
  claim every method except [toggle_name] { @is_name_hidden == old @is_name_hidden }
  claim not (@is_name_hidden and @is_explaining)

pub fn App.new() -> App {
  start = Sketch.new()
  App {
    analysis: Analysis.of(start.drawing),
    baseline: Baseline { drawing: start.drawing },
    history: History.new(start),
  }
}

pub fn App.sketch(self) -> read Sketch { @history.current }

// While a dialog or the answer line is open, the keys go to that.
pub fn App.takes_commands(self) -> Bool { @dialog is none and @typed_answer is none }

// Each sheet is a separate piece of work, which mustn't be saved over another unasked.
pub fn App.title(self) -> Title? {
  if @history.sheet == @baseline.sheet { @baseline.title } else { none }
}

pub fn App.apply(edit self, change: Edit) {
  // A wipe doesn't ask, so it can't stand for the yes that losing work needs.
  claim if change == :wipe and (old self).has_unsaved_work() { @has_unsaved_work() }

  @change_history(:apply(change))
}

pub fn App.undo(edit self) { @change_history(:undo) }

pub fn App.redo(edit self) { @change_history(:redo) }

type HistoryChange = apply(Edit) | undo | redo | start_from(Drawing)

// Every change to the history is made here, along with all that follows from it. The second half
// can't be a method of its own, since App's claims don't allow a call while the analysis is stale.
fn App.change_history(edit self, take change: HistoryChange) {
  @is_following_step = false
  match change {
    :apply(made) => @history.apply(made) catch refusal { return @tell(refusal.message) }
    :undo => if not @history.undo() { return @tell("There's nothing to undo.") }
    :redo => if not @history.redo() { return @tell("There's nothing to redo.") }
    :start_from(opened) => @history = History.new(Sketch.of(opened))
  }

  @notice.clear()
  earlier = replace(edit @analysis, Analysis.of(@history.current.drawing))
  if @check is not none and earlier != @analysis { @check = none }
  (old_name, new_name) = (earlier.name(), @analysis.name())
  if old_name != new_name {
    @step = 0
    @previous_name = if new_name is none { none } else { old_name }
  }
}

// Shows a notice.
fn App.tell(edit self, notice: Str) { @notice = notice }

pub fn App.is_wiped(self) -> Bool { @history.wiped() is not none }

// Returns the drawing that leaving would lose. A wipe may have been a slip, so that's the wiped
// drawing until another is begun.
pub fn App.work(self) -> read Drawing { @history.wiped() else @history.current.drawing }

// This goes by what the window last opened or saved, and doesn't look at the file. A lone carbon
// isn't worth asking about.
pub fn App.has_unsaved_work(self) -> Bool {
  spec atoms = @history.current.drawing.atoms
  claim if not result {
    @history.current.drawing == @baseline.drawing
      or (atoms.size == 1 and every _, element in atoms { element == :carbon })
  }

  @work() != @baseline.drawing and @work() != Drawing.new()
}

// Returns the title of the file that ought to hold the work, if it has been saved.
pub fn App.work_saved_as(self) -> Title? {
  if @work() == @baseline.drawing and @work() != Drawing.new() { @baseline.title } else { none }
}

// Says whether the work is the blank grid or an untouched example, which can always be had again.
pub spec fn App.needs_no_file(self) -> Bool {
  @work() == Drawing.new() or (@work() == @baseline.drawing and @baseline.title is none)
}

pub fn App.permission_for(self, title: Title) -> Permission {
  claim result is :nothing
    or (result is :only(known)
      and @baseline == Baseline { drawing: known, title, sheet: @history.sheet })

  if @title() == title { :only(@baseline.drawing) } else { :nothing }
}

pub fn App.mark_saved(edit self, title: Title) {
  claim @baseline.drawing == @history.current.drawing and @title() == title

  @baseline = Baseline { drawing: @history.current.drawing, title, sheet: @history.sheet }
  @notice = "Saved as “{title}”."
}

pub fn App.start_from(edit self, opened: Drawing, title: Title?) {
  claim @history.current.drawing == opened and @baseline.drawing == opened and @title() == title

  @change_history(:start_from(opened))
  @baseline = Baseline { drawing: opened, title, sheet: @history.sheet }
  @previous_name = none
  @check = none
  @is_following_step = true
}

// The explanation takes the place of any verdict.
pub fn App.toggle_explanation(edit self) {
  if @is_name_hidden {
    @notice = match @analysis.name_or_reason {
      :named(_) => "The explanation would give the name away. Press h first."
      :withheld(obstacle) => "There's no name to explain. {obstacle.message()}"
    }

    return
  }

  @is_explaining = not @is_explaining
  @is_following_step = true
  @check = none
}

pub fn App.close_explanation_or_verdict(edit self) {
  @is_explaining = false
  @is_following_step = true
  @check = none
}

pub fn App.toggle_name(edit self) {
  claim @is_name_hidden != old @is_name_hidden

  // It changes nothing in the drawing, in undo or in what counts as saved, and keeps the verdict.
  claim identical(@history, old @history) and identical(@baseline, old @baseline)
  claim identical(@check, old @check)

  @is_explaining = false
  @is_name_hidden = not @is_name_hidden
  @notice.clear()
}

// A hidden name is still given in the verdict on an answer that's Right.
pub fn App.may_show_name(self) -> Bool {
  not @is_name_hidden or @check is some(Check { outcome: :right, .. })
}

pub fn App.start_answering(edit self) {
  match @analysis.name_or_reason {
    :named(_) => @typed_answer = @last_answer
    :withheld(obstacle) => @notice = "There's no name to check. {obstacle.message()}"
  }
}

pub fn App.check_answer(edit self, take answer: Text) {
  // Checking changes nothing in the drawing, in undo or in what counts as saved.
  claim identical(@history, old @history) and identical(@baseline, old @baseline)

  @last_answer = answer
  @check = @analysis.check(@last_answer)
  @typed_answer = none
  @notice.clear()
  @is_explaining = false
  @is_following_step = true
}

// Stops at the first and last steps.
pub fn App.move_step(edit self, distance: Int) {
  @is_following_step = true
  if Size.of(@step + distance) is some(next) and next < @analysis.steps().size { @step = next }
}

// While the name is being explained, the drawing shows the parent, or the selected step's rival.
// With a wrong name for the right molecule, it shows that name's parent.
pub fn App.highlight(self) -> Highlight? {
  // While the name is hidden, the only numbers on the drawing are those of the user's own answer.
  claim if @is_name_hidden and result is some(shown) {
    @check is some(Check { outcome: :wrong_name(_, parent), .. }) and shown.skeleton == parent
  }

  if @check is some(Check { outcome: :wrong_name(_, parent), .. }) {
    return Highlight { skeleton: parent, is_rival: true, is_followed: @is_following_step }
  }

  :named(naming) = @analysis.name_or_reason else return none
  if not @is_explaining { return none }
  rival = naming.steps[@step].rival
  Highlight {
    skeleton: rival else naming.parent,
    is_rival: rival is not none,
    is_followed: @is_following_step,
  }
}
