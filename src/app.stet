// The state of the interface. Nothing here knows about the screen or the disk.
import ./audience_draft { AudienceDraft }
import ./form { Form }
import ./outline { Outline, Refusal }
import ./paper
import ./question_draft { QuestionDraft }
import ./survey { Direction, Question, Survey }
import ./walk { Walk }
import ./wording { wording_of }

// What came of the last key.
pub type Notice = done(Text) | refused(Text)

pub table Named | title: Str {
  survey        | "Title of the survey"
  new_section   | "New section"
  section       | "Title of the section"
}

pub data Naming { named: Named, typed: Text = "" }

// `selected` is a choice of the walk's current question. If that's "tick all that apply", `ticked`
// has the choices that are ticked so far, in order.
pub data Walking { walk: Walk, selected: Size = 0, ticked: List<Size> = [] }

// Why the survey's file is out of date, and the copy that has the work, if one could be written.
pub data SaveFailure { reason: Text, copy_name: Text? }

// What the keys are working on. A draft only reaches the outline once it's accepted.
pub type Mode =
  | outline
  | whole_row
  | naming(Naming)
  | question(QuestionDraft)
  | audience(AudienceDraft)
  | walk(Walking)
  | preview(lines: Frozen<List<Text>>)

pub data App {
  outline: Outline,
  mode: Mode = :outline,
  notice: Notice? = none,
  // Unlike a notice, this stays until a save works.
  save_failure: SaveFailure? = none,
}

pub fn App.new(take survey: Survey) -> App { App { outline: Outline(survey) } }

pub fn App.start_section(edit self) { @mode = :naming(Naming { named: :new_section }) }

pub fn App.start_question(edit self) {
  @mode = :question(question_draft.blank(@outline.form.questions))
}

pub fn App.start_editing(edit self) {
  @mode = match @outline.item_at(@outline.selected) {
    none => :naming(Naming { named: :survey, typed: @outline.form.survey.title })
    some(:heading(title)) => :naming(Naming { named: :section, typed: title })
    some(:question(question)) => :question(question_draft.of(question))
  }
}

pub fn App.start_audience(edit self) {
  some(:question(question)) =
    @outline.item_at(@outline.selected) else return @refuse("Select a question first.")

  draft = audience_draft.of(@outline.form.questions, @outline.form.position_of(question.id))
    else return @refuse(
      "Everyone is asked this, since there's no multiple-choice question above it."
    )

  @mode = :audience(draft)
}

pub fn App.accept_audience(edit self, draft: AudienceDraft) {
  @attempt("Done.", (edit outline) => outline.replace_selected(:question(draft.finished())))
}

pub fn App.accept_name(edit self, naming: Naming) {
  @attempt("Done.", (edit outline) => {
    title = wording_of(naming.typed) else fail Refusal { message: "Type a title first." }
    match naming.named {
      :survey => outline.set_title(title)
      :new_section => outline.add(:heading(title))
      :section => outline.replace_selected(:heading(title))
    }
  })
}

pub fn App.accept_question(edit self, draft: QuestionDraft) {
  @attempt("Done.", (edit outline) => {
    if draft.is_new { return outline.add(:question(draft.finished())) }
    original = outline.form.questions[outline.form.position_of(draft.id)]
    edited = draft.applied_to(original)
    outline.replace_selected(:question(edited))
  })
}

pub fn App.start_walk(edit self) { @mode = :walk(Walking { walk: Walk(@outline.form) }) }

pub fn Walking.toggle_selected(edit self, question: Question) {
  if @ticked.has(@selected) { return @ticked.retain(box => box != @selected) }
  if question.choices[@selected].stands_alone { @ticked.clear() }
  @ticked.retain(box => not question.choices[box].stands_alone)
  @ticked.push(@selected)
  @ticked.sort()
}

pub fn Walking.go_on(edit self, form: Form, question: Question) {
  if question.is_tick_all() {
    if @ticked.is_empty() {
      or_else = if question.is_optional() { ", or press b to leave it blank" } else { "" }
      fail Refusal { message: "Tick at least one box first, with Space{or_else}." }
    }

    @walk.answer(form, @ticked)
  } else {
    @walk.answer(form, if question.choices.is_empty() { [] } else { [@selected] })
  }

  (@selected, @ticked) = (0, [])
}

pub fn Walking.leave_blank(edit self, form: Form, question: Question) {
  claim succeeds == (question.answering is some(:optional))
  claim if fails { identical(self, old self) }

  if not question.is_optional() { fail Refusal { message: "This question isn't optional." } }
  @walk.leave_blank(form)
  (@selected, @ticked) = (0, [])
}

pub fn Walking.go_back(edit self, form: Form) {
  @ticked = @walk.go_back(form) else return
  @selected = @ticked.first() else 0
}

pub fn App.start_preview(edit self) {
  @mode = :preview(Frozen.of(paper.text_of(@outline.form).lines().map(line => "{line}")))
}

pub fn App.move(edit self, direction: Direction) {
  @attempt("Moved.", (edit outline) => outline.move(direction))
}

pub fn App.delete(edit self) {
  @attempt("Deleted. Press u to undo that.", (edit outline) => outline.delete())
}

pub fn App.undo(edit self) { @attempt("Undone.", (edit outline) => outline.undo()) }

pub fn App.redo(edit self) { @attempt("Redone.", (edit outline) => outline.redo()) }

// A draft that's refused stays open, to be corrected. A change can add a check-back far from the
// selection, so the notice says when it has.
fn App.attempt(edit self, success: Str, change: fn(edit Outline) fails Refusal) {
  checks_before = @outline.form.check_count()
  change(edit @outline) catch refusal { return @refuse(refusal.message) }

  @mode = :outline
  checks = @outline.form.check_count()
  news = " The form now has {checks.with_noun("check-back", "check-backs")}."
  @notice = :done("{success}{if checks == checks_before { "" } else { news }}")
}

fn App.refuse(edit self, message: Str) { @notice = :refused(message) }
