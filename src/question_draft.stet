// A question while its wording and choices are being typed.
import ./outline { Refusal }
import ./survey { Answering, Choice, ChoiceId, Direction, Group, Kind, Question, QuestionId }
import ./wording { wording_of }

// A choice keeps its id while its label is retyped, so the conditions on it still hold.
pub data ChoiceField { id: ChoiceId, typed: Text = "", stands_alone: Bool = false }

pub data QuestionDraft {
  id: QuestionId,
  is_new: Bool,
  typed: Text = "",
  // The fields keep their marks while this is false, in case turning the question back is refused.
  is_tick_all: Bool = false,
  is_optional: Bool = false,
  fields: List<ChoiceField> = [],
  audience: List<Group> = [],
}

pub fn blank(others: [Question]) -> QuestionDraft {
  id = QuestionId(first_unused(others.map(question => Int(question.id))))
  var draft = QuestionDraft { id, is_new: true }
  draft.keep_a_spare_field()
  draft
}

pub fn of(question: Question) -> QuestionDraft {
  var draft = QuestionDraft {
    id: question.id,
    is_new: false,
    typed: question.wording,
    is_tick_all: question.is_tick_all(),
    is_optional: question.is_optional(),
    fields: question.choices.map(choice => {
      ChoiceField { id: choice.id, typed: choice.label, stands_alone: choice.stands_alone }
    }),
    audience: question.audience,
  }

  draft.keep_a_spare_field()
  draft
}

// A field that's been emptied stays in the draft, so that a new choice can't take over its id.
pub fn QuestionDraft.keep_a_spare_field(edit self) {
  if @fields.last() is some(last) and last.typed.is_empty() { return }
  @fields.push(ChoiceField { id: ChoiceId(first_unused(@fields.map(field => Int(field.id)))) })
}

pub fn QuestionDraft.move_field(edit self, at: Size, direction: Direction) {
  other = if direction is :up { at - 1 } else { at + 1 }
  spare = @fields.size - 1
  if 0 <= other < spare and at < spare { @fields.swap(at, other) }
}

// `at` is the field that's being typed in, if there is one.
pub fn QuestionDraft.toggle_mark(edit self, at: Size?) {
  if not @is_tick_all {
    fail Refusal { message: "Make the question “tick all that apply” first." }
  }

  edit field = @fields[at else fail Refusal { message: "Go to a choice first." }]
  field.stands_alone = not field.stands_alone
}

// Blank fields are left out.
pub fn QuestionDraft.finished(self) -> Question {
  wording = wording_of(@typed) else fail Refusal { message: "Type the question first." }
  choices = @fields.filter_map(field => Choice {
    id: field.id,
    label: try wording_of(field.typed),
    stands_alone: @is_tick_all and field.stands_alone,
  })

  kind: Kind? = if @is_tick_all and not choices.is_empty() { :tick_all_that_apply } else { none }
  Question { id: @id, wording, kind, answering: @answering(), choices, audience: @audience }
}

// Finishes an edit of `original`. If just its optional mark has changed, the rest stays exactly as
// it was, even wording from a file that can't be seen and would count as blank.
pub fn QuestionDraft.applied_to(self, original: Question) -> Question {
  marked = Question { ..original, answering: @answering() }
  if marked != original and self == of(marked) { marked } else { @finished() }
}

fn QuestionDraft.answering(self) -> Answering? {
  if @is_optional { :optional } else { none }
}

fn first_unused(ids: [Int]) -> Int {
  used = Set.of(ids)
  var id = 1
  while used.has(id) { id += 1 }
  id
}
