// A question while its wording and choices are being typed.
import ./outline { Refusal }
import ./survey { Choice, ChoiceId, Direction, Group, Question, QuestionId, wording_of }

// A choice keeps its id while its label is retyped, so the conditions on it still hold.
pub data ChoiceField { id: ChoiceId, typed: Text = "" }

pub data QuestionDraft {
  id: QuestionId,
  is_new: Bool,
  typed: Text = "",
  fields: List<ChoiceField> = [],
  audience: List<Group> = [],
}

pub fn blank(others: [Question]) -> QuestionDraft {
  id = QuestionId(first_unused(others.map(question => Int(question.id))))
  var draft = QuestionDraft { id, is_new: true }
  draft.keep_a_spare_field()
  draft
}

pub fn of(question: Question) -> QuestionDraft {
  var draft = QuestionDraft {
    id: question.id,
    is_new: false,
    typed: question.wording,
    fields: question.choices.map(choice => ChoiceField { id: choice.id, typed: choice.label }),
    audience: question.audience,
  }

  draft.keep_a_spare_field()
  draft
}

// A field that's been emptied stays in the draft, so that a new choice can't take over its id.
pub fn QuestionDraft.keep_a_spare_field(edit self) {
  if @fields.last() is some(last) and last.typed.is_empty() { return }
  @fields.push(ChoiceField { id: ChoiceId(first_unused(@fields.map(field => Int(field.id)))) })
}

pub fn QuestionDraft.move_field(edit self, at: Size, direction: Direction) {
  other = if direction is :up { at - 1 } else { at + 1 }
  spare = @fields.size - 1
  if 0 <= other < spare and at < spare { @fields.swap(at, other) }
}

// Blank fields are left out.
pub fn QuestionDraft.finished(self) -> Question {
  wording = wording_of(@typed) else fail Refusal { message: "Type the question first." }
  choices = @fields.filter_map(field => Choice { id: field.id, label: try wording_of(field.typed) })
  Question { id: @id, wording, choices, audience: @audience }
}

fn first_unused(ids: [Int]) -> Int {
  used = Set.of(ids)
  var id = 1
  while used.has(id) { id += 1 }
  id
}
