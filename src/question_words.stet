// The words that go with a question and its choices, on paper and on the screens.
import ./survey { Choice, ChoiceId, Question }
import ./wording { appearance_of }

pub const tick_all_note = "Tick all that apply."
const optional_note = "You may leave this blank."

// Returns what a respondent is told below the question's wording.
pub fn notes_of(question: Question) -> List<Str> {
  var notes = List<Str>()
  if question.is_tick_all() { notes.push(tick_all_note) }
  if question.is_optional() { notes.push(optional_note) }
  notes
}

// The words beside a choice's box on paper.
pub fn printed(choice: Choice) -> Text {
  if choice.stands_alone { "{choice.label} (tick this by itself)" } else { choice.label }
}

// How a check-back or an instruction names a choice.
pub fn quoted(choice: Choice) -> Text { "“{with_single_quotes(choice.label)}”" }

// These are in the order of the form.
pub fn quoted_labels(question: Question, ids: [ChoiceId]) -> List<Text> {
  question.choices.filter(choice => ids.has(choice.id)).map(choice => quoted(choice))
}

// Otherwise the one label A” or “B would read as two.
fn with_single_quotes(label: Str) -> Text { label.replace("“", "‘").replace("”", "’") }

// A respondent has to tell the choices apart as boxes, and also where a check-back quotes them.
pub fn has_look_alike_choices(question: Question) -> Bool {
  has_look_alikes(question.choices.map(choice => printed(choice)))
    or has_look_alikes(question.choices.map(choice => with_single_quotes(choice.label)))
}

fn has_look_alikes(labels: [Text]) -> Bool {
  Set.of(labels.map(label => appearance_of(label))).size < labels.size
}
