// The words that go with a question, on paper and on the screens.
import ./survey { Question }

pub const tick_all_note = "Tick all that apply."
const optional_note = "You may leave this blank."

// Returns what a respondent is told below the question's wording.
pub fn notes_of(question: Question) -> List<Str> {
  var notes = List<Str>()
  if question.is_tick_all() { notes.push(tick_all_note) }
  if question.is_optional() { notes.push(optional_note) }
  notes
}
