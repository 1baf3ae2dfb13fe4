// A survey with its numbers and skips: which go-tos are printed, and what each place is called.
part reading, proofs/reading

import ./exits { Exit }
import ./following { all_go_forward, applying, asks_what_applies, follow, skips_fit }
import ./meaning { is_meant_for }
import ./skips { Skips, Target, count_checks }
import ./survey { Question, QuestionId, Survey, Ticks, is_filled_in }

// `questions` and `skips` have the same positions, and position 0 is question 1.
pub type Form {
  pub readonly survey: Survey,
  pub readonly questions: List<Question>,
  pub readonly skips: List<Skips>,
}
  claim @questions == @survey.questions() and @skips.size == @questions.size
  claim asks_what_applies(@questions, @skips)
  claim every at, skips in @skips { all_go_forward(skips, at, @questions.size) }
  claim every at, skips in @skips { skips_fit(skips, @questions, at) }
  claim @skips.is_empty() or @skips[0].check_exit is none

pub fn Form.new(take survey: Survey) -> Form {
  claim result.survey == survey

  questions = survey.questions()
  Form { survey, skips: skips.derive(questions), questions }
}

pub fn Form.position_of(self, id: QuestionId) -> Size {
  @questions.find_where(question => question.id == id) else panic("the id is from this survey")
}

pub fn Form.check_count(self) -> Size { count_checks(@skips) }

// Returns the go-to that's printed at this exit. There's none if the question has no such exit or
// is never asked, or if she would get there by reading on. But she can't read on past a go-to
// that's below the boxes.
pub fn Form.go_to(self, at: Size, exit: Exit) -> Target? {
  require at < @questions.size
  claim never panics
  claim terminates

  skips = @skips[at]
  target = try skips.exits.get(exit)
  if skips.is_never_asked { return none }
  next = @printed_after(at)
  is_clear_below = (skips.exits.below else next) == next and (skips.exits.blank else next) == next
  if target == next and is_clear_below { none } else { target }
}

fn Form.printed_after(self, at: Size) -> Target {
  next = @skips.get(at + 1) else return :end
  if next.check_exit is none { :question(at + 1) } else { :check(at + 1) }
}

// Check-backs have letters, so that nobody takes one for the question with the same number.
pub fn Form.check_letter(self, at: Size) -> Text { letters(count_checks(@skips[..at])) }

// A to Z, and then AA, AB and so on.
fn letters(position: Size) -> Text {
  claim number_spelled(result) == position + 1

  last = "{Char(u8('A' + position % 26))}"
  if position < 26 { last } else { letters(position / 26 - 1) + last }
}

// Reads letters back, with A as 1 and AA as 27.
spec fn number_spelled(text: [u8]) -> Int {
  last = text.last() else return 0
  26 * number_spelled(text[..text.size - 1]) + last - 'A' + 1
}

// Returns what follows "go to".
pub fn Form.name_of(self, target: Target) -> Text {
  match target {
    :question(at) => "question {at + 1}"
    :check(at) => "check {@check_letter(at)}"
    :end => "the end"
  }
}

expect [0, 25, 26, 27, 701, 702].map(position => letters(position)).join(" ") == "A Z AA AB ZZ AAA"
