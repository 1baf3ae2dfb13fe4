// A survey as its designer records it: headings and questions in order, and who should answer each
// question. It has no numbers and no go-tos, since those are derived.
import unicode

// Ids stay the same when a question is moved or reworded. A ChoiceId is unique within its question.
pub type QuestionId = distinct Int
pub type ChoiceId = distinct Int

// One line of a designer's words.
pub type Wording = Text where is_wording(it), "must be one line, and not blank"

pub data Choice { id: ChoiceId, label: Wording }

// A respondent meets this if they ticked any of these choices. Someone who skipped the question
// ticked nothing, so they don't.
pub data Condition { question: QuestionId, choices: List<ChoiceId> }
  where not choices.is_empty(), "needs a choice"

// The respondents who meet all of these conditions.
pub data Group { conditions: List<Condition> } where not conditions.is_empty(), "needs a condition"

// A question with no choices has a written answer. It's asked of everyone who is in any group of
// its audience, or of everyone if there are no groups.
pub data Question {
  id: QuestionId,
  wording: Wording,
  choices: List<Choice> = [],
  audience: List<Group> = [],
}

// A section is a heading and the questions between it and the next heading.
pub type Item = heading(Wording) | question(Question)

// The box that one respondent ticked at each multiple-choice question that they were asked.
pub type Ticks = Map<QuestionId, ChoiceId>

// Why a list of items can't be a survey.
pub type Fault =
  | repeated_id(Question)
  | single_choice(Question)
  | repeated_choice(Question)
  // The first question has a condition on the second, which isn't above it.
  | decider_not_above(Question, QuestionId)
  // The first question has a condition on a choice that the second doesn't have.
  | missing_choice(Question, QuestionId)

pub type Survey { pub readonly title: Wording, pub readonly items: List<Item> }

fn is_wording(text: Str) -> Bool {
  not unicode.trim(text).is_empty() and not text.chars.any(char => char.is_unsafe_to_print())
}

pub fn Condition.is_met(self, ticks: Ticks) -> Bool {
  ticks.get(@question) is some(ticked) and @choices.has(ticked)
}

pub fn Group.includes(self, ticks: Ticks) -> Bool {
  @conditions.all(condition => condition.is_met(ticks))
}

pub fn Question.applies(self, ticks: Ticks) -> Bool {
  @audience.is_empty() or @audience.any(group => group.includes(ticks))
}

pub fn Question.offers(self, id: ChoiceId) -> Bool { @choices.any(choice => choice.id == id) }

// Two choices with one label would make a check-back ambiguous.
fn Question.repeats_a_choice(self) -> Bool {
  any at, choice in @choices {
    @choices[..at].any(earlier => earlier.id == choice.id or earlier.label == choice.label)
  }
}

// Returns the reason why this question can't follow these, if there is one.
fn Question.fault_below(self, above: [Question]) -> Fault? {
  if above.any(earlier => earlier.id == @id) { return :repeated_id(self) }
  if @choices.size == 1 { return :single_choice(self) }
  if @repeats_a_choice() { return :repeated_choice(self) }
  for group in @audience {
    for condition in group.conditions {
      decider = above.first_where(earlier => earlier.id == condition.question)
        else return :decider_not_above(self, condition.question)
      if not condition.choices.all(id => decider.offers(id)) {
        return :missing_choice(self, condition.question)
      }
    }
  }

  none
}

fn questions_in(items: [Item]) -> List<Question> {
  items.filter_map(item => if item is :question(question) { question } else { none })
}

// Every survey is made here, so no edit and no file can get past these checks.
pub fn Survey.new(take title: Wording, take items: List<Item>) -> Survey {
  questions = questions_in(items)
  for at, question in questions {
    if question.fault_below(questions[..at]) is some(fault) { fail fault }
  }

  Survey { title, items }
}

// Question 1 is at position 0.
pub fn Survey.questions(self) -> List<Question> { questions_in(@items) }
