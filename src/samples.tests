// Short ways to write surveys, which all of the tests share.
import ./survey { Choice, ChoiceId, Condition, Group, Item, Question, QuestionId, Survey }

// Choices get the ids 1, 2 and so on.
pub fn ask(id: Int, wording: Str, labels: [Str] = [], audience: [Group] = []) -> Item {
  var choices = List<Choice>()
  for at, label in labels { choices.push(Choice { id: ChoiceId(at + 1), label }) }
  :question(Question { id: QuestionId(id), wording, choices, audience: copy audience })
}

pub fn ticked(question: Int, choices: [Int]) -> Condition {
  Condition { question: QuestionId(question), choices: choices.map(id => ChoiceId(id)) }
}

pub fn all_of(conditions: [Condition]) -> Group { Group { conditions: copy conditions } }

// An audience with just one condition.
pub fn only_if(question: Int, choices: [Int]) -> List<Group> {
  [all_of([ticked(question, choices)])]
}

pub fn yes_or_no(id: Int, wording: Str, audience: [Group] = []) -> Item {
  ask(id, wording, ["Yes", "No"], audience)
}

pub fn survey_of(items: [Item]) -> Survey {
  Survey("Travel", copy items) catch _ { panic("a sample has to be a valid survey") }
}

// In this order, simple jumps are enough.
pub fn travel() -> Survey {
  survey_of([
    :heading("Cars"),
    yes_or_no(1, "Own a car?"),
    ask(2, "Which fuel?", ["Petrol", "Diesel", "Electric"], only_if(1, [1])),
    ask(3, "Where do you charge it?", [], only_if(2, [3])),
    :heading("Work"),
    yes_or_no(4, "Have a job?"),
    ask(5, "How far is it?", [], only_if(4, [1])),
  ])
}
