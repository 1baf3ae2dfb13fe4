// Short ways to write surveys, which all of the tests share.
import random
import ./outline { Outline }
import ./survey { Choice, ChoiceId, Condition, Group, Item, Question, QuestionId, Survey }

// Choices get the ids 1, 2 and so on.
pub fn ask(id: Int, wording: Str, labels: [Str] = [], audience: [Group] = []) -> Item {
  var choices = List<Choice>()
  for at, label in labels { choices.push(Choice { id: ChoiceId(at + 1), label }) }
  :question(Question { id: QuestionId(id), wording, choices, audience: copy audience })
}

pub fn ticked(question: Int, choices: [Int]) -> Condition {
  Condition { question: QuestionId(question), choices: choices.map(id => ChoiceId(id)) }
}

pub fn all_of(conditions: [Condition]) -> Group { Group { conditions: copy conditions } }

// An audience with just one condition.
pub fn only_if(question: Int, choices: [Int]) -> List<Group> {
  [all_of([ticked(question, choices)])]
}

pub fn yes_or_no(id: Int, wording: Str, audience: [Group] = []) -> Item {
  ask(id, wording, ["Yes", "No"], audience)
}

pub fn survey_of(items: [Item]) -> Survey {
  Survey("Travel", copy items) catch _ { panic("a sample has to be a valid survey") }
}

// In this order, simple jumps are enough.
pub fn travel() -> Survey {
  survey_of([
    :heading("Cars"),
    yes_or_no(1, "Own a car?"),
    ask(2, "Which fuel?", ["Petrol", "Diesel", "Electric"], only_if(1, [1])),
    ask(3, "Where do you charge it?", [], only_if(2, [3])),
    :heading("Work"),
    yes_or_no(4, "Have a job?"),
    ask(5, "How far is it?", [], only_if(4, [1])),
  ])
}

// "Drive to work?" comes after a question for everyone, so it needs a check-back.
pub fn commute() -> Survey {
  survey_of([
    yes_or_no(1, "Own a car?"),
    yes_or_no(2, "Have a job?"),
    yes_or_no(3, "Drive to work?", [all_of([ticked(1, [1]), ticked(2, [1])])]),
    ask(4, "Any comments?"),
  ])
}

// Its first question has this many choices, and its second is for all but one of them.
pub fn birthplaces(count: Size) -> Survey {
  countries = List.filled_by(count, at => "Country{at + 1}")
  survey_of([
    ask(1, "Where were you born?", countries.map(country => country[..])),
    ask(2, "When did you arrive?", [], only_if(1, List.filled_by(count - 1, at => at + 2))),
  ])
}

// A survey that's small enough to try on every respondent, with conditions that often overlap or
// contradict each other. Its ids are in no order.
pub fn random_survey(seed: u64) -> Survey {
  var rng = random.new(seed), items = List<Item>(), deciders = List<(Int, Int)>()
  var ids = List.filled_by(1 + rng.below(8), at => Int(at))
  rng.shuffle(edit ids)
  for id in ids {
    if rng.below(5) == 0 { items.push(:heading("Part {id}")) }
    var audience = List<Group>()
    if not deciders.is_empty() {
      for _ in 0..[0, 1, 1, 1, 2][rng.below(5)] { audience.push(random_group(edit rng, deciders)) }
    }

    choice_count = [0, 2, 2, 3][rng.below(4)]
    items.push(ask(id, "Topic {id}?", ["Red", "Green", "Blue"][..choice_count], audience))
    if choice_count > 0 { deciders.push((id, choice_count)) }
  }

  survey_of(items)
}

fn random_group(edit rng: random.Rng, deciders: [(Int, Int)]) -> Group {
  var conditions = List<Condition>()
  for _ in 0..[1, 1, 2][rng.below(3)] {
    (id, choice_count) = deciders[rng.below(deciders.size)]
    if conditions.any(condition => condition.question == QuestionId(id)) { continue }
    var choices = List<Int>()
    for _ in 0..1 + rng.below(2) { choices.push_unique(1 + rng.below(choice_count)) }
    conditions.push(ticked(id, choices))
  }

  all_of(conditions)
}

// The labels in each list are easy to take for each other, or for the form's own words.
const awkward_labels: List<List<Text>> = [
  ["Yes", "Yes ", " Yes", "Y\u{200b}es", "Yes, and no", "No"],
  ["a b", "a  b", "a\u{a0}b", "ab", "Caf\u{e9}", "Cafe\u{301}"],
  ["A", "B", "A” or “B", "A’ or ‘B", "A” at question 1, and “B", "“A”"],
  ["Home → work", "No → Go to the end", "→  Go to question 1", "Back to question 2", "→"],
  ["2. Car", "CHECK A.", "[ ] Car", "- You ticked", "This is the end.", "question", "電車"],
]

// A `random_survey` with wording that's as confusing as a saved form can have.
pub fn awkward_survey(seed: u64) -> Survey {
  var rng = random.new(seed), survey = random_survey(seed)
  for at, item in copy survey.items {
    var reworded = item
    if edit reworded is :question(question) {
      question.wording = awkward_wording(edit rng)
      var labels = awkward_labels[rng.below(awkward_labels.size)]
      rng.shuffle(edit labels)
      lead = if rng.below(3) == 0 { filler(edit rng) } else { "" }
      for index, edit choice in question.choices { choice.label = lead + labels[index] }
    } else {
      reworded = :heading(awkward_wording(edit rng))
    }

    changed = survey.with_replaced(at, reworded) catch _ { continue }
    if Outline(changed).form_refusal() is none { survey = changed }
  }

  survey
}

fn awkward_wording(edit rng: random.Rng) -> Text {
  labels = awkward_labels[rng.below(awkward_labels.size)]
  filler(edit rng) + labels[rng.below(labels.size)]
}

// Words that push whatever follows them to any column of the first two lines.
fn filler(edit rng: random.Rng) -> Text { "so ".repeat(rng.below(30)) + "a ".repeat(rng.below(3)) }

// Asks about ten to twelve products in several rounds, and then sums up with questions for those
// who gave some answers about any one product. That's far too many respondents to try each.
pub fn product_survey(seed: u64) -> Survey {
  var rng = random.new(seed), items = List<Item>()
  (gates, rounds, products) = (3, 2 + rng.below(4), 10 + rng.below(3))
  for gate in 1..=gates { items.push(yes_or_no(gate, "Take part?")) }
  for round in 1..=rounds {
    pattern = Pattern.random(edit rng, gates, round - 1, rng.below(3))
    for product in 0..products {
      audience: List<Group> = if pattern.group_for(product) is some(group) { [group] } else { [] }
      items.push(yes_or_no(100 * round + product, "And this one?", audience))
    }
  }

  for summary in 0..1 + rng.below(3) {
    pattern = Pattern.random(edit rng, gates, rounds, 1 + rng.below(2))
    groups =
      List.filled_by(products, product => product).filter_map(product => pattern.group_for(product))
    items.push(yes_or_no(1000 + summary, "Any trouble?", groups))
    items.push(ask(2000 + summary, "What?", [], only_if(1000 + summary, [1])))
  }

  survey_of(items)
}

// A “Yes” about the same product in each of these rounds, and perhaps at one of the first
// questions.
data Pattern { gate: Int?, rounds: List<Int> }

fn Pattern.random(edit rng: random.Rng, gates: Int, rounds_above: Int, wanted: Int) -> Pattern {
  var rounds = List<Int>()
  for _ in 0..min(wanted, rounds_above) { rounds.push_unique(1 + rng.below(rounds_above)) }
  Pattern { gate: if rng.below(2) == 0 { 1 + rng.below(gates) } else { none }, rounds }
}

fn Pattern.group_for(self, product: Int) -> Group? {
  var conditions = @rounds.map(round => ticked(100 * round + product, [1]))
  if @gate is some(gate) { conditions.push(ticked(gate, [1])) }
  if conditions.is_empty() { none } else { all_of(conditions) }
}
