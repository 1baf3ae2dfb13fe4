// Short ways to write surveys, which all of the tests share.
import random
import ./outline { Outline }
import ./survey { Choice, ChoiceId, Condition, Group, Item, Question, QuestionId, Survey }

// Choices get the ids 1, 2 and so on.
pub fn ask(id: Int, wording: Str, labels: [Str] = [], audience: [Group] = []) -> Item {
  var choices = List<Choice>()
  for at, label in labels { choices.push(Choice { id: ChoiceId(at + 1), label }) }
  :question(Question { id: QuestionId(id), wording, choices, audience: copy audience })
}

pub fn ticked(question: Int, choices: [Int]) -> Condition {
  Condition { question: QuestionId(question), choices: choices.map(id => ChoiceId(id)) }
}

pub fn ticked_all(question: Int, choices: [Int]) -> Condition {
  Condition { ..ticked(question, choices), needs_all: true }
}

pub fn ticked_but_not(question: Int, choices: [Int], ruled_out: [Int]) -> Condition {
  Condition {
    question: QuestionId(question),
    choices: choices.map(id => ChoiceId(id)),
    ruled_out: ruled_out.map(id => ChoiceId(id)),
  }
}

pub fn all_of(conditions: [Condition]) -> Group { Group { conditions: copy conditions } }

// An audience with just one condition.
pub fn only_if(question: Int, choices: [Int]) -> List<Group> {
  [all_of([ticked(question, choices)])]
}

pub fn just(condition: Condition) -> List<Group> { [all_of([condition])] }

pub fn yes_or_no(id: Int, wording: Str, audience: [Group] = []) -> Item {
  ask(id, wording, ["Yes", "No"], audience)
}

// `alone` has the ids of the choices that stand alone.
pub fn tick_all(
  id: Int,
  wording: Str,
  labels: [Str],
  alone: [Int] = [],
  audience: [Group] = [],
) -> Item {
  :question(plain) = ask(id, wording, labels, audience) else panic("ask makes a question")
  choices =
    plain.choices.map(choice => Choice { ..choice, stands_alone: alone.has(Int(choice.id)) })
  :question(Question { ..plain, kind: :tick_all_that_apply, choices })
}

pub fn optional(item: Item) -> Item {
  :question(question) = item else panic("only a question can be optional")
  :question(Question { ..question, answering: :optional })
}

pub fn made_optional(survey: Survey, at: Size) -> Survey {
  var items = survey.items
  items[at] = optional(items[at])
  survey_of(items)
}

// The ids of the choices of `how_you_travel`.
pub const car = 1
pub const bus = 2
pub const bicycle = 3
pub const none_of_these = 4

pub fn how_you_travel(id: Int, audience: [Group] = []) -> Item {
  labels = ["Car", "Bus", "Bicycle", "None of these"]
  tick_all(id, "How do you travel?", labels, [none_of_these], audience)
}

pub fn survey_of(items: [Item]) -> Survey {
  Survey("Travel", copy items) catch _ { panic("a sample has to be a valid survey") }
}

// In this order, simple jumps are enough.
pub fn travel() -> Survey {
  survey_of([
    :heading("Cars"),
    yes_or_no(1, "Own a car?"),
    ask(2, "Which fuel?", ["Petrol", "Diesel", "Electric"], only_if(1, [1])),
    ask(3, "Where do you charge it?", [], only_if(2, [3])),
    :heading("Work"),
    yes_or_no(4, "Have a job?"),
    ask(5, "How far is it?", [], only_if(4, [1])),
  ])
}

// "Drive to work?" comes after a question for everyone, so it needs a check-back.
pub fn commute() -> Survey {
  survey_of([
    yes_or_no(1, "Own a car?"),
    yes_or_no(2, "Have a job?"),
    yes_or_no(3, "Drive to work?", [all_of([ticked(1, [1]), ticked(2, [1])])]),
    ask(4, "Any comments?"),
  ])
}

// Nobody is asked its last question, which has these choices.
pub fn contradictory(labels: [Str] = []) -> Survey {
  survey_of([
    yes_or_no(1, "Own a car?"),
    yes_or_no(2, "Is it red?", only_if(1, [1])),
    ask(3, "Why?", labels, [all_of([ticked(1, [2]), ticked(2, [1])])]),
  ])
}

// Someone who ticks both “Car” and “Bus” is asked both follow-ups.
pub fn car_and_bus() -> Survey {
  survey_of([
    how_you_travel(1),
    ask(2, "Where do you park?", [], only_if(1, [car])),
    ask(3, "Which bus?", [], only_if(1, [bus])),
    ask(4, "Any comments?"),
  ])
}

// All who tick the boxes that don't stand alone can take one go-to.
pub fn travels_or_not() -> Survey {
  survey_of([
    how_you_travel(1),
    ask(2, "Why not?", [], only_if(1, [none_of_these])),
    ask(3, "How often?", [], only_if(1, [car, bus, bicycle])),
    ask(4, "Any comments?"),
  ])
}

// Its conditions need two boxes together, and rule boxes out.
pub fn with_and_without_car() -> Survey {
  survey_of([
    how_you_travel(1),
    ask(2, "Which do you prefer?", [], just(ticked_all(1, [car, bus]))),
    ask(3, "Why not the bus?", [], just(ticked_but_not(1, [car], [bus]))),
    ask(4, "Why not drive?", [], just(ticked_but_not(1, [], [car]))),
  ])
}

// Its last question only rules out a box, at a question that some skip.
pub fn why_not_drive() -> Survey {
  survey_of([
    yes_or_no(1, "Do you go out to work?"),
    how_you_travel(2, only_if(1, [1])),
    ask(3, "Your age?"),
    ask(4, "Why not drive?", [], just(ticked_but_not(2, [], [car]))),
  ])
}

// Question 4 is for this audience, and needs a check-back.
pub fn could_drive(audience: [Group]) -> Survey {
  survey_of([
    tick_all(1, "How do you travel?", ["Car", "Bus", "Bicycle"]),
    yes_or_no(2, "Can you drive?"),
    ask(3, "Your age?"),
    ask(4, "Why not drive?", [], audience),
    ask(5, "Any comments?"),
  ])
}

// Those who didn't tick “Car” in `could_drive`, and ticked “Yes”.
pub fn drivers_without_cars() -> Group { all_of([ticked_but_not(1, [], [car]), ticked(2, [1])]) }

// Only its last box, which stands alone, has a go-to.
pub fn services(second: Str, last: Str) -> Survey {
  survey_of([
    tick_all(1, "Which of these do you use?", ["Library", second, last], [3]),
    ask(2, "How often do you go?", [], only_if(1, [1, 2])),
    ask(3, "Any comments?"),
  ])
}

// Its first question says one sentence this many times, before it gets to the point.
pub fn consent(count: Size) -> Survey {
  survey_of([
    yes_or_no(1, "{"Please read this before you answer. ".repeat(count)}Do you agree?"),
    ask(2, "Your name?", [], only_if(1, [1])),
  ])
}

pub fn short() -> Survey {
  survey_of([
    ask(1, "How old are you?", ["Under 40", "40 or over"]),
    ask(2, "What is your income?", ["Low", "Middle", "High"]),
    ask(3, "Any comments?"),
  ])
}

pub fn optional_income() -> Survey { made_optional(short(), 1) }

// Those who leave its first question blank jump over both follow-ups.
pub fn optional_decider() -> Survey {
  survey_of([
    optional(yes_or_no(1, "Have a job?")),
    ask(2, "Where?", [], only_if(1, [1])),
    ask(3, "Why not?", [], only_if(1, [2])),
    ask(4, "Any comments?"),
  ])
}

// Its second question is optional and has these choices. All who are asked it jump over the third.
pub fn optional_make(labels: [Str]) -> Survey {
  survey_of([
    yes_or_no(1, "Own a car?"),
    optional(ask(2, "Which make?", labels, only_if(1, [1]))),
    ask(3, "Why not?", [], only_if(1, [2])),
    ask(4, "Any comments?"),
  ])
}

// Its first question has this many choices, and its second is for all but one of them.
pub fn birthplaces(count: Size) -> Survey {
  countries = List.filled_by(count, at => "Country{at + 1}")
  survey_of([
    ask(1, "Where were you born?", countries.map(country => country[..])),
    ask(2, "When did you arrive?", [], only_if(1, List.filled_by(count - 1, at => at + 2))),
  ])
}

// A survey that's small enough to try on every respondent, with conditions that often overlap or
// contradict each other. Its ids are in no order.
pub fn random_survey(seed: u64) -> Survey {
  var rng = random.new(seed), items = List<Item>(), deciders = List<(Int, Int)>()
  var ids = List.filled_by(1 + rng.below(8), at => Int(at))
  rng.shuffle(edit ids)
  for id in ids {
    if rng.below(5) == 0 { items.push(:heading("Part {id}")) }
    var audience = List<Group>()
    if not deciders.is_empty() {
      for _ in 0..[0, 1, 1, 1, 2][rng.below(5)] { audience.push(random_group(edit rng, deciders)) }
    }

    choice_count = [0, 2, 2, 3][rng.below(4)]
    items.push(ask(id, "Topic {id}?", ["Red", "Green", "Blue"][..choice_count], audience))
    if choice_count > 0 { deciders.push((id, choice_count)) }
  }

  survey_of(items)
}

fn random_group(edit rng: random.Rng, deciders: [(Int, Int)]) -> Group {
  var conditions = List<Condition>()
  for _ in 0..[1, 1, 2][rng.below(3)] {
    (id, choice_count) = deciders[rng.below(deciders.size)]
    if conditions.any(condition => condition.question == QuestionId(id)) { continue }
    var choices = List<Int>()
    for _ in 0..1 + rng.below(2) { choices.push_unique(1 + rng.below(choice_count)) }
    conditions.push(ticked(id, choices))
  }

  all_of(conditions)
}

// Makes up to three of a small survey's questions "tick all that apply", with any marks, and any
// sort of condition on them.
fn with_tick_alls(survey: Survey, seed: u64) -> Survey {
  var rng = random.new(~seed), items = survey.items, made = Map<QuestionId, List<Choice>>()
  for edit item in items {
    :question(question) = edit item else continue
    for edit group in question.audience {
      group = all_of(group.conditions.map(condition => {
        choices = made.get(condition.question) else return condition
        if rng.below(3) == 0 {
          condition
        } else {
          random_condition(edit rng, condition.question, choices)
        }
      }))
    }

    if question.choices.is_empty() or made.size == 3 or rng.below(4) == 0 { continue }
    var choices = question.choices
    if rng.below(3) == 0 {
      choices.push(Choice { id: ChoiceId(choices.size + 1), label: "Other" })
    }

    for edit choice in choices { choice.stands_alone = rng.below(4) == 0 }
    question = Question { ..question, kind: :tick_all_that_apply, choices }
    made[question.id] = choices
  }

  survey_of(items)
}

fn random_condition(edit rng: random.Rng, question: QuestionId, offered: [Choice]) -> Condition {
  var ids = offered.map(choice => choice.id)
  rng.shuffle(edit ids)
  named = ids[..1 + rng.below(ids.size)]
  picked = rng.below(named.size + 1)
  needs_all = picked > 1 and rng.below(3) > 0
  Condition { question, choices: named[..picked], needs_all, ruled_out: named[picked..] }
}

// Makes about half of the questions optional.
pub fn with_optionals(survey: Survey, seed: u64) -> Survey {
  var rng = random.new(seed +% 1_000_000)
  survey_of(survey.items.map(item => {
    if item is :question(_) and rng.below(2) == 0 { optional(item) } else { item }
  }))
}

// A `random_survey` with any of these: awkward wording, "tick all that apply" questions and
// optional ones.
pub fn varied_survey(
  seed: u64,
  is_awkward: Bool = false,
  has_tick_alls: Bool = false,
  has_optionals: Bool = false,
) -> Survey {
  var survey = random_survey(seed)
  if is_awkward { survey = with_awkward_wording(survey, seed) }
  if has_tick_alls { survey = with_tick_alls(survey, seed) }
  if has_optionals { survey = with_optionals(survey, seed) }
  survey
}

pub fn awkward_survey(seed: u64) -> Survey { varied_survey(seed, is_awkward: true) }

pub fn mixed_survey(seed: u64) -> Survey { varied_survey(seed, has_tick_alls: true) }

// An odd seed gives it "tick all that apply" questions too.
pub fn optional_survey(seed: u64, is_awkward: Bool = false) -> Survey {
  varied_survey(seed, is_awkward, has_tick_alls: seed % 2 == 1, has_optionals: true)
}

// That many `random_survey`s, and as many `mixed_survey`s.
pub fn small_surveys(count: Size) -> List<Survey> {
  List.filled_by(count, seed => random_survey(u64(seed)))
    + List.filled_by(count, seed => mixed_survey(u64(seed)))
}

// The labels in each list are easy to take for each other, or for the form's own words.
const awkward_labels: List<List<Text>> = [
  ["Yes", "Yes ", " Yes", "Y\u{200b}es", "Yes, and no", "No"],
  ["a b", "a  b", "a\u{a0}b", "ab", "Caf\u{e9}", "Cafe\u{301}"],
  ["A", "B", "A” or “B", "A’ or ‘B", "A” at question 1, and “B", "“A”"],
  ["Home → work", "No → Go to the end", "→  Go to question 1", "Back to question 2", "→"],
  ["2. Car", "CHECK A.", "[ ] Car", "- You ticked", "This is the end.", "question", "電車"],
]

// Gives a small survey wording that's as confusing as a saved form can have.
fn with_awkward_wording(take survey: Survey, seed: u64) -> Survey {
  var rng = random.new(seed)
  for at, item in copy survey.items {
    var reworded = item
    if edit reworded is :question(question) {
      question.wording = awkward_wording(edit rng)
      var labels = awkward_labels[rng.below(awkward_labels.size)]
      rng.shuffle(edit labels)
      lead = if rng.below(3) == 0 { filler(edit rng) } else { "" }
      for index, edit choice in question.choices { choice.label = lead + labels[index] }
    } else {
      reworded = :heading(awkward_wording(edit rng))
    }

    changed = survey.with_replaced(at, reworded) catch _ { continue }
    if Outline(changed).form_refusal() is none { survey = changed }
  }

  survey
}

fn awkward_wording(edit rng: random.Rng) -> Text {
  labels = awkward_labels[rng.below(awkward_labels.size)]
  filler(edit rng) + labels[rng.below(labels.size)]
}

// Words that push whatever follows them to any column of the first two lines.
fn filler(edit rng: random.Rng) -> Text { "so ".repeat(rng.below(30)) + "a ".repeat(rng.below(3)) }

// Asks about ten to twelve products in several rounds, and then sums up with questions for those
// who gave some answers about any one product. That's far too many respondents to try each.
pub fn product_survey(seed: u64) -> Survey {
  var rng = random.new(seed), items = List<Item>()
  (gates, rounds, products) = (3, 2 + rng.below(4), 10 + rng.below(3))
  for gate in 1..=gates { items.push(yes_or_no(gate, "Take part?")) }
  for round in 1..=rounds {
    pattern = Pattern.random(edit rng, gates, round - 1, rng.below(3))
    for product in 0..products {
      audience: List<Group> = if pattern.group_for(product) is some(group) { [group] } else { [] }
      items.push(yes_or_no(100 * round + product, "And this one?", audience))
    }
  }

  for summary in 0..1 + rng.below(3) {
    pattern = Pattern.random(edit rng, gates, rounds, 1 + rng.below(2))
    groups =
      List.filled_by(products, product => product).filter_map(product => pattern.group_for(product))
    items.push(yes_or_no(1000 + summary, "Any trouble?", groups))
    items.push(ask(2000 + summary, "What?", [], only_if(1000 + summary, [1])))
  }

  survey_of(items)
}

// A `product_survey` in which each round that's for the same people throughout is one question,
// with a box for each product.
pub fn product_survey_with_boxes(seed: u64) -> Survey {
  var items = List<Item>(), boxes = Map<QuestionId, Condition>()
  for round in product_survey(seed).questions().chunks_by(question => Int(question.id) / 100) {
    var questions = copy round
    for edit question in questions {
      question.audience = question.audience.map(group => {
        all_of(group.conditions.map(condition => boxes.get(condition.question) else condition))
      })
    }

    (id, audience) = (Int(questions[0].id), questions[0].audience)
    if not 100 <= id < 1000 or questions.any(question => question.audience != audience) {
      items.append(questions.map(question => Item.question(question)))
      continue
    }

    for at, question in questions { boxes[question.id] = ticked(id, [at + 1]) }
    labels = List.filled_by(questions.size + 1, at => "Box {at}")
    offered = labels[..questions.size + Int(seed % 2)].map(label => label[..])
    items.push(tick_all(id, "Which of these?", offered, [labels.size], audience))
  }

  survey_of(items)
}

// A “Yes” about the same product in each of these rounds, and perhaps at one of the first
// questions.
data Pattern { gate: Int?, rounds: List<Int> }

fn Pattern.random(edit rng: random.Rng, gates: Int, rounds_above: Int, wanted: Int) -> Pattern {
  var rounds = List<Int>()
  for _ in 0..min(wanted, rounds_above) { rounds.push_unique(1 + rng.below(rounds_above)) }
  Pattern { gate: if rng.below(2) == 0 { 1 + rng.below(gates) } else { none }, rounds }
}

fn Pattern.group_for(self, product: Int) -> Group? {
  var conditions = @rounds.map(round => ticked(100 * round + product, [1]))
  if @gate is some(gate) { conditions.push(ticked(gate, [1])) }
  if conditions.is_empty() { none } else { all_of(conditions) }
}
