import random
import ./model { Answer, all_respondents }
import ./samples {
  all_of, ask, car_and_bus, commute, contradictory, how_you_travel, just, only_if, optional,
  optional_decider, optional_survey, product_survey, product_survey_with_boxes, small_surveys,
  survey_of, tick_all, ticked, ticked_but_not, travel, travels_or_not, with_optionals, yes_or_no,
}
import ./survey { Group, Item }

fn skips_of(items: [Item]) -> List<Skips> { derive(survey_of(items).questions()) }

fn check_count(all_skips: [Skips]) -> Int { all_skips.count(skips => skips.check_exit is not none) }

// The exits of a question that has one beside each box and no other.
fn beside(targets: [Target]) -> ByExit<Target> {
  ByExit { beside: targets.map(target => some(target)) }
}

// The exits of a written answer.
fn below(target: Target) -> ByExit<Target> { ByExit { below: target } }

test "a no jumps over a follow-up, and over that question's own follow-up" {
  all_skips = derive(travel().questions())
  expect all_skips[0].exits == beside([:question(1), :question(3)])
  expect all_skips[1].exits == beside([:question(3), :question(3), :question(2)])
  expect all_skips[3].exits == beside([:question(4), :end])
  expect check_count(all_skips) == 0
}

test "only those whose answer doesn't settle it are sent to a check-back" {
  all_skips = derive(commute().questions())
  expect all_skips[1].exits == beside([:check(2), :question(3)])
  expect all_skips[2].check_exit == :question(3)
}

test "each branch jumps over the others" {
  all_skips = skips_of([
    yes_or_no(1, "Have a job?"),
    ask(2, "Where?", [], only_if(1, [1])),
    ask(3, "Why not?", [], only_if(1, [2])),
  ])
  expect all_skips.map(skips => skips.exits)
    == [beside([:question(1), :question(2)]), below(:end), below(:end)]
}

test "the last of three branches needs no check-back, since nobody else is left" {
  all_skips = skips_of([
    ask(1, "Travel by?", ["Car", "Bus", "Bike"]),
    ask(2, "Name?"),
    ask(3, "Which car?", [], only_if(1, [1])),
    ask(4, "Which bus?", [], only_if(1, [2])),
    ask(5, "Which bike?", [], only_if(1, [3])),
  ])
  expect all_skips.map(skips => skips.check_exit) == [none, none, :check(3), :question(4), none]
}

test "a question that nobody can be asked is jumped over, and noticed" {
  all_skips = derive(contradictory().questions())
  expect all_skips.map(skips => skips.is_never_asked) == [false, false, true]
  expect all_skips[1].exits == beside([:end, :end])
}

test "those who tick boxes that don't stand alone leave by one exit, and part at check-backs" {
  all_skips = derive(car_and_bus().questions())
  expect all_skips[0].exits == ByExit { beside: [none, none, none, :question(3)], below: :check(1) }
  expect all_skips.map(skips => skips.check_exit) == [none, :check(2), :question(3), none]
}

test "one jump will do if they all go the same way" {
  all_skips = derive(travels_or_not().questions())
  expect all_skips[0].exits
    == ByExit { beside: [none, none, none, :question(1)], below: :question(2) }
  expect check_count(all_skips) == 0
}

test "nobody leaves it blank, so the last of two boxes needs no check-back for those left" {
  all_skips = skips_of([
    tick_all(1, "Which?", ["Tea", "Coffee"]),
    ask(2, "Which tea?", [], only_if(1, [1])),
    ask(3, "Which coffee?", [], only_if(1, [2])),
  ])
  expect all_skips[1].check_exit == :question(2)
}

test "a follow-up for any of a thousand boxes needs no check-back" {
  labels = List.filled_by(1001, at => "Town {at}")
  all_skips = skips_of([
    tick_all(1, "Where have you lived?", labels.map(label => label[..]), [1001]),
    ask(2, "For how long?", [], only_if(1, List.filled_by(1000, at => at + 1))),
  ])
  expect all_skips[0].exits
    == ByExit { beside: List<Target?>.filled(1000, none) + [some(Target.end)], below: :question(1) }
}

test "those who leave a question blank have their own exit, and jump over all its follow-ups" {
  all_skips = derive(optional_decider().questions())
  expect all_skips[0].exits == ByExit { beside: [:question(1), :question(2)], blank: :question(3) }
  expect check_count(all_skips) == 0
}

test "someone who leaves it blank isn't among those who answered without ticking a box" {
  all_skips = skips_of([
    optional(how_you_travel(1)),
    ask(2, "Why not drive?", [], just(ticked_but_not(1, [], [1]))),
  ])
  expect all_skips[0].exits
    == ByExit { beside: [none, none, none, :question(1)], below: :check(1), blank: :end }
}

test "a follow-up for every choice of an optional question isn't for everyone" {
  all_skips = skips_of([
    optional(yes_or_no(1, "Have a job?")),
    ask(2, "Name?"),
    ask(3, "Since when?", [], only_if(1, [1, 2])),
  ])
  expect all_skips[1].exits == below(:check(2)) and all_skips[2].check_exit == :end
}

test "an empty survey has no skips" { expect skips_of([]).is_empty() }

// A question's position and one of its exits, which is none for its check-back's "No".
type WayOut = (Size, Exit?)

// Only a box that can't be ticked with another is a way out. Everyone else leaves below the boxes,
// where those who left them blank have an exit of their own.
fn exit_for(question: Question, boxes: [Size]) -> Exit {
  if boxes.is_empty() and not question.choices.is_empty() { return :blank }
  [box] = boxes else return :below
  if question.kind is none or question.choices[box].stands_alone { :beside(box) } else { :below }
}

// Follows the skips, and expects them to lead to just the questions that were answered. Returns
// each exit that was taken, with the question that came next.
fn exits_taken(
  questions: [Question],
  all_skips: [Skips],
  answers: [Answer],
) -> List<(WayOut, Size?)> {
  var taken = List<(WayOut, Size?)>()
  for index, answer in answers {
    next = answers.get(index + 1)?.question
    exit = exit_for(questions[answer.question], answer.ticked)
    taken.push(((answer.question, exit), next))
    var target = all_skips[answer.question].exits.get(exit) else panic("her exit leads nowhere")
    var passed = answer.question
    while target is :check(at) and at != next {
      expect at > passed
      taken.push(((at, none), next))
      target = all_skips[at].check_exit else panic("a go-to names a check-back that isn't there")
      passed = at
    }

    expect match target {
      :question(at) => at == next
      :check(at) => all_skips[at].check_exit is not none
      :end => next is none
    }
  }

  taken
}

test "every respondent is asked exactly what applies, whatever the effort" {
  for survey in small_surveys(500) + List.filled_by(300, seed => optional_survey(u64(seed))) {
    questions = survey.questions()
    respondents = all_respondents(survey)
    for (effort, reserve) in [(0, 0), (1, 0), (3, 0), (1, 9), (crowds.usual_effort, 0)] {
      all_skips = derive(questions, effort, reserve)
      for answers in respondents { _ = exits_taken(questions, all_skips, answers) }
    }
  }
}

test "an exit leads to a check-back only if those who take it have to part ways" {
  var checks = 0
  for survey in small_surveys(1000) + List.filled_by(600, seed => optional_survey(u64(seed))) {
    questions = survey.questions()
    all_skips = derive(questions)
    var next_questions = Map<WayOut, Set<Size?>>()
    for answers in all_respondents(survey) {
      for (exit, next) in exits_taken(questions, all_skips, answers) {
        next_questions.get_or_insert(exit, Set()).add(next)
      }
    }

    for (at, exit), nexts in next_questions {
      target = if exit is some(own) {
        all_skips[at].exits.get(own)
      } else {
        all_skips[at].check_exit
      }

      expect (target is some(:check(_))) == (nexts.size > 1)
    }

    for at, skips in all_skips {
      expect (skips.check_exit is not none) == next_questions.has((at, none))
      expect skips.is_never_asked
        == not next_questions.any((exit, _) => exit.0 == at and exit.1 is not none)
    }

    checks += check_count(all_skips)
  }

  expect checks > 1000  // The samples really do need check-backs.
}

test "forty screening questions, then their follow-ups, get no needless check-back" {
  var items: List<Item> = [yes_or_no(0, "Take part?")], used_any = List<Group>()
  for product in 1..=40 { items.push(yes_or_no(product, "Own it?", only_if(0, [1]))) }
  for product in 1..=40 {
    items.push(yes_or_no(100 + product, "Used it?", only_if(product, [1])))
    used_any.push(all_of([ticked(100 + product, [1])]))
  }

  items.append([ask(200, "When?", [], used_any), ask(201, "Where?", [], used_any)])
  all_skips = skips_of(items)
  expect all_skips[81].check_exit == :end and all_skips[81].exits == below(:question(82))
  expect check_count(all_skips) == 41
}

test "a question with a thousand choices needs no check-back" {
  labels = List.filled_by(1000, at => "Town {at}")
  all_skips = derive(
    survey_of([
      ask(1, "Where do you live?", labels.map(label => label[..])),
      ask(2, "Which district?", [], only_if(1, [1000])),
    ]).questions()
  )
  expect all_skips[0].exits == beside(List.filled(999, Target.end) + [:question(1)])
}

test "a simple jump passes the follow-up of a question for those who know and use any brand" {
  var items = List<Item>(), knows_and_uses = List<Group>()
  brands = each(10, 40)
  for brand in 1..=brands { items.push(yes_or_no(brand, "Heard of it?")) }
  for brand in 1..=brands {
    items.push(yes_or_no(100 + brand, "Use it?"))
    knows_and_uses.push(all_of([ticked(brand, [1]), ticked(100 + brand, [1])]))
  }

  items.append([
    yes_or_no(200, "Any trouble?", knows_and_uses),
    ask(201, "What?", [], only_if(200, [1])),
  ])
  all_skips = skips_of(items)
  expect all_skips[2 * brands].exits == beside([:question(2 * brands + 1), :end])
  expect check_count(all_skips) == 1
}

// With no limit on the effort, the skips are those that the small surveys show to be the fewest.
test "rounds of questions about the same products get no needless check-back" (seed: u64) {
  questions = product_survey(seed).questions()
  expect derive(questions) == derive(questions, effort: 1_000_000_000)
}

test "a first question with few ties doesn't pull the products apart" {
  questions = product_survey(1450382083089000888).questions()
  expect derive(questions) == derive(questions, effort: 1_000_000_000)
}

test "many questions about each of a few products get no needless check-back" {
  var items = List<Item>()
  for round in 0..16 {
    for product in 0..12 {
      audience = if round == 0 { [] } else { only_if(product, [1]) }
      items.push(yes_or_no(100 * round + product, "And this one?", audience))
    }
  }

  used_any = List.filled_by(12, product => all_of([ticked(100 + product, [1])]))
  items.append([
    yes_or_no(2000, "Any trouble?", used_any),
    ask(2001, "What?", [], only_if(2000, [1])),
  ])
  expect skips_of(items)[16 * 12].exits == beside([:question(16 * 12 + 1), :end])
}

fn numbered_boxes(id: Int, count: Size) -> Item {
  tick_all(id, "Which?", List.filled_by(count, at => "Box {at + 1}").map(label => label[..]))
}

test "a simple jump passes the follow-up of a question that pairs the boxes of two others" {
  brands = each(10, 40)
  knows_and_uses = List.filled_by(brands, at => all_of([ticked(1, [at + 1]), ticked(2, [at + 1])]))
  all_skips = skips_of([
    numbered_boxes(1, brands),
    numbered_boxes(2, brands),
    yes_or_no(3, "Any trouble?", knows_and_uses),
    ask(4, "What?", [], only_if(3, [1])),
  ])
  expect all_skips[2].exits == beside([:question(3), :end]) and check_count(all_skips) == 1
}

test "forty boxes, then their follow-ups, get no needless check-back" {
  var items: List<Item> = [numbered_boxes(0, 40)], used_any = List<Group>()
  for product in 1..=40 {
    items.push(yes_or_no(product, "Used it?", only_if(0, [product])))
    used_any.push(all_of([ticked(product, [1])]))
  }

  items.append([ask(200, "When?", [], used_any), ask(201, "Where?", [], used_any)])
  all_skips = skips_of(items)
  expect all_skips[41].check_exit == :end and all_skips[41].exits == below(:question(42))
}

test "rounds with a box for each product get no needless check-back" (seed: u64) {
  questions = product_survey_with_boxes(seed).questions()
  expect derive(questions) == derive(questions, effort: 1_000_000_000)
}

test "rounds with optional questions get no needless check-back" (seed: u64, has_boxes: Bool) {
  sample = if has_boxes { product_survey_with_boxes(seed) } else { product_survey(seed) }
  questions = with_optionals(sample, seed).questions()
  expect derive(questions) == derive(questions, effort: 1_000_000_000)
}

// Each day has the same boxes. Each box then has a question for those who ticked it on any day, or
// on all of them, and that has a follow-up.
fn diary(days: Size, boxes: Size, needs_all_days: Bool) -> List<Item> {
  List.filled_by(days, day => numbered_boxes(day, boxes))
    + troubles(days, boxes, needs_all_days)
    + [ask(999, "Any comments?")]
}

fn troubles(days: Size, boxes: Size, needs_all_days: Bool) -> List<Item> {
  var items = List<Item>()
  for box in 1..=boxes {
    conditions = List.filled_by(days, day => ticked(day, [box]))
    audience: List<Group> = if needs_all_days {
      [all_of(conditions)]
    } else {
      conditions.map(condition => all_of([condition]))
    }

    items.push(yes_or_no(100 + box, "Any trouble?", audience))
    items.push(ask(200 + box, "What trouble?", [], only_if(100 + box, [1])))
  }

  items
}

// Each stage has a box for each brand and a “None”, and is for any brand at the stage before.
fn brand_funnel(stages: Size, brands: Size) -> List<Item> {
  labels = List.filled_by(brands, at => "Brand {at + 1}") + ["None"]
  any_brand = List.filled_by(brands, at => at + 1)
  funnel = List.filled_by(stages, stage => {
    audience = if stage == 0 { [] } else { only_if(stage - 1, any_brand) }
    tick_all(stage, "Which?", labels.map(label => label[..]), [brands + 1], audience)
  })

  funnel + troubles(stages, brands, true) + [ask(999, "Any comments?")]
}

fn numbered_choices(id: Int, count: Size, audience: [Group] = []) -> Item {
  labels = List.filled_by(count, at => "Choice {at + 1}")
  ask(id, "Which?", labels.map(label => label[..]), audience)
}

// Each question is for all but the last choice of the one before.
fn chain(length: Size, choices: Size) -> List<Item> {
  going_on = List.filled_by(choices - 1, at => at + 1)
  List.filled_by(length, at => {
    numbered_choices(at, choices, if at == 0 { [] } else { only_if(at - 1, going_on) })
  })
}

test "a week's diary has one check-back for each box, whose “No” passes the follow-up" {
  all_skips = skips_of(diary(7, 8, false))
  expect check_count(all_skips) == 8 and all_skips[21].check_exit == :question(23)
  expect check_count(skips_of(diary(7, 6, true))) == 6
}

test "a survey of thirty brands has one check-back for each" {
  all_skips = skips_of(brand_funnel(6, 30))
  expect all_skips.size == 67 and check_count(all_skips) == 30
}

test "a long chain has no check-back" {
  all_skips = skips_of(chain(230, 10))
  expect check_count(all_skips) == 0 and all_skips.all(skips => skips.exits.beside[9] == :end)
  expect check_count(derive(with_optionals(survey_of(chain(256, 10)), 0).questions())) == 0
}

// These sizes go well beyond what a respondent would put up with.
type Days = Size where 2 <= it <= 31
type Boxes = Size where 2 <= it <= 30
type Stages = Size where 2 <= it <= 10
type Choices = Size where 2 <= it <= 10
type Length = Size where 1 <= it <= 400

fn checked_questions(items: [Item]) -> List<Text> {
  questions = survey_of(items).questions()
  var checked = List<Text>()
  for at, skips in derive(questions) {
    if skips.check_exit is not none { checked.push(questions[at].wording) }
  }

  checked
}

// Nobody's path says which boxes she ticked, so each box needs a check-back. Nothing else does.
test "a diary of any size has just the check-backs that it needs" (
  days: Days,
  boxes: Boxes,
  needs_all_days: Bool,
) {
  set_time_limit(120s)
  expect checked_questions(diary(days, boxes, needs_all_days))
    == List<Text>.filled(boxes, "Any trouble?")
}

test "a brand survey of any size has just the check-backs that it needs" (
  stages: Stages,
  brands: Boxes,
) {
  set_time_limit(120s)
  expect checked_questions(brand_funnel(stages, brands))
    == List<Text>.filled(brands, "Any trouble?")
}

test "a chain of any length has no check-back" (length: Length, choices: Choices, seed: u64) {
  items = with_optionals(survey_of(chain(length, choices)), seed).items
  expect checked_questions(items).is_empty()
}

// Each choice has a question of its own, and anyone who says no to that is asked why.
fn branches(count: Size) -> List<Item> {
  each_branch = List.filled_by(count, at => yes_or_no(501 + at, "Happy?", only_if(500, [at + 1])))
  unhappy = List.filled_by(count, at => all_of([ticked(501 + at, [2])]))
  [numbered_choices(500, count)]
    + each_branch
    + [yes_or_no(600, "Did you complain?", unhappy), ask(601, "Who to?", [], only_if(600, [1]))]
}

test "branches that meet again have no check-back, however many there are" (count: Boxes) {
  expect checked_questions(branches(count)).is_empty()
}

test "a question that sums up a diary adds just its own check-back" {
  (days, boxes) = each((7, 8), (7, 12), (14, 6))
  any_trouble = List.filled_by(boxes, at => all_of([ticked(101 + at, [1])]))
  checked = checked_questions(
    diary(days, boxes, false) + [
      yes_or_no(600, "Did you complain?", any_trouble),
      ask(601, "Who to?", [], only_if(600, [1])),
    ]
  )
  expect checked == List<Text>.filled(boxes, "Any trouble?") + ["Did you complain?"]
}

// Its groups pair up sixty questions in so many ways that no diagram could hold them.
fn tangle() -> List<Item> {
  var rng = random.new(1)
  groups = List.filled_by(120, _ => {
    first = rng.below(59)
    second = first + 1 + rng.below(59 - first)
    all_of([ticked(1000 + first, [1]), ticked(1000 + second, [1])])
  })

  List.filled_by(60, at => yes_or_no(1000 + at, "And this?")) + [
    yes_or_no(1100, "Tangled?", groups),
    ask(1101, "Tangled too?", [], only_if(1100, [1])),
    ask(1102, "Your name?"),
  ]
}

test "tangled conditions cost the rest of a survey no check-back" {
  rest = match each(0..4) {
    0 => diary(7, 8, false)
    1 => brand_funnel(6, 30)
    2 => chain(230, 10)
    else => branches(20) + diary(14, 12, true)
  }

  checked = checked_questions(tangle() + rest)
  expect checked.filter(wording => not wording.starts_with("Tangled")) == checked_questions(rest)
  expect checked.count(wording => wording == "What trouble?") == 0
}
