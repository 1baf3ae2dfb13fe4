import ./samples { all_of, ask, only_if, survey_of, ticked, travel, yes_or_no }

fn ticks_of(pairs: [(Int, Int)]) -> Ticks {
  var ticks = Ticks()
  for (question, choice) in pairs {
    ticks.get_or_insert(QuestionId(question), []).push(ChoiceId(choice))
  }

  ticks
}

test "a question with no audience applies to everyone" {
  expect travel().questions()[0].applies(ticks_of([]))
}

test "someone who skipped the deciding question doesn't meet a condition on it" {
  charging = travel().questions()[2]
  expect charging.applies(ticks_of([(1, 1), (2, 3)]))
  expect not charging.applies(ticks_of([(1, 1), (2, 2)]))
  expect not charging.applies(ticks_of([(1, 2)]))
}

test "a respondent needs all of a group's conditions, in any one group" {
  audience = [all_of([ticked(1, [1, 2]), ticked(2, [1])]), all_of([ticked(3, [2])])]
  :question(question) = ask(4, "Why?", [], audience) else panic("ask makes a question")
  expect question.applies(ticks_of([(1, 2), (2, 1), (3, 1)]))
  expect question.applies(ticks_of([(1, 3), (2, 2), (3, 2)]))
  expect not question.applies(ticks_of([(1, 1), (2, 2), (3, 1)]))
}

test "a condition has to be on a choice of a question that's above" {
  car = yes_or_no(1, "Own a car?")
  expect Survey("T", [ask(2, "Which?", [], only_if(1, [1])), car]) fails :decider_not_above(_, _)
  expect Survey("T", [yes_or_no(1, "Well?", only_if(1, [1]))]) fails :decider_not_above(_, _)
  expect Survey("T", [car, ask(2, "Which?", [], only_if(1, [1, 3]))]) fails :missing_choice(_, _)
}

test "questions and choices can be told apart" {
  expect Survey("T", [ask(1, "Name?"), ask(1, "Age?")]) fails :repeated_id(_)
  expect Survey("T", [ask(1, "Agree?", ["Yes", "No", "Yes"])]) fails :repeated_choice(_)
  expect Survey("T", [ask(1, "Agree?", ["Yes"])]) fails :single_choice(_)
}

// Shows a heading as its title, and a question as its id.
fn order_of(survey: Survey) -> Text {
  names = survey.items.map(item => match item {
    :heading(title) => "{title}"
    :question(question) => "{Int(question.id)}"
  })

  names.join(" ")
}

fn after_move(survey: Survey, at: Size, direction: Direction) -> (Text, Size) {
  (moved, now_at) = survey.with_moved(at, direction)
  (order_of(moved), now_at)
}

test "a question moves one place, which may be into another section" {
  expect after_move(travel(), 3, :down) == ("Cars 1 2 Work 3 4 5", 4)
  expect after_move(travel(), 5, :up) == ("Cars 1 2 3 4 Work 5", 4)
  expect after_move(travel(), 1, :up) == ("1 Cars 2 3 Work 4 5", 0)
}

test "a section moves with all of its questions" {
  expect after_move(travel(), 0, :down) == ("Work 4 5 Cars 1 2 3", 3)
  expect after_move(travel(), 4, :up) == ("Work 4 5 Cars 1 2 3", 0)
  expect after_move(survey_of([:heading("A"), :heading("B"), ask(1, "Name?")]), 0, :down)
    == ("B 1 A", 2)
}

test "nothing moves past either end, and a section doesn't take in the questions above it" {
  expect travel().with_moved(0, :up) fails NowhereToGo {}
  expect travel().with_moved(each(4, 6), :down) fails NowhereToGo {}
  expect survey_of([ask(1, "Name?"), :heading("A")]).with_moved(1, :up) fails NowhereToGo {}
}

test "a question can't pass its decider, whichever of them is moved" {
  fault = Fault.decider_not_above(travel().questions()[1], QuestionId(1))
  expect travel().with_moved(2, :up) fails Fault(found) and found == fault
  expect travel().with_moved(1, :down) fails Fault(found) and found == fault
}

test "a section can't take a question past its decider" {
  (split, _) = travel().with_moved(3, :down)
  expect split.with_moved(3, :up) fails :decider_not_above(_, _)
  expect split.with_moved(0, :down) fails :decider_not_above(_, _)
}

test "a question or a choice that decides another question can't be removed" {
  expect travel().without(2) fails :decider_not_above(_, _)
  expect travel().with_replaced(2, ask(2, "Fuel?", ["Petrol", "Diesel"])) fails :missing_choice(
    _, _,
  )
  expect order_of(travel().without(3)) == "Cars 1 2 Work 4 5"
  expect order_of(travel().without(4)) == "Cars 1 2 3 4 5"
}

test "an item can be added at either end" {
  expect order_of(travel().with_inserted(0, ask(9, "Name?"))) == "9 Cars 1 2 3 Work 4 5"
  expect order_of(travel().with_inserted(7, :heading("Home"))) == "Cars 1 2 3 Work 4 5 Home"
}

test "choices that would print alike are refused, wherever they are in the list" {
  (first, second) = each(
    ("Yes", "Yes "),
    (" Yes", "Yes"),
    ("a b", "a  b"),
    ("a b", "a\u{a0}b"),
    ("a b", "a \u{200b} b"),
    ("Yes", "Y\u{ad}es\u{feff}"),
    ("\u{200b}", "\u{ad}"),
    ("“A”", "‘A’"),  // A check-back would quote these alike.
    ("Caf\u{e9}", "Cafe\u{301}"),
    ("Caf\u{e9}", "Cafe\u{200b}\u{301}"),
  )
  expect Survey("T", [ask(1, "Which?", [first, "Other", second])]) fails :repeated_choice(_)
}

test "choices that differ on paper are accepted, however slightly" {
  labels = ["mm", "Mm", "m m", "m2", "m²", "cafe", "café"]
  expect Survey("T", [ask(1, "Which?", labels)]) succeeds
}
