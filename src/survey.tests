import ./samples { all_of, ask, only_if, ticked, travel, yes_or_no }

fn ticks_of(pairs: [(Int, Int)]) -> Ticks {
  Map.of(pairs, ((question, choice)) => (QuestionId(question), ChoiceId(choice)))
}

test "a question with no audience applies to everyone" {
  expect travel().questions()[0].applies(ticks_of([]))
}

test "someone who skipped the deciding question doesn't meet a condition on it" {
  charging = travel().questions()[2]
  expect charging.applies(ticks_of([(1, 1), (2, 3)]))
  expect not charging.applies(ticks_of([(1, 1), (2, 2)]))
  expect not charging.applies(ticks_of([(1, 2)]))
}

test "a respondent needs all of a group's conditions, in any one group" {
  audience = [all_of([ticked(1, [1, 2]), ticked(2, [1])]), all_of([ticked(3, [2])])]
  :question(question) = ask(4, "Why?", [], audience) else panic("ask makes a question")
  expect question.applies(ticks_of([(1, 2), (2, 1), (3, 1)]))
  expect question.applies(ticks_of([(1, 3), (2, 2), (3, 2)]))
  expect not question.applies(ticks_of([(1, 1), (2, 2), (3, 1)]))
}

test "a condition has to be on a choice of a question that's above" {
  car = yes_or_no(1, "Own a car?")
  expect Survey("T", [ask(2, "Which?", [], only_if(1, [1])), car]) fails :decider_not_above(_, _)
  expect Survey("T", [yes_or_no(1, "Well?", only_if(1, [1]))]) fails :decider_not_above(_, _)
  expect Survey("T", [car, ask(2, "Which?", [], only_if(1, [1, 3]))]) fails :missing_choice(_, _)
}

test "questions and choices can be told apart" {
  expect Survey("T", [ask(1, "Name?"), ask(1, "Age?")]) fails :repeated_id(_)
  expect Survey("T", [ask(1, "Agree?", ["Yes", "No", "Yes"])]) fails :repeated_choice(_)
  expect Survey("T", [ask(1, "Agree?", ["Yes"])]) fails :single_choice(_)
}

test "wording is one line that isn't blank" {
  expect Wording.of("Größe?") is not none
  expect Wording.of(each("", " ", "\u{a0}", "a\nb", "a\x1b[2J")) is none
}
