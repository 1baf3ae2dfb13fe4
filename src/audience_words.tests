import ./paper { text_of }
import ./printing { send_everyone_through }
import ./respondent { path_of, read_paper }
import ./samples {
  all_of, ask, bus, car, could_drive, drivers_without_cars, how_you_travel, just, made_optional,
  optional, survey_of, ticked, ticked_all, ticked_but_not, why_not_drive, with_and_without_car,
  yes_or_no,
}

test "a check-back lists each group that's asked" {
  audience = [all_of([ticked(2, [3, 1]), ticked(1, [1])]), all_of([ticked(1, [2])])]
  text = text_of(Form(survey_of([
    yes_or_no(1, "Own a car?"),
    ask(2, "Travel by?", ["Bus", "Car", "Tram"]),
    ask(3, "Have a season ticket?", [], audience),
  ])))
  expect text.contains("""
    CHECK A. Look back at your answers.
         Is at least one of these true?
         - You ticked “Yes” at question 1, and “Bus” or “Tram” at question 2.
         - You ticked “No” at question 1.
         [ ] Yes  → Go to question 3
         [ ] No   → Go to the end
    """)
}

test "a check-back can ask for all of some boxes, or for one but not another" {
  text = text_of(Form(with_and_without_car()))
  expect text.count("CHECK") == 2
  expect text.contains("Did you tick all of “Car” and “Bus” at question 1?")
  expect text.contains("""
         Did you tick “Car” at question 1 but not “Bus” there?
         [ ] Yes  → Go to question 3
         [ ] No   → Go to question 4
    """)
  expect path_of(text, [(1, [0, 1]), (2, [])]) == "1, A, 2"
  expect path_of(text, [(1, [0, 2]), (3, [])]) == "1, A, B, 3"
  expect path_of(text, [(1, [1]), (4, [])]) == "1, A, B, 4"
  expect path_of(text, [(1, [3]), (4, [])]) == "1, 4"
}

test "someone who skipped the question says no to a check-back that only rules a box out" {
  text = text_of(Form(why_not_drive()))
  expect text.contains(
    "Did you tick at least one box at question 2 without ticking “Car”\n     there?"
  )
  expect path_of(text, [(1, [1]), (3, [])]) == "1, 3, A"
  expect path_of(text, [(1, [0]), (2, [1]), (3, []), (4, [])]) == "1, 2, 3, A, 4"
}

test "a check-back says none of several boxes that are ruled out" {
  text = text_of(Form(survey_of([
    how_you_travel(1),
    ask(2, "Why?", [], just(ticked_but_not(1, [], [2, 1]))),
  ])))
  expect text.words()
    .list()
    .join(" ")
    .contains("Did you tick at least one box at question 1 but none of “Car” or “Bus” there?")
}

test "a condition beside one that rules a box out is a clause of its own" {
  text = text_of(Form(could_drive([drivers_without_cars()])))
  expect text.count("CHECK") == 1 and text.contains("""
    CHECK A. Look back at your answers.
         Are all of these true?
         - You ticked at least one box at question 1 without ticking “Car”
           there.
         - You ticked “Yes” at question 2.
         [ ] Yes  → Go to question 4
         [ ] No   → Go to question 5
    """)
  expect path_of(text, [(1, [1]), (2, [0]), (3, []), (4, []), (5, [])]) == "1, 2, 3, A, 4, 5"
  expect path_of(text, [(1, [1]), (2, [1]), (3, []), (5, [])]) == "1, 2, 3, A, 5"
  expect path_of(text, [(1, [0]), (2, [0]), (3, []), (5, [])]) == "1, 2, 3, A, 5"
}

test "the clauses are just as separate after “but not” and “but none of”" {
  (condition, words) = each(
    (ticked_but_not(1, [car], [bus]), "“Car” at question 1 but not “Bus”"),
    (
      ticked_but_not(1, [], [car, bus]),
      "at least one box at question 1 but none of “Car” or “Bus”",
    ),
  )
  text = text_of(Form(could_drive([all_of([ticked(2, [1]), condition])])))
  expect read_paper(text)[3].words
    == " Are all of these true? - You ticked {words} there. - You ticked “Yes” at question 2."
}

test "the clauses are just as separate when there's another group" {
  survey = could_drive([drivers_without_cars(), all_of([ticked(1, [car]), ticked(2, [2])])])
  expect text_of(Form(survey)).contains("""
    CHECK A. Look back at your answers.
         Is at least one of these true?
         - All of these are true:
           * You ticked at least one box at question 1 without ticking “Car”
             there.
           * You ticked “Yes” at question 2.
         - All of these are true:
           * You ticked “Car” at question 1.
           * You ticked “No” at question 2.
         [ ] Yes  → Go to question 4
    """)
  send_everyone_through(survey)
}

test "someone who left the question blank says no to a check-back that only rules a box out" {
  text = text_of(Form(made_optional(why_not_drive(), 1)))
  expect path_of(text, [(1, [0]), (2, []), (3, [])]) == "1, 2, 3, A"
}

fn each_kind_of_condition(id: Int) -> Condition {
  each(
    ticked(id, [car, bus]),
    ticked_all(id, [car, bus]),
    ticked_but_not(id, [car], [bus]),
    ticked_but_not(id, [], [car]),
    ticked_but_not(id, [], [car, bus]),
  )
}

test "a check-back's words pick one set of people, whichever kinds of condition it joins" {
  conditions = [each_kind_of_condition(1), each_kind_of_condition(2), ticked(3, [1])]
  first_group = each(1..=3)
  var audience: List<Group> = [all_of(conditions[..first_group])]
  if first_group < 3 { audience.push(all_of(conditions[first_group..])) }
  survey = survey_of([
    how_you_travel(1),
    optional(how_you_travel(2)),
    yes_or_no(3, "Can you drive?"),
    ask(4, "Your age?"),
    ask(5, "Why?", [], audience),
  ])
  expect Form(survey).check_count() == 1
  send_everyone_through(survey)
}
