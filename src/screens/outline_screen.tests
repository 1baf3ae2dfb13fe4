import /src/keyboard { Desk, down }
import /src/samples { all_of, ask, commute, survey_of, ticked, travel, yes_or_no }

test "the outline shows who is asked each question, and its go-tos" {
  var desk = Desk(travel())
  screen = desk.press("")
  expect screen.contains("5 questions, 0 check-backs")
  expect screen.contains("Cars 1. Own a car? Yes / No → If “No”, go to question 4. 2. Which fuel?")
  expect screen.contains("“Yes” at question 1 → If “Petrol” or “Diesel”, go to question 4.")
}

test "a check-back is shown above its question" {
  var desk = Desk(commute())
  expect desk.press("")
    .contains("Check A: look back, and if question 3 doesn't apply, go to question 4. 3. Drive")
}

test "it says so if nobody can be asked a question" {
  impossible = all_of([ticked(1, [1]), ticked(1, [2])])
  var desk = Desk(survey_of([yes_or_no(1, "Own a car?"), ask(2, "Why?", [], [impossible])]))
  screen = desk.press("")
  expect screen.contains("Then go to the end.")
    and screen.contains("Nobody can give those answers.")
}

test "the selection stops at the last row" {
  var desk = Desk(commute())
  _ = desk.press(down.repeat(9))
  expect desk.app.outline.selected == 4
}
