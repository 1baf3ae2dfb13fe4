import /src/keyboard { Desk, down, escape }
import /src/samples { commute, travel }
import /src/survey { Survey }

const backspace = "\x7f"

test "an answer takes the respondent where its go-to says" {
  var desk = Desk(travel())
  expect desk.press("t").contains("Own a car? [ ] Yes [ ] No")
  screen = desk.press("{down}\r")
  expect screen.contains("1. Own a car? “No” → Go to question 4.")
    and screen.contains("Have a job?")
  screen_at_end = desk.press("\r\r\r")
  expect screen_at_end.contains("5. How far is it? (written)")
  expect screen_at_end.contains("Asked 3 of 5 questions. Skipped: 2, 3")
  expect desk.press(escape).contains("Outline") and desk.app.outline.form.survey == travel()
}

test "a check-back is answered from the earlier ticks, which can be changed" {
  var desk = Desk(commute())
  expect desk.press("t{down}\r\r")
    .contains("did you tick “Yes” at question 1, and “Yes” at question 2? No. → Go to question 4.")
  expect desk.press("{backspace.repeat(3)}\r\r").contains("? No. → Go to question 4.")
  expect desk.press("n\r\r").contains("? Yes. → Go to question 3.")
}

test "an empty survey ends at once" {
  var desk = Desk(Survey.blank())
  expect desk.press("t\r{backspace}").contains("Asked 0 of 0 questions.")
}
