import /src/keyboard { Desk, down, escape, up }
import /src/samples { all_of, birthplaces, commute, only_if, ticked, travel }

const home = "\x1b[H"
const last_row = "\x1b[F"

fn last_audience(desk: Desk) -> List<Group> {
  questions = desk.app.outline.form.questions
  questions[questions.size - 1].audience
}

test "ticking an answer above gives a question its audience, and the form its go-tos" {
  var desk = Desk(commute())
  expect desk.press("{last_row}w").contains("4. Any comments? For everyone")
  expect desk.press(" ").contains("▸ For those who ticked “Yes” at question 3")
  expect desk.press("\r").contains("If “No”, go to the end. 4. Any comments?")
  expect last_audience(desk) == only_if(3, [1])
}

test "ticks at one question are alternatives, and each question with a tick is needed" {
  var desk = Desk(travel())
  expect desk.press("{last_row}w{up} {up} ")
    .contains("“Diesel” or “Electric” at question 2, and “Yes” at question 4")
  _ = desk.press("{down} \r")
  expect last_audience(desk) == [all_of([ticked(2, [2]), ticked(4, [1])])]
}

test "a second group is asked as well, and an empty group is dropped" {
  var desk = Desk(travel())
  expect desk.press("{last_row}wa{home}{down} ")
    .contains("at question 4 ▸ Also for those who ticked “No” at question 1")
  _ = desk.press("aa\r")
  expect last_audience(desk) == only_if(4, [1]) + only_if(1, [2])
  _ = desk.press("wg \r")
  expect last_audience(desk) == only_if(4, [1])
}

test "an audience can be copied, cleared or left as it was" {
  var desk = Desk(commute())
  _ = desk.press("{last_row}wc\r")
  expect last_audience(desk) == commute().questions()[2].audience
  _ = desk.press("we{escape}")
  expect not last_audience(desk).is_empty()
  _ = desk.press("we\r")
  expect last_audience(desk).is_empty()
}

test "only the questions above are offered" {
  var desk = Desk(travel())
  expect desk.press("{down}w").contains("Select a question first.")
  expect desk.press("{down}w").contains("there's no multiple-choice question above it")
  screen = desk.press("{down}w")
  expect screen.contains("1. Own a car? [x] Yes [ ] No")
  expect not screen.contains("Petrol") and not screen.contains("Have a job?")
}

test "a long list of ticks leaves room for the choices and the keys" {
  var desk = Desk(birthplaces(195))
  screen = desk.press("{last_row}w")
  expect screen.contains("[x] Country2 [x] Country3") and screen.contains("Enter\u{a0}finish")
}
