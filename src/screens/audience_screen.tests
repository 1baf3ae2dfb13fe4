import /src/keyboard { Desk, change_kind, down, end, escape, finish, home, up }
import /src/samples {
  all_of, ask, bicycle, birthplaces, bus, car, commute, consent, could_drive, drivers_without_cars,
  how_you_travel, just, only_if, survey_of, ticked, ticked_all, ticked_but_not, travel, yes_or_no,
}
import /src/survey { Condition }

fn last_audience(desk: Desk) -> List<Group> {
  questions = desk.app.outline.form.questions
  questions[questions.size - 1].audience
}

test "ticking an answer above gives a question its audience, and the form its go-tos" {
  var desk = Desk(commute())
  expect desk.press("{end}w").contains("4. Any comments? For everyone")
  expect desk.press(" ").contains("▸ For those who ticked “Yes” at question 3")
  expect desk.press("\r").contains("If “No”, go to the end. 4. Any comments?")
  expect last_audience(desk) == only_if(3, [1])
}

test "ticks at one question are alternatives, and each question with a tick is needed" {
  var desk = Desk(travel())
  expect desk.press("{end}w{up} {up} ")
    .contains("“Diesel” or “Electric” at question 2, and “Yes” at question 4")
  _ = desk.press("{down} \r")
  expect last_audience(desk) == [all_of([ticked(2, [2]), ticked(4, [1])])]
}

test "a second group is asked as well, and an empty group is dropped" {
  var desk = Desk(travel())
  expect desk.press("{end}wa{home}{down} ")
    .contains("at question 4 ▸ Also for those who ticked “No” at question 1")
  _ = desk.press("aa\r")
  expect last_audience(desk) == only_if(4, [1]) + only_if(1, [2])
  _ = desk.press("wg \r")
  expect last_audience(desk) == only_if(4, [1])
}

test "a second group that's the same as the first is dropped, so nothing has changed" {
  var desk = Desk(survey_of([yes_or_no(1, "Own a car?"), ask(2, "Which?", [], only_if(1, [1]))]))
  group = "those who ticked “Yes” at question 1"
  screen = desk.press("{end}wa ")
  expect screen.contains("Group 2 of 2") and screen.contains("For {group} ▸ Also for {group}")
  expect desk.press("\r").count(group) == 1
  expect desk.press("u").contains("There's nothing to undo.")
}

test "an audience can be copied, cleared or left as it was" {
  var desk = Desk(commute())
  _ = desk.press("{end}wc\r")
  expect last_audience(desk) == commute().questions()[2].audience
  _ = desk.press("we{escape}")
  expect not last_audience(desk).is_empty()
  _ = desk.press("we\r")
  expect last_audience(desk).is_empty()
}

test "only the questions above are offered" {
  var desk = Desk(travel())
  expect desk.press("{down}w").contains("Select a question first.")
  expect desk.press("{down}w").contains("there's no multiple-choice question above it")
  screen = desk.press("{down}w")
  expect screen.contains("1. Own a car? [x] Yes [ ] No")
  expect not screen.contains("Petrol") and not screen.contains("Have a job?")
}

test "a long list of ticks leaves room for the choices and the keys" {
  var desk = Desk(birthplaces(195))
  screen = desk.press("{end}w")
  expect screen.contains("[x] Country2 [x] Country3") and screen.contains("Enter\u{a0}finish")
}

test "a long question doesn't push its first box out of sight" {
  var desk = Desk(consent(each(30, 38, 100)))
  desk.session.resize((80, 24))
  screen = desk.press("{end}w")
  expect screen.contains("1. Please read this") and screen.contains("[x] Yes")
  expect desk.press(" ").contains("[ ] Yes")
}

fn below_how_you_travel() -> Desk { Desk(survey_of([how_you_travel(1), ask(2, "Why?")])) }

test "a group can need any or all of the boxes, and that can be said before they're picked" {
  var desk = below_how_you_travel()
  opened = desk.press("{end}w")
  expect opened.contains("needs any of the boxes") and opened.contains("these (stands alone)")
  expect opened.contains("r\u{a0}rule\u{a0}out") and opened.contains("m\u{a0}match")
  expect desk.press("m").contains("needs all of the boxes")
  expect desk.press(" {down} ").contains("ticked all of “Car” and “Bus” at question 1")
  _ = desk.press("\r")
  expect last_audience(desk) == just(ticked_all(1, [car, bus]))
  expect desk.press("wm").contains("ticked any of “Car” or “Bus” at question 1")
  _ = desk.press("\r")
  expect last_audience(desk) == only_if(1, [car, bus])
}

test "a box is picked or ruled out, but never both" {
  var desk = below_how_you_travel()
  screen = desk.press("{end}w {down} r")
  expect screen.contains("[x] Car [-] Bus (ruled out) [ ] Bicycle")
  expect screen.contains("ticked “Car” at question 1 but not “Bus” there")
  expect desk.press(" ").contains("[x] Car [x] Bus")
  _ = desk.press("rr{up}r\r")
  expect last_audience(desk) == just(ticked_but_not(1, [], [car]))
}

test "a condition after a box that's ruled out has its own verb, here and in the outline" {
  var desk = Desk(could_drive([drivers_without_cars()]))
  words = "without ticking “Car” there, and who also ticked “Yes” at question 2"
  expect desk.press("{end}{up}").contains(words) and desk.press("w").contains(words)
}

test "all and ruling out mix with other conditions and groups, and are copied" {
  var desk =
    Desk(survey_of([yes_or_no(1, "Work?"), how_you_travel(2), ask(3, "Why?"), ask(4, "When?")]))
  _ = desk.press("{end}{up}w {down} m{down}r{home} a{down.repeat(3)} {down} \r")
  not_by_bicycle = Condition { ..ticked_but_not(2, [car, bus], [bicycle]), needs_all: true }
  audience = [all_of([ticked(1, [1]), not_by_bicycle])] + only_if(2, [bus, bicycle])
  expect desk.app.outline.form.questions[2].audience == audience

  // Ticking and unticking at another question loses nothing of the copy.
  _ = desk.press("{down}wc{home}{down}  \r")
  expect last_audience(desk) == audience
}

test "a question with one tick has no all, and nothing is ruled out there" {
  var desk = Desk(travel())
  expect desk.press("{end}w{each("r", "m")}").contains("only for a “tick all that apply”")
  _ = desk.press("{down} {up}  \r")
  expect last_audience(desk) == only_if(4, [1, 2])
}

test "all of one box doesn't stop a change of kind, or come back after one" {
  var desk = below_how_you_travel()
  expect desk.press("{end}w m\r{up}e{change_kind}{finish}").contains("Done.")
  _ = desk.press("e{change_kind}{finish}{down}w{down} \r")
  expect last_audience(desk) == only_if(1, [car, bus])
}
