import /src/keyboard { Desk, clear_field, down, escape }
import /src/samples { birthplaces, travel }
import /src/survey { Survey }

const finish = "\x13"
const shift_up = "\x1b[1;2A"
const shift_down = "\x1b[1;2B"
const edit_fuel = "{down}{down}{down}e"

test "questions are typed with Enter after each line" {
  var desk = Desk(Survey.blank())
  expect desk.press("aOwn a car?\rYes\rNo\r\raYour name?\r\r")
    .contains("1. Own a car? Yes / No 2. Your name?")
  expect desk.app.mode is :outline
}

test "a new question goes below the selected row, and the go-tos are renumbered" {
  var desk = Desk(travel())
  expect desk.press("{down}aAge?{finish}")
    .contains("1. Age? 2. Own a car? Yes / No → If “No”, go to question 5.")
}

test "a question that can't be used stays open, to be corrected" {
  var desk = Desk(Survey.blank())
  expect desk.press("a{finish}").contains("Type the question first.")
  expect desk.press("Agree?\rYes\r\r").contains("Give at least two choices")
  expect desk.press(" Yes\r\r").contains("Two of the choices are the same.")
  _ = desk.press(escape)
  expect desk.app.outline.form.survey == Survey.blank()
}

test "a pasted character that can't be seen isn't a question or a choice" {
  var desk = Desk(Survey.blank())
  expect desk.press("a\u{200b}{finish}").contains("Type the question first.")
  expect desk.press("Agree?\rYes\r\u{feff}\r\r").contains("Give at least two choices")
}

test "a go-to that's copied from an old form is flagged" {
  var desk = Desk(Survey.blank())
  label = "No {each("→", "->")} Go to question 9"
  screen = desk.press("aAgree?\rYes\r{label}\r\r")
  expect screen.contains("1. Agree? ! Typed skip") and screen.contains("Yes / {label}")
}

test "conditions follow a choice that's reworded or moved" {
  var desk = Desk(travel())
  screen = desk.press("{edit_fuel}\r\r\r{clear_field}Battery{shift_up.repeat(3)}{finish}")
  expect screen.contains("Battery / Petrol / Diesel For those who ticked “Yes” at question 1")
  expect screen.contains("charge it? For those who ticked “Battery” at question 2")
}

test "a choice can be removed, unless it decides another question" {
  var desk = Desk(travel())
  expect desk.press("{edit_fuel}\r{clear_field}{finish}").contains("fuel? Diesel / Electric")
  expect desk.press("e\r\r{clear_field}\rGas{finish}")
    .contains("A choice that decides who is asked question 3 (“Where do you charge")
}

test "the field that's being typed in stays in sight, however many choices there are" {
  var desk = Desk(Survey.blank())
  _ = desk.press("aWhich?\r")
  for number in 1..=40 {
    expect desk.press("Item {number}\r").contains("[ ] Item {number} [ ]")
  }

  expect desk.press("Item 7\r\r").contains("Two of the choices are the same.")
}

test "a choice that's being moved stays in sight" {
  var desk = Desk(birthplaces(15))
  expect desk.press("{down}e\r{shift_down.repeat(12)}").contains("[ ] Country1 ")
}
