import /src/keyboard {
  Desk, change_kind, clear_field, down, escape, finish, mark_alone, mark_optional, shift_down,
  shift_up,
}
import /src/paper
import /src/samples {
  ask, birthplaces, car_and_bus, how_you_travel, made_optional, only_if, optional, optional_income,
  optional_survey, short, survey_of, tick_all, travel, why_not_drive, with_and_without_car,
}
import /src/survey { Question, Survey }

const edit_fuel = "{down}{down}{down}e"

test "questions are typed with Enter after each line" {
  var desk = Desk(Survey.blank())
  expect desk.press("aOwn a car?\rYes\rNo\r\raYour name?\r\r")
    .contains("1. Own a car? Yes / No 2. Your name?")
  expect desk.app.mode is :outline
}

test "a new question goes below the selected row, and the go-tos are renumbered" {
  var desk = Desk(travel())
  expect desk.press("{down}aAge?{finish}")
    .contains("1. Age? 2. Own a car? Yes / No → If “No”, go to question 5.")
}

test "a question that can't be used stays open, to be corrected" {
  var desk = Desk(Survey.blank())
  expect desk.press("a{finish}").contains("Type the question first.")
  expect desk.press("Agree?\rYes\r\r").contains("Give at least two choices")
  expect desk.press(" Yes\r\r").contains("Two of the choices are the same.")
  _ = desk.press(escape)
  expect desk.app.outline.form.survey == Survey.blank()
}

test "a choice can't print like one that stands alone, whichever is added or marked last" {
  marked = survey_of([tick_all(1, "Which?", ["Car", "None"], [2])])
  var desk = Desk(marked)
  adding = "{down}e\r\r\rNone (tick this by itself){finish}"
  expect desk.press(adding).contains("Two of the choices are the same.")
  expect desk.app.outline.form.survey == marked

  desk = Desk(survey_of([tick_all(1, "Which?", ["Car", "None"])]))
  expect desk.press(adding).contains("Done.")
  unmarked = copy desk.app.outline.form.survey
  expect desk.press("e\r\r{mark_alone}{finish}").contains("Two of the choices are the same.")
  expect desk.app.outline.form.survey == unmarked

  desk = Desk(survey_of([ask(1, "Which?", ["Car", "None"])]))
  expect desk.press(adding).contains("Done.")
}

test "a pasted character that can't be seen isn't a question or a choice" {
  var desk = Desk(Survey.blank())
  expect desk.press("a\u{200b}{finish}").contains("Type the question first.")
  expect desk.press("Agree?\rYes\r\u{feff}\r\r").contains("Give at least two choices")
}

test "a go-to that's copied from an old form is flagged" {
  var desk = Desk(Survey.blank())
  label = "No {each("→", "->")} Go to question 9"
  screen = desk.press("aAgree?\rYes\r{label}\r\r")
  expect screen.contains("1. Agree? ! Typed skip") and screen.contains("Yes / {label}")
}

test "conditions follow a choice that's reworded or moved" {
  var desk = Desk(travel())
  screen = desk.press("{edit_fuel}\r\r\r{clear_field}Battery{shift_up.repeat(3)}{finish}")
  expect screen.contains("Battery / Petrol / Diesel For those who ticked “Yes” at question 1")
  expect screen.contains("charge it? For those who ticked “Battery” at question 2")
}

test "a choice can be removed, unless it decides another question" {
  var desk = Desk(travel())
  expect desk.press("{edit_fuel}\r{clear_field}{finish}").contains("fuel? Diesel / Electric")
  expect desk.press("e\r\r{clear_field}\rGas{finish}")
    .contains("A choice that decides who is asked question 3 (“Where do you charge")
}

test "the field that's being typed in stays in sight, however many choices there are" {
  var desk = Desk(Survey.blank())
  _ = desk.press("aWhich?\r")
  for number in 1..=40 {
    expect desk.press("Item {number}\r").contains("[ ] Item {number} [ ]")
  }

  expect desk.press("Item 7\r\r").contains("Two of the choices are the same.")
}

test "a choice that's being moved stays in sight" {
  var desk = Desk(birthplaces(15))
  expect desk.press("{down}e\r{shift_down.repeat(12)}").contains("[ ] Country1 ")
}

test "a new question can be “tick all that apply”, with a choice that stands alone" {
  var desk = Desk(survey_of([]))
  dialog =
    desk.press("aHow do you travel?{change_kind}\rCar\rBus\rBicycle\rNone of these{mark_alone}")
  expect dialog.contains("Tick all that apply.") and dialog.contains("None of these (stands alone)")
  expect dialog.contains("Ctrl-T\u{a0}tick") and dialog.contains("Ctrl-O\u{a0}choice")
  expect desk.press("\r\r")
    .contains("travel? Tick all that apply. Car / Bus / Bicycle / None of these (stands alone)")
  expect desk.app.outline.form.survey == survey_of([how_you_travel(1)])
}

test "only a choice of a “tick all that apply” question can be marked" {
  var desk = Desk(travel())
  expect desk.press("{edit_fuel}\r{mark_alone}").contains("“tick all that apply” first.")
  expect desk.press("{escape}e{change_kind}{mark_alone}").contains("Go to a choice first.")
  expect not desk.press("\r{mark_alone}{mark_alone}{finish}").contains("(stands alone)")
}

test "a mark follows a choice that's reworded or moved" {
  var desk = Desk(car_and_bus())
  expect desk.press("{down}e\r\r\r\r{clear_field}None{shift_up}{finish}")
    .contains("Car / Bus / None (stands alone) / Bicycle")
}

test "changing the kind trades the arrows for a check-back, and changing it back restores them" {
  var desk = Desk(survey_of([
    ask(1, "How do you travel?", ["Car", "Bus", "Bicycle"]),
    ask(2, "Where do you park?", [], only_if(1, [1])),
    ask(3, "Any comments?"),
  ]))
  at_first = paper.text_of(desk.app.outline.form)
  expect at_first.contains("Bus      → Go to question 3\n     [ ] Bicycle  → Go to question 3")
  expect not at_first.contains("CHECK")

  expect desk.press("{down}e{change_kind}{finish}").contains("The form now has 1 check-back.")
  changed = paper.text_of(desk.app.outline.form)
  expect changed.contains("[ ] Car\n     [ ] Bus\n     [ ] Bicycle\n\nCHECK A.")
  expect changed.contains("No   → Go to question 3\n\n  2. Where do you park?")

  _ = desk.press("e{change_kind}{finish}")
  expect paper.text_of(desk.app.outline.form) == at_first
}

test "turning a question back drops its marks, and undo restores them" {
  var desk = Desk(car_and_bus())
  expect desk.press("{down}e{change_kind}{finish}").contains("travel? Car / Bus")
  expect not desk.press("e{change_kind}{finish}").contains("(stands alone)")
  _ = desk.press("uu")
  expect desk.app.outline.form.survey == car_and_bus()
}

test "a “tick all that apply” question whose choices are all emptied has a written answer" {
  var desk = Desk(survey_of([how_you_travel(1)]))
  _ = desk.press("{down}e{"\r{clear_field}".repeat(4)}{finish}")
  expect desk.app.outline.form.survey == survey_of([ask(1, "How do you travel?")])
}

test "a question can't be turned back while a condition needs several of its boxes" {
  var desk = Desk(with_and_without_car())
  expect desk.press("{down}e{change_kind}{finish}").contains("since question 2 (“Which")
  expect desk.app.outline.form.survey == with_and_without_car()

  // The dialog is still open, and hasn't lost the mark.
  expect desk.press("{change_kind}{finish}u").contains("There's nothing to undo.")
}

test "a box that's only ruled out can't be removed" {
  var desk = Desk(why_not_drive())
  expect desk.press("{down}{down}e\r{clear_field}{finish}")
    .contains("A choice that decides who is asked question 4")
}

test "a new question isn't optional until it's marked, in any field" {
  var desk = Desk(survey_of([]))
  dialog = desk.press("aName?")
  expect dialog.contains("Ctrl-P\u{a0}optional") and not dialog.contains("Optional:")
  expect desk.press("{each("", "\r")}{mark_optional}").contains("Optional:")
  _ = desk.press("{finish}aAge?{finish}")
  expect desk.app.outline.form.survey == survey_of([optional(ask(1, "Name?")), ask(2, "Age?")])
}

test "the optional mark can be undone, redone and taken off" {
  var desk = Desk(short())
  at_first = paper.text_of(desk.app.outline.form)
  screen = desk.press("{down}{down}e{mark_optional}{finish}")
  expect screen.contains("2. What is your income? Optional:") and screen.count("Optional:") == 1
  expect not desk.press("u").contains("Optional:")
  expect paper.text_of(desk.app.outline.form) == at_first
  expect desk.press("r").contains("Optional:") and desk.app.outline.form.survey == optional_income()
  expect not desk.press("e{mark_optional}{finish}").contains("Optional:")
  expect paper.text_of(desk.app.outline.form) == at_first
}

test "a question stays optional when it's reworded and moved" {
  var desk = Desk(short())
  _ = desk.press("{down.repeat(3)}e{mark_optional}{finish}e{clear_field}Anything else?{finish}[")
  text = paper.text_of(desk.app.outline.form)
  expect text.contains("  2. Anything else?\n     You may leave this blank.\n\n     ____")
  expect text.contains("  3. What is your income?\n     [ ] Low") and text.count("You may") == 1
}

test "a question stays optional when its kind, its choices or who answers it change" {
  var desk = Desk(optional_income())
  _ = desk.press("{down}{down}e{change_kind}{finish}")
  expect paper.text_of(desk.app.outline.form)
    .contains("income?\n     Tick all that apply.\n     You may leave this blank.\n     [ ] Low")
  expect desk.press("e{change_kind}\r{clear_field}{finish}").contains("blank. Middle / High")
  expect desk.press("e{"\r{clear_field}".repeat(2)}{finish}w \r").contains("blank. For those who")
}

test "marking any question, or taking the mark off, changes nothing else" (seed: u64) {
  sample = optional_survey(seed)
  var desk = Desk(sample), expected = sample.items
  for edit item in expected {
    _ = desk.press(down)
    :question(question) = edit item else continue
    question.answering = if question.answering is none { :optional } else { none }
    _ = desk.press("e{mark_optional}{finish}")
  }

  expect desk.app.outline.form.survey == survey_of(expected)
}

test "marking a question keeps wording from a file that can't be seen" {
  unseen = survey_of([ask(1, each("Agree?", "\u{200b}"), ["Yes", "No", "\u{200b}"])])
  var desk = Desk(unseen)
  _ = desk.press("{down}e{mark_optional}{finish}")
  expect desk.app.outline.form.survey == made_optional(unseen, 0)
  _ = desk.press("e{mark_optional}{finish}")
  expect desk.app.outline.form.survey == unseen
}
