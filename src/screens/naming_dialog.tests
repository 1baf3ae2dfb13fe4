import /src/keyboard { Desk, clear_field, down, escape }
import /src/samples { commute, travel }

test "the survey and its sections can be renamed, and letters there aren't commands" {
  var desk = Desk(travel())
  screen = desk.press("e quiz\r{down}\r{clear_field}Roads\r")
  expect screen.contains("Travel quiz Roads 1. Own a car?") and not desk.session.has_quit()
}

test "a new section begins below the selected row" {
  var desk = Desk(commute())
  expect desk.press("{down}nWork\r").contains("Yes / No Work 2. Have a job?")
  expect desk.app.outline.selected == 2
}

test "a blank title is refused, and Escape changes nothing" {
  var desk = Desk(travel())
  expect desk.press("n \r").contains("Type a title first.")
  _ = desk.press("Home{escape}")
  expect desk.app.mode is :outline and desk.app.outline.form.survey == travel()
}

test "an edit that changes nothing leaves nothing to undo" {
  var desk = Desk(travel())
  expect desk.press("e\ru").contains("There's nothing to undo.")
}

test "a pasted direction mark doesn't hide a typed skip" {
  var desk = Desk(travel())
  expect desk.press("nSkip to ques\u{200e}tion 4\r").contains("Skip to question 4 ! Typed skip")
}

test "a go-to that's typed into a heading or the title is flagged" {
  var desk = Desk(travel())
  screen = desk.press("{each("n", "e", "{down}e")} (no car → Go to question 4)\r")
  expect screen.contains("(no car → Go to question 4) ! Typed skip")
}
