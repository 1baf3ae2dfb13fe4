import /src/keyboard { Desk, down, end, escape }
import /src/samples { services, travel }

test "the preview shows the paper, and scrolls to its end" {
  var desk = Desk(travel())
  expect desk.press("p").contains("1. Own a car? [ ] Yes [ ] No → Go to question 4")
  expect desk.press(end).contains("This is the end. Thank you.")
  expect desk.press(escape).contains("Outline")
}

test "a narrow terminal doesn't cut off a go-to" {
  var desk = Desk(travel())
  desk.session.resize((36, 40))
  expect desk.press("p").contains("[ ] Petrol → Go to question 4")
}

test "a box's arrow is beside its words in the preview too, even if that fills the page's width" {
  var desk = Desk(services("Pool", each("I don't use any of these services", "x".repeat(25))))
  desk.session.resize((80, 16))
  expect desk.screen_after("p{down}").contains("(tick this by itself)  → Go to question 3")
}
