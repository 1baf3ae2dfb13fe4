import random
import ./form { Form }
import ./keyboard { Desk, down, escape, up }
import ./samples { random_survey, travel }

const keys = [
  up,
  down,
  down,
  down,
  "\r",
  "\r",
  "\r",
  escape,
  "\t",
  "\x7f",
  "\x13",
  "\x15",
  "\x1b[1;2A",
  "\x1b[1;2B",
  " ",
  "[",
  "]",
  "a",
  "c",
  "d",
  "e",
  "g",
  "n",
  "p",
  "r",
  "t",
  "u",
  "w",
  "w",
  "é",
]

test "whatever is pressed, nothing panics and the skips are those of the survey" (seed: u64) {
  var desk = Desk(random_survey(seed)), rng = random.new(seed)
  for _ in 0..100 {
    _ = desk.press(keys[rng.below(keys.size)])
    outline = desk.app.outline
    expect outline.selected < outline.row_count()
    expect outline.form.value == Form(outline.form.survey)
  }
}

test "every screen can be drawn at any size" (columns: u8, rows: u8) {
  var desk = Desk(travel())
  desk.session.resize((Int(columns), Int(rows)))
  for step in ["", down.repeat(3), "w", escape, "e", escape, "n", escape, "t\r", escape, "p"] {
    _ = desk.press(step)
  }

  expect desk.app.mode is :preview(_)
}
