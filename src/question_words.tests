import ./form { Form }
import ./paper { text_of }
import ./respondent { read_paper }
import ./samples { ask, only_if, survey_of, tick_all }
import ./survey { Survey }

// Returns how this choice reads on a form where it has no rival: as a box, and in a check-back.
fn readings_of(label: Str, stands_alone: Bool) -> (Text, Text) {
  steps = read_paper(text_of(Form(survey_of([
    tick_all(1, "Which?", [label, "Other"], if stands_alone { [1] } else { [] }),
    ask(2, "Name?"),
    ask(3, "Why?", [], only_if(1, [1])),
  ]))))
  (appearance_of(steps[0].boxes[0]), appearance_of(steps[2].words))
}

// Labels that are made of a box's own words, and of whatever the form prints with them.
fn each_echoing_label() -> Text {
  label = each("None", "No\u{200b}ne ", "Nine", "\u{200b}")
  (as_box, _) = readings_of(label, each(false, true))
  "{as_box}\u{200b}".replace(" by ", each(" by ", "\u{a0}by  "))
}

test "two choices are refused just if they'd read alike, as boxes or in a check-back" {
  (first, second) = (each_echoing_label(), each_echoing_label())
  alone = [1, 2].filter(_ => each(false, true))
  (one, other) = (readings_of(first, alone.has(1)), readings_of(second, alone.has(2)))
  question = tick_all(1, "Which?", [first, second], alone)
  if one.0 == other.0 or one.1 == other.1 {
    expect Survey("T", [question]) fails :repeated_choice(_)
  } else {
    expect Survey("T", [question]) succeeds
  }
}

test "a label's own quotes can't be taken for those around it" {
  text = text_of(Form(survey_of([
    ask(1, "Which?", ["A", "B", "A” or “B"]),
    ask(2, "Name?"),
    ask(3, "Why?", [], only_if(1, [3])),
  ])))
  expect text.contains("Did you tick “A’ or ‘B” at question 1?")
}
