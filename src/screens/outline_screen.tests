import /src/keyboard { Desk, Line, clear_field, down, escape, finish, mark_alone, shift_down, up }
import /src/model { all_respondents }
import /src/paper
import /src/respondent { Step, fill_in, read_paper, without_labels }
import /src/samples {
  all_of, ask, awkward_survey, bicycle, birthplaces, bus, car, commute, contradictory,
  how_you_travel, just, mixed_survey, none_of_these, only_if, optional_decider, optional_make,
  optional_survey, random_survey, survey_of, tick_all, ticked, ticked_all, ticked_but_not, travel,
  travels_or_not, why_not_drive, yes_or_no,
}

test "the outline shows who is asked each question, and its go-tos" {
  var desk = Desk(travel())
  screen = desk.press("")
  expect screen.contains("5 questions, 0 check-backs")
  expect screen.contains("Cars 1. Own a car? Yes / No → If “No”, go to question 4. 2. Which fuel?")
  expect screen.contains("“Yes” at question 1 → If “Petrol” or “Diesel”, go to question 4.")
}

test "the outline shows a question's kind and marks, and the go-to for its other boxes" {
  var desk = Desk(travels_or_not())
  expect desk.press("").contains(
    "1. How do you travel? Tick all that apply. Car / Bus / Bicycle / None of these (stands alone) "
      + "→ If “None of these”, go to question 2. → If any of the other boxes, go to question 3."
  )
}

test "the outline shows that a question is optional, and where those who leave it blank go" {
  var desk = Desk(optional_decider())
  expect desk.press("").contains(
    "1. Have a job? Optional: you may leave this blank. Yes / No → If “Yes”, go to question 2. "
      + "→ If “No”, go to question 3. → If left blank, go to question 4. 2. Where? For those"
  )
}

test "an optional question has one go-to if it's written, and two if it has boxes" {
  var written = Desk(optional_make([])), with_boxes = Desk(optional_make(["Ford", "Fiat"]))
  expect written.press("").contains("at question 1 → Then go to question 4. 3. Why not?")
  expect with_boxes.press("").contains(
    "at question 1 → If answered, go to question 4. → If left blank, go to question 4. 3. Why not?"
  )
}

test "a check-back is shown above its question" {
  var desk = Desk(commute())
  expect desk.press("")
    .contains("Check A: look back, and if question 3 doesn't apply, go to question 4. 3. Drive")
}

test "it says so if nobody can be asked a question" {
  var desk = Desk(contradictory())
  screen = desk.press("")
  expect screen.contains("Then go to the end.")
    and screen.contains("Nobody can give those answers.")
}

test "it says so if nobody can tick the boxes that a condition asks for" {
  impossible = each(
    ticked_all(1, [car, none_of_these]),
    ticked_but_not(1, [], [car, bus, bicycle, none_of_these]),
  )
  var desk = Desk(survey_of([how_you_travel(1), ask(2, "Why?", [], just(impossible))]))
  expect desk.press("").contains("Nobody can give those answers.")
}

test "marking a box as standing alone can leave nobody to ask, until that's undone" {
  var desk = Desk(survey_of([
    how_you_travel(1),
    ask(2, "Why?", [], just(ticked_all(1, [car, bus, bicycle]))),
  ]))
  expect not desk.press("").contains("Nobody")
  expect desk.press("{down}e\r\r\r{mark_alone}{finish}").contains("Nobody can give those answers.")
  expect not desk.press("u").contains("Nobody")
}

test "a question that only rules a box out has to stay below its decider" {
  var desk = Desk(why_not_drive())
  expect desk.press("{down.repeat(4)}[").contains("Moved.")
  expect desk.press("[").contains("has to stay below question 2 (“How do you travel?”)")
}

test "a typed skip is accepted and flagged, in the title, a heading, a question or a label" {
  typed = each(
    "If no, go to question twelve",
    "SKIP TO Q12",
    "No (skip to q 7)",
    "Go to questions 5 and 6",
    "No -> Go to the end",
  )
  (keys_typed, above_flag) = each(
    ("e{clear_field}{typed}\r", typed),
    ("n{typed}\r", typed),
    ("a{typed}\r\r", typed),
    ("aAgree?\rYes\r{typed}\r\r", "Agree?"),
  )
  var desk = Desk(travel())
  screen = desk.press(keys_typed)
  expect screen.contains("{above_flag} ! {typed_skip_flag}") and screen.count(typed_skip_flag) == 1
  expect not desk.press("u").contains(typed_skip_flag)
}

test "a flagged survey can be rearranged, viewed, previewed and tried" {
  var desk = Desk(survey_of([ask(1, "Name? (go to Q2)"), ask(2, "Age?")]))
  expect desk.press("{down}]").contains("1. Age? 2. Name? (go to Q2) ! {typed_skip_flag}")
  expect desk.press("v").contains(typed_skip_flag)
  expect desk.press("{escape}p").contains("2. Name? (go to Q2)")
  expect desk.press("{escape}t\r\r").contains("Asked 2 of 2 questions.")
}

test "the flag of a question that's taller than the screen can be seen" {
  var desk = Desk(birthplaces(195))
  expect desk.press("{down}e\r (skip to Q3){finish}").contains(typed_skip_flag)
}

test "the go-tos of a question that's taller than the screen can be seen" {
  var desk = Desk(birthplaces(195))
  expect desk.press("{down}v{down.repeat(40)}").contains("If “Country1”, go to the end.")
}

test "the selection stops at the last row" {
  var desk = Desk(commute())
  _ = desk.press(down.repeat(9))
  expect desk.app.outline.selected == 4
}

test "moving a question rewrites the go-tos, and adds a check-back if it has to" {
  var desk = Desk(travel())

  // "Have a job?" goes up between "Which fuel?" and its follow-up.
  screen = desk.press("{down.repeat(6)}[[")
  expect screen.contains("If “No”, go to question 3.")
  expect screen.contains("Check A: look back, and if question 4 doesn't apply, go to check B.")
  expect screen.contains("Moved. The form now has 2 check-backs.")
  expect desk.app.outline.selected == 4
  _ = desk.press("]{shift_down}")
  expect desk.app.outline.form.value == Form(travel())
}

test "a refused move names the deciding question, and changes nothing" {
  var desk = Desk(travel())
  refusal = "Not moved: question 2 (“Which fuel?”) has to stay below question 1 (“Own a car?”), "
    + "whose answer decides whether it's asked."
  expect desk.press("{down.repeat(3)}[").contains(refusal)
  expect not desk.press(up).contains("Not moved")
  expect desk.press("]").contains(refusal)
  expect desk.app.outline.form.survey == travel()
}

test "a section moves with its questions, unless that would pass a decider" {
  var desk = Desk(travel())
  expect desk.press("{down}]").contains("Work 1. Have a job? Yes / No → If “No”, go to question 3.")
  expect desk.press("]").contains("That can't go any further down.")
  expect desk.press("{up}]{up}[")
    .contains("question 2 (“How far is it?”) has to stay below question 1 (“Have a job?”)")
}

test "a question can be deleted unless it decides another" {
  var desk = Desk(travel())
  expect desk.press("d").contains("The title can't be deleted.")
  expect desk.press("{down.repeat(6)}d")
    .contains("Not deleted: its answer decides who is asked question 5 (“How far is it?”).")
  expect desk.press("{down}dd").contains("3 questions")
  expect desk.app.outline.selected == 5
}

test "check-backs go on from Z to AA, and deleting a question says how many are left" {
  labels = List.filled_by(28, at => "Box {at + 1}") + ["None"]
  boxes = tick_all(1, "Which?", labels.map(label => label[..]), [29])
  follow_ups = List.filled_by(28, at => ask(at + 3, "Why?", [], only_if(1, [at + 1])))
  var desk = Desk(survey_of([boxes, ask(2, "Your age?")] + follow_ups))

  checks =
    read_paper(paper.text_of(desk.app.outline.form)).filter(step => step.name.starts_with("check"))
  expect checks.size == 28
  expect checks[25..].map(step => "{step.name}: {step.go_tos.get(1) else "none"}")
    == ["check Z: check AA", "check AA: check AB", "check AB: the end"]
  expect desk.press("{down.repeat(30)}d")
    .contains("Deleted. Press u to undo that. The form now has 27 check-backs.")
  expect desk.press("{up.repeat(29)}[").contains("The title stays at the top.")
}

test "changes can be undone, and redone until there's a new one" {
  var desk = Desk(travel())
  expect desk.press("{down}]du").contains("Cars 3. Own a car?")
  expect desk.press("uu").contains("There's nothing to undo.")
  expect desk.app.outline.form.survey == travel() and desk.app.outline.selected == 1
  expect desk.press("r").contains("Cars 3. Own a car?")
  expect desk.press("[r").contains("There's nothing to redo.")
}

test "the help keeps each key beside what it does" {
  var desk = Desk(travel())
  desk.session.resize((each(40..=80), 24))
  expect desk.press("").contains("d\u{a0}delete w\u{a0}who\u{a0}answers")
}

// Reads the outline as if it were the form. A check-back is answered from its question's groups.
fn read_outline(lines: [Line], questions: [Question]) -> List<Step> {
  var steps = List<Step>(), count: Size = 0, is_labels_next = false
  for line in lines {
    if line.lead == "◆" {
      (name, some(rest)) = line.words.cut(':') else panic("no letter: {line.words}")
      exit = rest.trim_prefix(" look back, and if question {count + 1} doesn't apply, go to ")
      steps.push(Step {
        name: name.replace("Check", "check"),
        words: "Is at least one of these true?",
        boxes: ["Yes", "No"],
        go_tos: Map.of_pairs([(1, exit.trim_suffix("."))]),
      })
    } else if line.lead == "{count + 1}." {
      is_labels_next = not questions[count].choices.is_empty()
      count += 1
      steps.push(Step { name: "question {count}" })
    } else if line.lead.is_empty() and count > 0 {
      last = steps.size - 1
      if line.words == "Optional: you may leave this blank." {
        // A written answer's "Then" is for everyone who is asked.
        if not is_labels_next { steps[last].words_below = "Whether or not you answered:" }
        steps[last].words.add(" You may leave this blank.")
      } else if is_labels_next and line.words == "Tick all that apply." {
        steps[last].words = line.words
      } else if is_labels_next {
        labels = line.words.replace("(stands alone)", "(tick this by itself)")
        steps[last].boxes = labels.split_text(" / ").map(label => "{label}")
        is_labels_next = false
      } else if line.words.strip_prefix("→ ") is some(instruction) {
        read_instruction(edit steps[last], instruction)
      } else if line.words.cut_text("or those who ticked ").1 is some(group) {
        if steps[last - 1].name.starts_with("check") {
          steps[last - 1].words.add(" - You ticked {group}.")
        }
      }
    }
  }

  steps + [Step { name: "the end" }]
}

fn read_instruction(edit step: Step, instruction: Str) {
  (outside, labels) = without_labels(instruction)
  (when, some(name)) =
    outside.trim_suffix(".").cut_text("go to ") else panic("no go-to: {instruction}")
  if when == "If left blank, " {
    step.go_to_if_blank = name
    return
  }

  if when == "If any of the other boxes, " {
    step.words_below = step.go_tos.keys().map(box => "“{step.label(box)}”").join(" or ")
    step.go_tos[step.boxes.size] = name
    return
  }

  expect when
    == if labels.is_empty() {
      if step.is_optional() and not step.boxes.is_empty() { "If answered, " } else { "Then " }
    } else {
      "If {List.filled_by(labels.size, at => "<{at}>").join(" or ")}, "
    }

  // "Then" is for the boxes that stand alone only if they all do, and is otherwise below them.
  has_arrows = not step.boxes.is_empty()
    and (not step.is_tick_all() or every box in 0..step.boxes.size { step.stands_alone(box) })
  if labels.is_empty() and not has_arrows {
    expect step.go_tos.is_empty()
    step.go_tos[step.boxes.size] = name
    return
  }

  for box in 0..step.boxes.size {
    if labels.is_empty() or labels.has(step.label(box)) {
      expect not step.go_tos.has(box)
      step.go_tos[box] = name
    }
  }
}

test "the outline's go-tos are the paper's, and lead every respondent the same way" {
  for seed in 0..150 {
    for sample in [
      random_survey(u64(seed)),
      awkward_survey(u64(seed + 1000)),
      mixed_survey(u64(seed)),
      optional_survey(u64(seed)),
    ] {
      var desk = Desk(sample)
      on_screen = read_outline(desk.lines_after(""), sample.questions())
      on_paper = read_paper(paper.text_of(Form(sample)))
      expect on_screen.map(step => step.name) == on_paper.map(step => step.name)
      for at, step in on_screen {
        if step.name.starts_with("question") { expect step.go_tos == on_paper[at].go_tos }
        expect step.go_to_if_blank == on_paper[at].go_to_if_blank
      }

      for answers in all_respondents(sample) {
        expect fill_in(on_screen, answers) == fill_in(on_paper, answers)
      }
    }
  }
}
