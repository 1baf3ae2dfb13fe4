import /src/keyboard {
  Desk, Line, backspace, change_kind, down, escape, finish, page_down, page_up, up,
}
import /src/model { Answer, all_respondents }
import /src/paper
import /src/respondent { Step, expect_one_meaning, fill_in, read_paper }
import /src/samples {
  all_of, bicycle, bus, car, car_and_bus, commute, consent, could_drive, drivers_without_cars, just,
  made_optional, only_if, optional_decider, optional_income, optional_make, short, survey_of,
  tick_all, ticked, ticked_but_not, travel, travels_or_not, varied_survey, yes_or_no,
}
import /src/survey { Group, Question, Survey }

test "an answer takes the respondent where its go-to says" {
  var desk = Desk(travel())
  expect desk.press("t").contains("Own a car? [ ] Yes [ ] No")
  screen = desk.press("{down}\r")
  expect screen.contains("1. Own a car? “No” → Go to question 4.")
    and screen.contains("Have a job?")
  screen_at_end = desk.press("\r\r\r")
  expect screen_at_end.contains("5. How far is it? (written)")
  expect screen_at_end.contains("Asked 3 of 5 questions. Skipped: 2, 3")
  expect desk.press(escape).contains("Outline") and desk.app.outline.form.survey == travel()
}

test "a check-back is answered from the earlier ticks, which can be changed" {
  var desk = Desk(commute())
  expect desk.press("t{down}\r\r")
    .contains("did you tick “Yes” at question 1, and “Yes” at question 2? No. → Go to question 4.")
  expect desk.press("{backspace.repeat(3)}\r\r").contains("? No. → Go to question 4.")
  expect desk.press("n\r\r").contains("? Yes. → Go to question 3.")
}

test "a check-back doesn't run on from a box that's ruled out into another condition" {
  (audience, asking) = each(
    (List.filled(1, drivers_without_cars()), "Are all of these true?"),
    (just(ticked_but_not(1, [], [car])) + only_if(2, [1]), "Is at least one of these true?"),
  )
  var desk = Desk(could_drive(audience))
  expect desk.press("t{down} \r\r\r").contains(
    "Check A: {asking} - You ticked at least one box at question 1 without ticking “Car” there. "
      + "- You ticked “Yes” at question 2. Yes. → Go to question 4."
  )
}

// Returns the screen of someone in `could_drive` who ticks “Bus” and “Yes”, and answers question 3.
fn trail_of_bus_rider(audience: [Group]) -> Text {
  var desk = Desk(could_drive(audience))
  desk.press("t{down} \r\r\r")
}

test "a check-back's groups share one sentence, if only the last rules a box out" {
  expect trail_of_bus_rider(only_if(1, [bus]) + only_if(2, [1])).contains(
    "Check A: did you tick “Bus” at question 1; or “Yes” at question 2? Yes. → Go to question 4."
  )
  expect trail_of_bus_rider(only_if(2, [1]) + just(ticked_but_not(1, [bus], [car]))).contains(
    "Check A: did you tick “Yes” at question 2; or “Bus” at question 1 but not “Car” there? Yes."
  )
}

test "a check-back with clauses has the same lines as on paper, and its reply below them" {
  audience = [all_of([ticked_but_not(1, [bus], [car]), ticked(2, [1])])] + only_if(1, [bicycle])
  expect paper.text_of(Form(could_drive(audience))).contains("""
    CHECK A. Look back at your answers.
         Is at least one of these true?
         - All of these are true:
           * You ticked “Bus” at question 1 but not “Car” there.
           * You ticked “Yes” at question 2.
         - You ticked “Bicycle” at question 1.
         [ ] Yes  → Go to question 4
         [ ] No   → Go to question 5
    """)

  var desk = Desk(could_drive(audience))
  trail = desk.lines_after("t{down} \r\r\r").map(line => line.words).join("\n")
  expect trail.contains("""
    Check A: Is at least one of these true?
    - All of these are true:
    * You ticked “Bus” at question 1 but not “Car” there.
    * You ticked “Yes” at question 2.
    - You ticked “Bicycle” at question 1.
    Yes.
    → Go to question 4.
    """)
}

test "boxes are ticked and then she goes on, and going back restores them" {
  var desk = Desk(car_and_bus())
  blank = desk.press("t\r")
  expect blank.contains("Question 1") and blank.contains("Tick at least one box first")
  expect blank.contains("Space\u{a0}tick,\u{a0}untick")
  expect desk.press(" {down} ").contains("[x] Car [x] Bus [ ] Bicycle [ ] None of these")
  expect desk.press("{down}{down} ").contains("[ ] Car [ ] Bus [ ] Bicycle [x] None of these")
  expect desk.press("{up}{up} {up} ").contains("[x] Car [x] Bus [ ] Bicycle [ ] None of these")
  gone_on = desk.press("\r")
  expect gone_on.contains("1. How do you travel? “Car”, “Bus”") and gone_on.contains("Question 2")
  expect desk.press(backspace).contains("[x] Car [x] Bus [ ] Bicycle [ ] None of these")
  expect desk.press(" {down} \r").contains("Tick at least one box first")
}

test "one box that stands alone clears another, and no tick is carried to another question" {
  var desk = Desk(survey_of([
    yes_or_no(1, "Thirsty?"),
    tick_all(2, "Which?", ["Tea", "Neither", "Don't know"], [2, 3]),
  ]))
  expect desk.press("t\r{down} {down} ").contains("[ ] Neither (stands alone) [x] Don't know")
  expect not desk.press(backspace).contains("[x]")
  expect not desk.press(" \r").contains("[x]")
  expect not desk.press(" n\r").contains("[x]")
}

test "the trail shows the go-to that she takes, whether it's beside her box or below" {
  var desk = Desk(travels_or_not())
  expect desk.press("t {down} \r").contains("“Car”, “Bus” → Go to question 3.")
  expect desk.press("n{down.repeat(3)} \r").contains("“None of these” → Go to question 2.")
}

test "only an optional question can be left blank, and she can go back and answer it" {
  var desk = Desk(optional_income())
  refused = desk.press("tb")
  expect refused.contains("Question 1") and refused.contains("This question isn't optional.")
  expect refused.contains("b\u{a0}leave\u{a0}blank") and not refused.contains("You may")
  expect desk.press("\r").contains("What is your income? You may leave this blank. [ ] Low")
  blank = desk.press("b")
  expect blank.contains("2. What is your income? (left blank)") and blank.contains("Question 3")
  answered = desk.press("{backspace}{down}\r")
  expect answered.contains("2. What is your income? “Middle”") and answered.contains("Question 3")
  expect not answered.contains("(left blank)")
}

test "leaving a question blank drops its ticks, but a refusal keeps them" {
  var desk = Desk(optional_income())
  _ = desk.press("{down}e{change_kind}{finish}{down}e{change_kind}{finish}")
  expect desk.press("t b").contains("[x] Under 40")
  expect desk.press("\r\r").contains("with Space, or press b to leave it blank.")
  expect desk.press(" ").contains("Tick all that apply. You may leave this blank. [x] Low")
  blank = desk.press("b")
  expect blank.contains("income? (left blank)") and blank.contains("Question 3")
  expect not blank.contains("Low") and not desk.press(backspace).contains("[x]")
}

test "an optional written answer can be given or left blank" {
  var desk = Desk(made_optional(short(), 2))
  expect desk.press("t\r\r\r").contains("Any comments? (written)")
  screen = desk.press("{backspace}bb")
  expect screen.contains("Any comments? (left blank)") and screen.contains("Asked 3 of 3")
}

test "someone who leaves a written answer blank takes the go-to below it" {
  var desk = Desk(optional_make([]))
  expect desk.press("t\rb").contains("2. Which make? (left blank) → Go to question 4.")
}

test "someone who leaves a deciding question blank takes its go-to" {
  var desk = Desk(optional_decider())
  screen = desk.press("t\r{backspace}b")
  expect screen.contains("(left blank) → Go to question 4.") and screen.contains("Question 4")
}

test "every question that was skipped can be seen at the end" {
  count = each(10, 100, 400)
  follow_ups = List.filled_by(count - 1, at => samples.ask(at + 2, "Why?", [], only_if(1, [1])))
  var desk = Desk(survey_of([yes_or_no(1, "Take part?")] + follow_ups))
  expect desk.press("t{down}\r").contains("Asked 1 of {count} questions. Skipped: 2, 3,")
  expect desk.press(down.repeat(30)).contains("{count - 1}, {count} ")
  expect desk.press(backspace).contains("[ ] Yes [ ] No")
}

test "a long question can be read to its end by the keys that are listed, with its boxes in sight" {
  var desk = Desk(consent(each(38, 100)))
  desk.session.resize((80, 24))
  opened = desk.press("t")
  expect opened.contains("╮ Please read this before") and opened.contains("[ ] Yes [ ] No")
  expect opened.contains("PgUp\u{a0}PgDn") and not opened.contains("Do you agree?")
  expect desk.press(page_down.repeat(4)).contains("Do you agree? [ ] Yes [ ] No")
  expect desk.press(page_up.repeat(4)) == opened
  expect desk.press("{page_down}n") == opened
  expect desk.press("{page_down}\r").contains("Question 2")
  expect not desk.press("").contains("PgDn") and desk.press(backspace) == opened
  expect desk.press("{down}\r").contains("“No” → Go to the end.")
}

test "a question that fits the screen is shown whole" {
  var desk = Desk(consent(30))
  desk.session.resize((80, 24))
  screen = desk.press("t")
  expect screen.count("Please") == 30 and screen.contains("Do you agree? [ ] Yes [ ] No")
  expect not screen.contains("PgDn")
}

test "an empty survey ends at once" {
  var desk = Desk(Survey.blank())
  expect desk.press("t\r{backspace}").contains("Asked 0 of 0 questions.")
}

// Returns the questions and check-backs in the trail, and expects each go-to to name the next one.
fn read_trail(lines: [Line], on_paper: [Step]) -> List<Text> {
  var path = List<Text>(), promised: Text? = none
  for line in lines {
    if line.lead == "◆" { expect_one_meaning(line.words) }
    if line.lead.is_empty() {
      if line.words.strip_prefix("→ Go to ") is some(name) { promised = name.trim_suffix(".") }
      continue
    }

    name: Text = if line.lead == "◆" {
      line.words.cut(':').0.replace("Check", "check")
    } else {
      "question {line.lead.trim_suffix(".")}"
    }

    expect name == (promised.take() else read_on(path, on_paper))
    path.push(name)
  }

  expect (promised else read_on(path, on_paper)) == "the end"
  path
}

// Where someone who has come this way gets to if there's no go-to.
fn read_on(path: [Text], on_paper: [Step]) -> Text {
  last = on_paper.find_where(step => path.last() == step.name) else return on_paper[0].name
  on_paper[last + 1].name
}

fn keys_for(question: Question, answer: Answer) -> Text {
  if question.answering is not none and answer.ticked.is_empty() { return "b" }
  if question.kind is none { return "{down.repeat(answer.ticked.first() else 0)}\r" }
  answer.ticked.map(box => "{down.repeat(box)} {up.repeat(box)}").join("") + "\r"
}

test "the walk-through shows the path that a respondent takes on paper" {
  var checks = 0
  for seed in 0..300 {
    sample = varied_survey(
      u64(seed),
      is_awkward: true,
      has_tick_alls: seed >= 100,
      has_optionals: seed >= 200,
    )
    questions = sample.questions()
    on_paper = read_paper(paper.text_of(Form(sample)))
    respondents = all_respondents(sample)
    var desk = Desk(sample)
    _ = desk.press("t")
    for turn in 0..3 {
      answers = respondents[(seed + 7 * turn) % respondents.size]
      typed = answers.map(answer => keys_for(questions[answer.question], answer)).join("")
      path = read_trail(desk.lines_after("n{typed}"), on_paper)
      expect path == fill_in(on_paper, answers)
      checks += path.count(name => name.starts_with("check"))
    }
  }

  expect checks > 100  // The samples really do need check-backs.
}
