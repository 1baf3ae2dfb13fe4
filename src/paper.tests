import ./model { Answer, all_respondents }
import ./samples { all_of, ask, commute, only_if, random_survey, survey_of, ticked, yes_or_no }

test "the form has numbers, boxes, go-tos and check-backs" {
  expect text_of(Form(commute().with_inserted(0, :heading("Getting about")))) == """
    Travel
    ======

    Answer the questions in order, unless an arrow at your answer says where to
    go next. Where there are boxes, tick just one.

    Getting about
    -------------

      1. Own a car?
         [ ] Yes
         [ ] No

      2. Have a job?
         [ ] Yes
         [ ] No   → Go to question 4

    CHECK A. Look back at your answers.
         Did you tick “Yes” at question 1, and “Yes” at question 2?
         [ ] Yes  → Go to question 3
         [ ] No   → Go to question 4

      3. Drive to work?
         [ ] Yes
         [ ] No

      4. Any comments?

         _______________________________________________________________________

    This is the end. Thank you.

    """
}

test "a check-back lists each group that's asked" {
  audience = [all_of([ticked(2, [3, 1]), ticked(1, [1])]), all_of([ticked(1, [2])])]
  text = text_of(Form(survey_of([
    yes_or_no(1, "Own a car?"),
    ask(2, "Travel by?", ["Bus", "Car", "Tram"]),
    ask(3, "Have a season ticket?", [], audience),
  ])))
  expect text.contains("""
    CHECK A. Look back at your answers.
         Is at least one of these true?
         - You ticked “Yes” at question 1, and “Bus” or “Tram” at question 2.
         - You ticked “No” at question 1.
         [ ] Yes  → Go to question 3
         [ ] No   → Go to the end
    """)
}

test "long wording wraps, and a go-to stays in one piece" {
  long = "très long ".repeat(9).trim()
  text =
    text_of(Form(survey_of([ask(1, long, ["Yes", long]), ask(2, "Why?", [], only_if(1, [1]))])))
  expect text.lines().all(line => unicode.display_width(line) <= page_width)
  expect text.contains(" très long\n         → Go to the end\n")
}

// The rest of this file is a respondent who has nothing but the printed text.

// A numbered question or a check-back, named as a go-to would name it.
data Step { name: Text, words: Text = "", boxes: List<Text> = [], go_tos: Map<Size, Text> = Map() }

fn read_steps(text: Str) -> List<Step> {
  var steps = List<Step>()
  for line in text.lines() {
    (said, go_to) = line.trim().cut_text("→ Go to ")
    (first, _) = said.cut('.')
    if first.to_int() is some(number) { steps.push(Step { name: "question {number}" }) }
    if first.strip_prefix("CHECK ") is some(letter) { steps.push(Step { name: "check {letter}" }) }
    if first == "This is the end" { steps.push(Step { name: "the end" }) }
    if steps.is_empty() or not line.starts_with("     ") { continue }

    edit step = steps[steps.size - 1]
    if said.strip_prefix("[ ] ") is some(label) {
      step.boxes.push(label.trim())
    } else {
      step.words.add(" {said}")
    }

    if go_to is some(name) { step.go_tos[max(step.boxes.size - 1, 0)] = name }
  }

  steps
}

// Answers a check-back from the labels that have been ticked so far, by question number.
fn looks_back(words: Str, ticked_labels: Map<Int, Text>) -> Bool {
  words.split_text("- You ticked").any(group => {
    group.split_text(", and ").all(condition => {
      (labels, some(rest)) = condition.cut_text(" at question ") else return false
      number =
        rest.trim().trim_suffix("?").trim_suffix(".").to_int() else panic("no number: {rest}")
      ticked_labels.get(number) is some(label) and labels.contains("“{label}”")
    })
  })
}

// Fills in the form, and expects to be led to just the questions in `answers`.
fn fill_in(steps: [Step], answers: [Answer]) {
  var at: Size = 0, done: Size = 0, ticked_labels = Map<Int, Text>()
  while steps[at].name != "the end" {
    step = steps[at]
    var choice: Size = 0
    if step.name.starts_with("check") {
      choice = step.boxes.find(if looks_back(step.words, ticked_labels) { "Yes" } else { "No" })
        else panic("a check-back has both boxes")
    } else {
      expect done < answers.size and step.name == "question {answers[done].question + 1}"
      choice = answers[done].choice
      if not step.boxes.is_empty() {
        ticked_labels[answers[done].question + 1] = step.boxes[choice]
      }

      done += 1
    }

    name = step.go_tos.get(choice) else steps[at + 1].name
    next = steps.find_where(other => other.name == name) else panic("the form has no {name}")
    expect next > at
    at = next
  }

  expect done == answers.size
}

test "the printed text leads every respondent forward, through exactly what applies to them" {
  for seed in 0..1000 {
    survey = random_survey(u64(seed))
    steps = read_steps(text_of(Form(survey)))
    for answers in all_respondents(survey) { fill_in(steps, answers) }
  }
}
