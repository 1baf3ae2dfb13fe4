import ./printing { send_everyone_through, without_spaces }
import ./respondent { path_of, read_paper }
import ./samples {
  ask, awkward_survey, car_and_bus, commute, how_you_travel, just, made_optional, mixed_survey,
  only_if, optional, optional_decider, optional_income, optional_survey, random_survey, short,
  survey_of, tick_all, ticked_but_not, travels_or_not, varied_survey, yes_or_no,
}

test "the form has numbers, boxes, go-tos and check-backs" {
  expect text_of(Form(commute().with_inserted(0, :heading("Getting about")))) == """
    Travel
    ======

    Answer the questions in order, unless an arrow at your answer says where to
    go next. Where there are boxes, tick just one.

    Getting about
    -------------

      1. Own a car?
         [ ] Yes
         [ ] No

      2. Have a job?
         [ ] Yes
         [ ] No   → Go to question 4

    CHECK A. Look back at your answers.
         Did you tick “Yes” at question 1, and “Yes” at question 2?
         [ ] Yes  → Go to question 3
         [ ] No   → Go to question 4

      3. Drive to work?
         [ ] Yes
         [ ] No

      4. Any comments?

         _______________________________________________________________________

    This is the end. Thank you.

    """
}

test "check-backs part those who tick different boxes" {
  text = text_of(Form(car_and_bus()))
  expect text.starts_with("""
    Travel
    ======

    Answer the questions in order, unless an arrow at your answer, or below its
    boxes, says where to go next. Where there are boxes, tick one, unless the
    question says to tick all that apply.

      1. How do you travel?
         Tick all that apply.
         [ ] Car
         [ ] Bus
         [ ] Bicycle
         [ ] None of these (tick this by itself)  → Go to question 4

    CHECK A. Look back at your answers.
         Did you tick “Car” at question 1?
    """)
  expect path_of(text, [(1, [0, 1]), (2, []), (3, []), (4, [])]) == "1, A, 2, B, 3, 4"
  expect path_of(text, [(1, [1, 2]), (3, []), (4, [])]) == "1, A, B, 3, 4"
  expect path_of(text, [(1, [2]), (4, [])]) == "1, A, B, 4"
}

test "a go-to below the boxes is for the other boxes, so one that stands alone needs an arrow" {
  text = text_of(Form(travels_or_not()))
  expect not text.contains("CHECK") and text.contains("""
         [ ] Bicycle
         [ ] None of these (tick this by itself)  → Go to question 2
         If you ticked any of the other boxes (not “None of these”):
         → Go to question 3

      2. Why not?

         _______________________________________________________________________
         → Go to question 4

      3. How often?
    """)
}

test "if no box stands alone, a go-to below them is for everyone who answers" {
  text = text_of(Form(survey_of([
    yes_or_no(1, "Thirsty?"),
    tick_all(2, "Which?", ["Tea", "Coffee"], [], only_if(1, [1])),
    ask(3, "Hungry?", [], only_if(1, [2])),
    ask(4, "Name?"),
    ask(5, "Milk?", [], only_if(2, [1, 2])),
  ])))
  expect text.contains("[ ] Coffee\n     Whichever boxes you ticked:\n     → Go to question 4\n")
  expect text.contains("Did you tick any of “Tea” or “Coffee” at question 2?")
}

test "an optional question that decides nothing adds just one line to the form" {
  asking = "What is your income?\n"
  text = text_of(Form(optional_income()))
  expect text == text_of(Form(short())).replace(asking, "{asking}     You may leave this blank.\n")
  expect text.contains("blank.\n     [ ] Low")
    and not (text.contains("→") or text.contains("CHECK"))
}

test "an optional follow-up needs no go-to of its own" {
  text = text_of(Form(survey_of([
    yes_or_no(1, "Do you go out to work?"),
    optional(ask(2, "What do you earn?", ["Low", "High"], only_if(1, [1]))),
    ask(3, "Any comments?"),
  ])))
  expect text.contains("[ ] No   → Go to question 3") and text.count("→") == 1
  expect path_of(text, [(1, [0]), (2, []), (3, [])]) == "1, 2, 3"
}

test "those who leave a deciding question blank have a go-to, so every box needs an arrow" {
  text = text_of(Form(optional_decider()))
  expect text.contains("""
    Answer the questions in order, unless an arrow at your answer says where to
    go next. Where there are boxes, tick just one. If you leave a
    question blank, read on, unless an arrow below it is meant for you.

      1. Have a job?
         You may leave this blank.
         [ ] Yes  → Go to question 2
         [ ] No   → Go to question 3
         If you left this question blank:
         → Go to question 4
    """)
  expect path_of(text, [(1, []), (4, [])]) == "1, 4"
}

test "those who tick the other boxes and those who tick none each have a go-to" {
  text = text_of(Form(survey_of([
    optional(how_you_travel(1)),
    ask(2, "Why not drive?", [], just(ticked_but_not(1, [], [1]))),
  ])))
  expect text.contains("""
      1. How do you travel?
         Tick all that apply.
         You may leave this blank.
         [ ] Car
         [ ] Bus
         [ ] Bicycle
         [ ] None of these (tick this by itself)  → Go to question 2
         If you ticked any of the other boxes (not “None of these”):
         → Go to check A
         If you left this question blank:
         → Go to the end
    """)
}

test "the go-to below an optional written answer is for those who write nothing too" {
  text = text_of(Form(made_optional(optional_decider(), 1)))
  expect text.contains("""
      2. Where?
         You may leave this blank.

         _______________________________________________________________________
         Whether or not you answered:
         → Go to question 4
    """)
}

test "the printed text leads every respondent forward, through exactly what applies to them" {
  for seed in 0..1000 { send_everyone_through(random_survey(u64(seed))) }
}

test "awkward wording and labels mislead nobody" {
  for seed in 0..1000 { send_everyone_through(awkward_survey(u64(seed))) }
}

test "the printed text leads everyone right, whichever boxes she ticks" {
  for seed in 0..1000 { send_everyone_through(mixed_survey(u64(seed))) }
}

test "awkward wording misleads nobody who ticks several boxes" {
  for seed in 0..1000 {
    send_everyone_through(varied_survey(u64(seed), is_awkward: true, has_tick_alls: true))
  }
}

test "the printed text leads everyone right, whatever she leaves blank" {
  for seed in 0..1000 { send_everyone_through(optional_survey(u64(seed))) }
}

test "awkward wording misleads nobody who leaves a question blank" {
  for seed in 0..1000 {
    send_everyone_through(optional_survey(u64(seed), is_awkward: true))
  }
}

test "just the optional questions say so, and the opening tells of any go-to for a blank" {
  var go_tos_if_blank = 0
  for seed in 0..1000 {
    form = Form(optional_survey(u64(seed)))
    text = text_of(form)
    steps = read_paper(text).filter(step => step.name.starts_with("question"))
    expect steps.map(step => step.is_optional())
      == form.questions.map(question => question.answering is not none)
    count = steps.count(step => step.go_to_if_blank is not none)
    expect without_spaces(text).contains(without_spaces(instructions_if_blank))
      == (count > 0 or text.contains("Whether or not"))
    go_tos_if_blank += count
  }

  expect go_tos_if_blank > 100
}

test "only a box that stands alone has an arrow, and each has one if there's a go-to below" {
  var go_tos_below = 0
  for seed in 0..1000 {
    form = Form(mixed_survey(u64(seed)))
    steps = read_paper(text_of(form)).filter(step => step.name.starts_with("question"))
    for at, question in form.questions {
      step = steps[at]
      expect step.is_tick_all() == (question.kind is not none)
      if not step.is_tick_all() { continue }
      has_go_to_below = step.go_tos.has(step.boxes.size)
      for box, choice in question.choices {
        expect step.stands_alone(box) == choice.stands_alone
        if has_go_to_below or not choice.stands_alone {
          expect step.go_tos.has(box) == choice.stands_alone
        }
      }

      if has_go_to_below {
        expect question.choices.any(choice => not choice.stands_alone)
        go_tos_below += 1
      }
    }
  }

  expect go_tos_below > 100
}
