import codec
import sha256
import ./model { all_respondents }
import ./outline { Outline }
import ./respondent { fill_in, path_of, read_paper }
import ./samples {
  all_of, ask, awkward_survey, bus, car, car_and_bus, commute, could_drive, drivers_without_cars,
  how_you_travel, just, made_optional, mixed_survey, only_if, optional, optional_decider,
  optional_income, optional_survey, product_survey, product_survey_with_boxes, random_survey,
  services, short, survey_of, tick_all, ticked, ticked_all, ticked_but_not, travel, travels_or_not,
  varied_survey, why_not_drive, with_and_without_car, yes_or_no,
}
import ./survey { Condition, Group, Item, Survey }
import ./wording { Wording, appearance_of, wording_of }

test "the form has numbers, boxes, go-tos and check-backs" {
  expect text_of(Form(commute().with_inserted(0, :heading("Getting about")))) == """
    Travel
    ======

    Answer the questions in order, unless an arrow at your answer says where to
    go next. Where there are boxes, tick just one.

    Getting about
    -------------

      1. Own a car?
         [ ] Yes
         [ ] No

      2. Have a job?
         [ ] Yes
         [ ] No   → Go to question 4

    CHECK A. Look back at your answers.
         Did you tick “Yes” at question 1, and “Yes” at question 2?
         [ ] Yes  → Go to question 3
         [ ] No   → Go to question 4

      3. Drive to work?
         [ ] Yes
         [ ] No

      4. Any comments?

         _______________________________________________________________________

    This is the end. Thank you.

    """
}

test "a check-back lists each group that's asked" {
  audience = [all_of([ticked(2, [3, 1]), ticked(1, [1])]), all_of([ticked(1, [2])])]
  text = text_of(Form(survey_of([
    yes_or_no(1, "Own a car?"),
    ask(2, "Travel by?", ["Bus", "Car", "Tram"]),
    ask(3, "Have a season ticket?", [], audience),
  ])))
  expect text.contains("""
    CHECK A. Look back at your answers.
         Is at least one of these true?
         - You ticked “Yes” at question 1, and “Bus” or “Tram” at question 2.
         - You ticked “No” at question 1.
         [ ] Yes  → Go to question 3
         [ ] No   → Go to the end
    """)
}

test "check-backs part those who tick different boxes" {
  text = text_of(Form(car_and_bus()))
  expect text.starts_with("""
    Travel
    ======

    Answer the questions in order, unless an arrow at your answer, or below its
    boxes, says where to go next. Where there are boxes, tick one, unless the
    question says to tick all that apply.

      1. How do you travel?
         Tick all that apply.
         [ ] Car
         [ ] Bus
         [ ] Bicycle
         [ ] None of these (tick this by itself)  → Go to question 4

    CHECK A. Look back at your answers.
         Did you tick “Car” at question 1?
    """)
  expect path_of(text, [(1, [0, 1]), (2, []), (3, []), (4, [])]) == "1, A, 2, B, 3, 4"
  expect path_of(text, [(1, [1, 2]), (3, []), (4, [])]) == "1, A, B, 3, 4"
  expect path_of(text, [(1, [2]), (4, [])]) == "1, A, B, 4"
}

test "a go-to below the boxes is for the other boxes, so one that stands alone needs an arrow" {
  text = text_of(Form(travels_or_not()))
  expect not text.contains("CHECK") and text.contains("""
         [ ] Bicycle
         [ ] None of these (tick this by itself)  → Go to question 2
         If you ticked any of the other boxes (not “None of these”):
         → Go to question 3

      2. Why not?

         _______________________________________________________________________
         → Go to question 4

      3. How often?
    """)
}

test "if no box stands alone, a go-to below them is for everyone who answers" {
  text = text_of(Form(survey_of([
    yes_or_no(1, "Thirsty?"),
    tick_all(2, "Which?", ["Tea", "Coffee"], [], only_if(1, [1])),
    ask(3, "Hungry?", [], only_if(1, [2])),
    ask(4, "Name?"),
    ask(5, "Milk?", [], only_if(2, [1, 2])),
  ])))
  expect text.contains("[ ] Coffee\n     Whichever boxes you ticked:\n     → Go to question 4\n")
  expect text.contains("Did you tick any of “Tea” or “Coffee” at question 2?")
}

test "a check-back can ask for all of some boxes, or for one but not another" {
  text = text_of(Form(with_and_without_car()))
  expect text.count("CHECK") == 2
  expect text.contains("Did you tick all of “Car” and “Bus” at question 1?")
  expect text.contains("""
         Did you tick “Car” at question 1 but not “Bus” there?
         [ ] Yes  → Go to question 3
         [ ] No   → Go to question 4
    """)
  expect path_of(text, [(1, [0, 1]), (2, [])]) == "1, A, 2"
  expect path_of(text, [(1, [0, 2]), (3, [])]) == "1, A, B, 3"
  expect path_of(text, [(1, [1]), (4, [])]) == "1, A, B, 4"
  expect path_of(text, [(1, [3]), (4, [])]) == "1, 4"
}

test "someone who skipped the question says no to a check-back that only rules a box out" {
  text = text_of(Form(why_not_drive()))
  expect text.contains(
    "Did you tick at least one box at question 2 without ticking “Car”\n     there?"
  )
  expect path_of(text, [(1, [1]), (3, [])]) == "1, 3, A"
  expect path_of(text, [(1, [0]), (2, [1]), (3, []), (4, [])]) == "1, 2, 3, A, 4"
}

test "a check-back says none of several boxes that are ruled out" {
  text = text_of(Form(survey_of([
    how_you_travel(1),
    ask(2, "Why?", [], just(ticked_but_not(1, [], [2, 1]))),
  ])))
  expect text.words()
    .list()
    .join(" ")
    .contains("Did you tick at least one box at question 1 but none of “Car” or “Bus” there?")
}

test "a condition beside one that rules a box out is a clause of its own" {
  text = text_of(Form(could_drive([drivers_without_cars()])))
  expect text.count("CHECK") == 1 and text.contains("""
    CHECK A. Look back at your answers.
         Are all of these true?
         - You ticked at least one box at question 1 without ticking “Car”
           there.
         - You ticked “Yes” at question 2.
         [ ] Yes  → Go to question 4
         [ ] No   → Go to question 5
    """)
  expect path_of(text, [(1, [1]), (2, [0]), (3, []), (4, []), (5, [])]) == "1, 2, 3, A, 4, 5"
  expect path_of(text, [(1, [1]), (2, [1]), (3, []), (5, [])]) == "1, 2, 3, A, 5"
  expect path_of(text, [(1, [0]), (2, [0]), (3, []), (5, [])]) == "1, 2, 3, A, 5"
}

test "the clauses are just as separate after “but not” and “but none of”" {
  (condition, words) = each(
    (ticked_but_not(1, [car], [bus]), "“Car” at question 1 but not “Bus”"),
    (
      ticked_but_not(1, [], [car, bus]),
      "at least one box at question 1 but none of “Car” or “Bus”",
    ),
  )
  text = text_of(Form(could_drive([all_of([ticked(2, [1]), condition])])))
  expect read_paper(text)[3].words
    == " Are all of these true? - You ticked {words} there. - You ticked “Yes” at question 2."
}

test "the clauses are just as separate when there's another group" {
  survey = could_drive([drivers_without_cars(), all_of([ticked(1, [car]), ticked(2, [2])])])
  expect text_of(Form(survey)).contains("""
    CHECK A. Look back at your answers.
         Is at least one of these true?
         - All of these are true:
           * You ticked at least one box at question 1 without ticking “Car”
             there.
           * You ticked “Yes” at question 2.
         - All of these are true:
           * You ticked “Car” at question 1.
           * You ticked “No” at question 2.
         [ ] Yes  → Go to question 4
    """)
  send_everyone_through(survey)
}

test "an optional question that decides nothing adds just one line to the form" {
  asking = "What is your income?\n"
  text = text_of(Form(optional_income()))
  expect text == text_of(Form(short())).replace(asking, "{asking}     You may leave this blank.\n")
  expect text.contains("blank.\n     [ ] Low")
    and not (text.contains("→") or text.contains("CHECK"))
}

test "an optional follow-up needs no go-to of its own" {
  text = text_of(Form(survey_of([
    yes_or_no(1, "Do you go out to work?"),
    optional(ask(2, "What do you earn?", ["Low", "High"], only_if(1, [1]))),
    ask(3, "Any comments?"),
  ])))
  expect text.contains("[ ] No   → Go to question 3") and text.count("→") == 1
  expect path_of(text, [(1, [0]), (2, []), (3, [])]) == "1, 2, 3"
}

test "those who leave a deciding question blank have a go-to, so every box needs an arrow" {
  text = text_of(Form(optional_decider()))
  expect text.contains("""
    Answer the questions in order, unless an arrow at your answer says where to
    go next. Where there are boxes, tick just one. If you leave a
    question blank, read on, unless an arrow below it is meant for you.

      1. Have a job?
         You may leave this blank.
         [ ] Yes  → Go to question 2
         [ ] No   → Go to question 3
         If you left this question blank:
         → Go to question 4
    """)
  expect path_of(text, [(1, []), (4, [])]) == "1, 4"
}

test "those who tick the other boxes and those who tick none each have a go-to" {
  text = text_of(Form(survey_of([
    optional(how_you_travel(1)),
    ask(2, "Why not drive?", [], just(ticked_but_not(1, [], [1]))),
  ])))
  expect text.contains("""
      1. How do you travel?
         Tick all that apply.
         You may leave this blank.
         [ ] Car
         [ ] Bus
         [ ] Bicycle
         [ ] None of these (tick this by itself)  → Go to question 2
         If you ticked any of the other boxes (not “None of these”):
         → Go to check A
         If you left this question blank:
         → Go to the end
    """)
}

test "the go-to below an optional written answer is for those who write nothing too" {
  text = text_of(Form(made_optional(optional_decider(), 1)))
  expect text.contains("""
      2. Where?
         You may leave this blank.

         _______________________________________________________________________
         Whether or not you answered:
         → Go to question 4
    """)
}

test "someone who left the question blank says no to a check-back that only rules a box out" {
  text = text_of(Form(made_optional(why_not_drive(), 1)))
  expect path_of(text, [(1, [0]), (2, []), (3, [])]) == "1, 2, 3, A"
}

test "long wording wraps, and a go-to stays in one piece" {
  long = "très long ".repeat(9).trim()
  text =
    text_of(Form(survey_of([ask(1, long, ["Yes", long]), ask(2, "Why?", [], only_if(1, [1]))])))
  expect text.lines().all(line => unicode.display_width(line) <= page_width)
  expect text.contains("\n         long très long très long  → Go to the end\n")
}

fn lines_with_arrows(text: Str) -> List<Text> {
  text.lines().filter(line => line.contains("→")).map(line => "{line}")
}

test "the last box's arrow is beside its words, so that nobody takes it for everyone's" {
  (second, last) = each(
    ("Pool", "I don't use any of these services"),
    ("Advice on housing, benefits, debt or immigration", "None of these"),
  )
  text = text_of(Form(services(second, last)))
  [line] = lines_with_arrows(text) else panic("it has one go-to")
  expect line.ends_with("(tick this by itself)  → Go to question 3")
  expect path_of(text, [(1, [0]), (2, []), (3, [])]) == "1, 2, 3"
  expect path_of(text, [(1, [2]), (3, [])]) == "1, 3"
}

fn paid_work(no: Str) -> Text {
  text_of(Form(survey_of([
    ask(1, "Are you in paid work?", ["Yes, whether full time, part time or self-employed", no]),
    ask(2, "Where?", [], only_if(1, [1])),
    ask(3, "Any comments?"),
  ])))
}

test "a short label keeps its arrow when another is long, and a long one has it at its end" {
  expect lines_with_arrows(paid_work("No")) == ["     [ ] No  → Go to question 3"]
  expect paid_work(
    "No, I am retired, a student, looking after the home or family, or out of work for some other reason"
  )
    .contains("""
           [ ] No, I am retired, a student, looking after the home or family, or
               out of work for some other reason  → Go to question 3
      """)
}

test "wording in a language that has no spaces wraps too" {
  long =
    "過去一年間に、あなたまたはご家族が通勤や通学のために公共交通機関を利用したことはありますか。"
  text = text_of(Form(survey_of([ask(1, long)])))
  expect text.lines().all(line => unicode.display_width(line) <= page_width)
}

fn send_everyone_through(survey: Survey) {
  steps = read_paper(text_of(Form(survey)))
  for answers in all_respondents(survey) { _ = fill_in(steps, answers) }
}

test "the printed text leads every respondent forward, through exactly what applies to them" {
  for seed in 0..1000 { send_everyone_through(random_survey(u64(seed))) }
}

test "awkward wording and labels mislead nobody" {
  for seed in 0..1000 { send_everyone_through(awkward_survey(u64(seed))) }
}

test "the printed text leads everyone right, whichever boxes she ticks" {
  for seed in 0..1000 { send_everyone_through(mixed_survey(u64(seed))) }
}

test "awkward wording misleads nobody who ticks several boxes" {
  for seed in 0..1000 {
    send_everyone_through(varied_survey(u64(seed), is_awkward: true, has_tick_alls: true))
  }
}

fn each_kind_of_condition(id: Int) -> Condition {
  each(
    ticked(id, [car, bus]),
    ticked_all(id, [car, bus]),
    ticked_but_not(id, [car], [bus]),
    ticked_but_not(id, [], [car]),
    ticked_but_not(id, [], [car, bus]),
  )
}

test "a check-back's words pick one set of people, whichever kinds of condition it joins" {
  conditions = [each_kind_of_condition(1), each_kind_of_condition(2), ticked(3, [1])]
  first_group = each(1..=3)
  var audience: List<Group> = [all_of(conditions[..first_group])]
  if first_group < 3 { audience.push(all_of(conditions[first_group..])) }
  survey = survey_of([
    how_you_travel(1),
    optional(how_you_travel(2)),
    yes_or_no(3, "Can you drive?"),
    ask(4, "Your age?"),
    ask(5, "Why?", [], audience),
  ])
  expect Form(survey).check_count() == 1
  send_everyone_through(survey)
}

test "the printed text leads everyone right, whatever she leaves blank" {
  for seed in 0..1000 { send_everyone_through(optional_survey(u64(seed))) }
}

test "awkward wording misleads nobody who leaves a question blank" {
  for seed in 0..1000 {
    send_everyone_through(optional_survey(u64(seed), is_awkward: true))
  }
}

test "just the optional questions say so, and the opening tells of any go-to for a blank" {
  var go_tos_if_blank = 0
  for seed in 0..1000 {
    form = Form(optional_survey(u64(seed)))
    text = text_of(form)
    steps = read_paper(text).filter(step => step.name.starts_with("question"))
    expect steps.map(step => step.is_optional())
      == form.questions.map(question => question.answering is not none)
    count = steps.count(step => step.go_to_if_blank is not none)
    expect without_spaces(text).contains(without_spaces(instructions_if_blank))
      == (count > 0 or text.contains("Whether or not"))
    go_tos_if_blank += count
  }

  expect go_tos_if_blank > 100
}

test "only a box that stands alone has an arrow, and each has one if there's a go-to below" {
  var go_tos_below = 0
  for seed in 0..1000 {
    form = Form(mixed_survey(u64(seed)))
    steps = read_paper(text_of(form)).filter(step => step.name.starts_with("question"))
    for at, question in form.questions {
      step = steps[at]
      expect step.is_tick_all() == (question.kind is not none)
      if not step.is_tick_all() { continue }
      has_go_to_below = step.go_tos.has(step.boxes.size)
      for box, choice in question.choices {
        expect step.stands_alone(box) == choice.stands_alone
        if has_go_to_below or not choice.stands_alone {
          expect step.go_tos.has(box) == choice.stands_alone
        }
      }

      if has_go_to_below {
        expect question.choices.any(choice => not choice.stands_alone)
        go_tos_below += 1
      }
    }
  }

  expect go_tos_below > 100
}

// Returns the survey with this typed into each place that's printed, where its form could still be
// saved.
fn typed_everywhere(take survey: Survey, typed: Wording) -> Survey {
  change_if_savable(edit survey, survey.with_title(typed))
  for at, item in copy survey.items {
    var attempts: List<Item> = [:heading(typed)]
    if item is :question(question) {
      attempts = [:question(Question { ..question, wording: typed })]
      for index in 0..question.choices.size {
        var relabeled = question
        relabeled.choices[index].label = typed
        attempts.push(:question(relabeled))
      }
    }

    for attempt in attempts {
      change_if_savable(edit survey, survey.with_replaced(at, attempt) catch _ { continue })
    }
  }

  change_if_savable(edit survey, survey.with_inserted(0, :heading(typed)))
  survey
}

fn change_if_savable(edit survey: Survey, take changed: Survey) {
  if Outline(changed).form_refusal() is none { survey = changed }
}

test "the only go-tos on a saved form are those that were worked out, wherever one is typed" {
  arrow = each("→", "->", "-->", "—>", "=>", ">>", "⇒", "➔", "➡\u{fe0f}", "⟶", "►", "⮕", "🡆")
  go_to = "{each("Go to", "GO TO", "go\u{a0}to")} {each("question 9", "the end")}"
  typed = "No {arrow}{each("", " ", "\u{a0}")}{go_to}"
  expect text_of(Form(typed_everywhere(travel(), typed))) == text_of(Form(travel()))
}

test "words that only resemble a go-to are printed, wherever they're typed" {
  typed: Wording =
    each("Home -> work", "Go to work", "Menu > Go to page", "Ill -> go tomorrow", "⬜ Go to bed")

  // The title, three headings, two written questions, and one label of each of the other three.
  expect text_of(Form(typed_everywhere(travel(), typed))).count(typed) == 9
}

const scraps: List<Text> = [
  "word",
  " ",
  "\u{a0}",
  "question ",
  " [ ]",
  "公共交通機関を、",
  "การเดินทาง",
  "https://example.org/a-long-path",
  "e\u{301}",
  "👩‍👩‍👧",
]

fn without_spaces(text: Str) -> Text { unicode.words(text).join("") }

fn scrap_wording(runs: [(u8, u8)]) -> Wording {
  pieces =
    runs.first_items(8).map(((scrap, count)) => scraps[scrap % scraps.size].repeat(count % 24))
  wording_of("Q{pieces.join("")}") else panic("it isn't blank")
}

test "any wording fits the page, and none of it is lost" (runs: List<(u8, u8)>) {
  typed = scrap_wording(runs)
  text = text_of(Form(typed_everywhere(commute(), typed)))
  expect text.lines().all(line => unicode.display_width(line) <= page_width)

  // That's the title, a heading, a written question and a label of each of the other three.
  expect without_spaces(text).count(without_spaces(typed)) >= 6
  expect read_paper(text).map(step => step.boxes.size) == [2, 2, 2, 2, 0, 0]
}

// Gives the first two boxes these labels and an arrow each, and expects each arrow to be on the
// line where its label ends, with a whole word if that's of any ordinary length.
fn expect_arrows_beside(first: Str, second: Str, stand_alone: Bool) {
  labels = [first, second, "Other"]
  text = text_of(Form(survey_of([
    if stand_alone { tick_all(1, "Which?", labels, [1, 2]) } else { ask(1, "Which?", labels) },
    ask(2, "What else?", [], only_if(1, [3])),
    ask(3, "Why?", [], only_if(1, [1])),
  ])))
  expect text.lines().all(line => unicode.display_width(line) <= page_width)
  step = read_paper(text)[0]
  expect step.boxes.size == 3 and step.go_tos.get(0) == "question 3"
  expect step.go_tos.get(1) == "the end"
  for box, line in lines_with_arrows(text)[..2] {
    label = appearance_of(labels[box] + if stand_alone { " (tick this by itself)" } else { "" })
    expect without_spaces(appearance_of(step.boxes[box])) == without_spaces(label)
    beside = appearance_of(line.trim_prefix("     [ ]").cut_text("→").0)
    expect not beside.is_empty() and without_spaces(label).ends_with(without_spaces(beside))
    last_word = label.cut_last(' ').1 else label
    if last_word.size <= 20 { expect beside.ends_with(last_word) }
  }
}

test "every arrow shares a line with the last words of its label, whatever its length" {
  label = "A {each("word ", "x", "電", "question ").repeat(each(0..150))}end".trim()
  ending = each("", " \u{200b}", "\u{a0}".repeat(70))
  expect_arrows_beside(label + ending, "No", each(false, true))
}

test "every arrow shares a line with the last words of its label, whatever it says" (
  first: List<(u8, u8)>,
  second: List<(u8, u8)>,
  stand_alone: Bool,
) {
  expect_arrows_beside(scrap_wording(first), "B{scrap_wording(second)}", stand_alone)
}

// Returns how this choice reads on a form where it has no rival: as a box, and in a check-back.
fn readings_of(label: Str, stands_alone: Bool) -> (Text, Text) {
  steps = read_paper(text_of(Form(survey_of([
    tick_all(1, "Which?", [label, "Other"], if stands_alone { [1] } else { [] }),
    ask(2, "Name?"),
    ask(3, "Why?", [], only_if(1, [1])),
  ]))))
  (appearance_of(steps[0].boxes[0]), appearance_of(steps[2].words))
}

// Labels that are made of a box's own words, and of whatever the form prints with them.
fn each_echoing_label() -> Text {
  label = each("None", "No\u{200b}ne ", "Nine", "\u{200b}")
  (as_box, _) = readings_of(label, each(false, true))
  "{as_box}\u{200b}".replace(" by ", each(" by ", "\u{a0}by  "))
}

test "two choices are refused just if they'd read alike, as boxes or in a check-back" {
  (first, second) = (each_echoing_label(), each_echoing_label())
  alone = [1, 2].filter(_ => each(false, true))
  (one, other) = (readings_of(first, alone.has(1)), readings_of(second, alone.has(2)))
  question = tick_all(1, "Which?", [first, second], alone)
  if one.0 == other.0 or one.1 == other.1 {
    expect Survey("T", [question]) fails :repeated_choice(_)
  } else {
    expect Survey("T", [question]) succeeds
  }
}

test "a label's own quotes can't be taken for those around it" {
  text = text_of(Form(survey_of([
    ask(1, "Which?", ["A", "B", "A” or “B"]),
    ask(2, "Name?"),
    ask(3, "Why?", [], only_if(1, [3])),
  ])))
  expect text.contains("Did you tick “A’ or ‘B” at question 1?")
}

test "a box in the wording never begins a line, where it would look like a choice" {
  wording = "{"x".repeat(each(60..75))} [ ] here"
  expect read_paper(text_of(Form(survey_of([yes_or_no(1, wording)]))))[0].boxes == ["Yes", "No"]
}

// Whether one of the question's arrows has no room after its widest label.
fn has_crowded_arrow(form: Form, at: Size) -> Bool {
  widths = form.questions[at].choices.map(choice => {
    unicode.display_width(choice.label) + if choice.stands_alone { 22 } else { 0 }
  })

  any position in 0..widths.size {
    form.go_to(at, :beside(position)) is some(target)
      and widths.any(
        width => width + unicode.display_width("  → Go to {form.name_of(target)}") > 67
      )
  }
}

fn rules_out_among_others(group: Group) -> Bool {
  group.conditions.size > 1 and group.conditions.any(condition => condition.ruled_out.size > 0)
}

// The part of a form that has to stay as older programs printed it. That's all of it, but for the
// spacing at a question whose arrows can't line up, and what a check-back asks about a group that
// rules a box out and has other conditions.
fn lasting_text(sample: Survey) -> Text {
  form = Form(sample)
  blocks = text_of(form).split_text("\n\n").map(block => {
    for at, question in form.questions {
      if block.starts_with("{at + 1}. ".pad_start(5)) and has_crowded_arrow(form, at) {
        return without_spaces(block)
      }

      if block.starts_with("CHECK")
          and block.contains("[ ] Yes  → Go to question {at + 1}\n")
          and question.audience.any(group => rules_out_among_others(group)) {
        lines = block.lines()
        return "{lines[0]}\n{lines.last_items(2).join("\n")}"
      }
    }

    "{block}"
  })

  blocks.join("\n\n")
}

// The digest is from the program as it was before it had “tick all that apply” questions.
test "surveys with one tick at each question give the forms that they always have" {
  var samples = List.filled_by(20, seed => product_survey(u64(seed)))
  for seed in 0..300 {
    samples.append([random_survey(u64(seed)), awkward_survey(u64(seed))])
  }

  forms = samples.map(sample => lasting_text(sample)).join("")
  expect codec.hex(sha256.sha256(forms))
    == "130367f9b3dff7e8b8fc3b965985eac6d76687fc85411e0f5c8f8c1c75943754"
}

// The digest is from the program as it was before it had optional questions.
test "surveys with no optional question give the forms that they always have" {
  var samples = List.filled_by(20, seed => product_survey_with_boxes(u64(seed)))
  for seed in 0..300 {
    samples.append([
      mixed_survey(u64(seed)),
      varied_survey(u64(seed), is_awkward: true, has_tick_alls: true),
    ])
  }

  forms = samples.map(sample => lasting_text(sample)).join("")
  expect codec.hex(sha256.sha256(forms))
    == "0dc77dbcd993aaf651505e9741aa0645e80c0b326414e832ff13844ee43628f7"
}
