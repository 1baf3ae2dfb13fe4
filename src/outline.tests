import ./model { all_respondents }
import ./samples { ask, mixed_survey, random_survey, survey_of }

data Move { row: u8, direction: Direction }

// Returns what each possible respondent answers, in terms that don't depend on the order.
fn all_answers(form: Form) -> List<List<(Int, List<Size>)>> {
  sheets = all_respondents(form.survey).map(answers => {
    answers.map(answer => (Int(form.questions[answer.question].id), answer.ticked)).sorted()
  })

  sheets.sorted()
}

test "no moves change who is asked what, and they can all be undone" (
  seed: u64,
  moves: List<Move>,
) {
  survey = each(random_survey(seed), mixed_survey(seed))
  var outline = Outline(survey), made = 0
  for move in moves {
    outline.select(move.row % outline.row_count())
    held = outline.item_at(outline.selected)
    outline.move(move.direction) catch _ { continue }
    made += 1
    expect outline.item_at(outline.selected) == held
  }

  expect all_answers(outline.form.value) == all_answers(Form(survey))
  for _ in 0..made { outline.undo() }
  expect outline.form.survey == survey
}

test "a question is stopped just by its neighbor's being a decider, or being decided by it" {
  for seed in 0..300 {
    var outline = Outline(random_survey(u64(seed)))
    for row in 2..outline.row_count() {
      some(:question(upper)) = outline.item_at(row - 1) else continue
      some(:question(lower)) = outline.item_at(row) else continue
      outline.select(row)
      if lower.audience.any(group => group.conditions.any(each => each.question == upper.id)) {
        expect outline.move(:up) fails Refusal(refusal)
          and refusal.message.contains("“{upper.wording}”), whose answer decides")
      } else {
        expect outline.move(:up) succeeds
      }
    }
  }
}

test "a row can be deleted, or lose a choice, unless a condition names what would go" (seed: u64) {
  sample = each(random_survey(seed), mixed_survey(seed))
  conditions =
    sample.questions().flat_map(question => question.audience).flat_map(group => group.conditions)
  for at, item in sample.items {
    :question(question) = item else {
      expect sample.without(at) succeeds
      continue
    }

    on_it = conditions.filter(condition => condition.question == question.id)
    expect (sample.without(at) succeeds) == on_it.is_empty()
    if question.choices is [first, second, third] {
      shorter = Item.question(survey.Question { ..question, choices: [first, third] })
      is_named = on_it.any(condition => (condition.choices + condition.ruled_out).has(second.id))
      expect (sample.with_replaced(at, shorter) succeeds) != is_named
    }
  }
}

// Names a question as a refusal should, by counting the rows above it.
fn named(survey: Survey, id: QuestionId) -> Text {
  var number = 0
  for item in survey.items {
    :question(question) = item else continue
    number += 1
    if question.id == id { return "question {number} (“{question.wording}”)" }
  }

  panic("the id is from this survey")
}

test "every refusal gives the numbers and the wording of the two questions at fault" {
  var section_refusals = 0
  for seed in 0..500 {
    sample = random_survey(u64(seed))
    for at, item in sample.items {
      for direction in Direction.all {
        _ = sample.with_moved(at, direction) catch e {
          Fault(:decider_not_above(question, decider)) = e else continue
          var outline = Outline(sample)
          outline.select(at + 1)
          message = "Not moved: {named(sample, question.id)} has to stay below "
            + "{named(sample, decider)}, whose answer decides whether it's asked."
          expect outline.move(direction) fails Refusal(refusal) and refusal.message == message
          if item is :heading(_) { section_refusals += 1 }
        }
      }
    }
  }

  expect section_refusals > 100
}

test "a question can be turned back to one tick, unless a condition stops that, and the first is named" {
  var refusals = 0
  for seed in 0..500 {
    sample = mixed_survey(u64(seed))
    for at, item in sample.items {
      :question(question) = item else continue
      var outline = Outline(sample)
      outline.select(at + 1)
      choices = question.choices.map(choice => survey.Choice { ..choice, stands_alone: false })
      turned_back = Item.question(survey.Question { ..question, kind: none, choices })
      first = sample.questions().first_where(other => {
        other.audience.flat_map(group => group.conditions).any(condition => {
          condition.question == question.id
            and ((condition.needs_all and condition.choices.size > 1)
              or condition.ruled_out.size > 0)
        })
      })

      if first is some(blamed) {
        expect outline.replace_selected(turned_back) fails Refusal(refusal)
          and refusal.message.contains("since {named(sample, blamed.id)} needs")
        refusals += 1
      } else {
        expect outline.replace_selected(turned_back) succeeds
      }
    }
  }

  expect refusals > 100
}

test "the form's refusal names the first row that has a typed skip, and counts the rows" {
  skip = "Go to Q2"
  var outline = Outline(survey_of([:heading("Cars"), ask(7, "Name?"), ask(3, skip, [skip, "No"])]))
  expect outline.form_refusal()?.message == "1 row has a typed skip. It's question 2."
  outline.add(:heading(skip))
  expect outline.form_refusal()?.message
    == "2 rows have typed skips. The first is the heading “Go to Q2”."
  outline.set_title(skip)
  expect outline.form_refusal()?.message == "3 rows have typed skips. The first is the title."
}
