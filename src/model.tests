// Who should be asked what, worked out slowly from the spec's words. This calls none of the
// program's functions, so that it can't share their mistakes.
import ./survey { Condition, Question, Survey }

// The positions of a question that was asked and of the choices that were ticked. A written answer
// has none, and nor has a question that was left blank.
pub data Answer { question: Size, ticked: List<Size> }

fn is_met(condition: Condition, questions: [Question], answers: [Answer]) -> Bool {
  answers.any(answer => {
    question = questions[answer.question]
    if question.id != condition.question or answer.ticked.is_empty() { return false }
    ticked = answer.ticked.map(box => question.choices[box].id)
    matches = condition.choices.count(choice => ticked.has(choice))
    needed = if condition.needs_all {
      condition.choices.size
    } else {
      min(condition.choices.size, 1)
    }

    matches >= needed and not ticked.any(choice => condition.ruled_out.has(choice))
  })
}

// She ticks one box, or where it says to tick all that apply, any number that don't stand alone. If
// it's optional, she may tick none.
fn ways_to_answer(question: Question) -> List<List<Size>> {
  if question.choices.is_empty() { return [[]] }
  var ways = List<List<Size>>()
  var ways_with_others = List<List<Size>>()
  for box, choice in question.choices {
    if question.kind is none or choice.stands_alone {
      ways.push([box])
    } else {
      ways_with_others.append(ways_with_others.map(way => way + [box]))
      ways_with_others.push([box])
    }
  }

  if question.answering is not none { ways.push([]) }
  ways + ways_with_others
}

// Returns every way to fill in the survey correctly.
pub fn all_respondents(survey: Survey) -> List<List<Answer>> {
  var questions = List<Question>()
  for item in survey.items {
    if item is :question(question) { questions.push(question) }
  }

  var respondents: List<List<Answer>> = [[]]
  for at, question in questions {
    var longer = List<List<Answer>>()
    for answers in respondents {
      is_in_a_group = question.audience.any(group => {
        group.conditions.all(condition => is_met(condition, questions, answers))
      })

      if question.audience.is_empty() or is_in_a_group {
        for ticked in ways_to_answer(question) {
          longer.push(answers + [Answer { question: at, ticked }])
        }
      } else {
        longer.push(answers)
      }
    }

    respondents = longer
  }

  respondents
}
