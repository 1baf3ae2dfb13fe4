// Who should be asked what, worked out slowly from the spec's words. This calls none of the
// program's functions, so that it can't share their mistakes.
import ./survey { Condition, Question, Survey }

// The positions of a question that was asked and of the choice that was ticked, or 0 for a written
// answer.
pub data Answer { question: Size, choice: Size }

fn is_met(condition: Condition, questions: [Question], answers: [Answer]) -> Bool {
  answers.any(answer => {
    question = questions[answer.question]
    question.id == condition.question and condition.choices.has(question.choices[answer.choice].id)
  })
}

// Returns every way to fill in the survey correctly.
pub fn all_respondents(survey: Survey) -> List<List<Answer>> {
  var questions = List<Question>()
  for item in survey.items {
    if item is :question(question) { questions.push(question) }
  }

  var respondents: List<List<Answer>> = [[]]
  for at, question in questions {
    var longer = List<List<Answer>>()
    for answers in respondents {
      is_in_a_group = question.audience.any(group => {
        group.conditions.all(condition => is_met(condition, questions, answers))
      })

      if question.audience.is_empty() or is_in_a_group {
        for choice in 0..max(question.choices.size, 1) {
          longer.push(answers + [Answer { question: at, choice }])
        }
      } else {
        longer.push(answers)
      }
    }

    respondents = longer
  }

  respondents
}
