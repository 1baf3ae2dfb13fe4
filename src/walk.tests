import ./model { all_respondents }
import ./samples { random_survey }

test "every invented respondent is asked exactly what applies, even after going back" {
  for seed in 0..500 {
    form = Form(random_survey(u64(seed)))

    // One walk serves them all, so an answer that outlived going back would mislead a later one.
    var walk = Walk(form)
    for answers in all_respondents(form.survey) {
      for answer in answers {
        expect walk.current == answer.question
        walk.answer(form, answer.choice)
      }

      expect walk.current is none and walk.asked() == answers.map(answer => answer.question)
      for answer in answers.reversed() { expect walk.go_back(form) == answer.choice }
      expect walk.go_back(form) is none
    }
  }
}
