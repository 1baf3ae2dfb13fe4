import ./model { all_respondents }
import ./paper
import ./respondent { fill_in, read_paper }
import ./samples { optional_survey, small_surveys }

fn name_of(form: Form, step: Step) -> Text {
  match step {
    :answered(answered) => form.name_of(:question(answered.at))
    :checked(checked) => form.name_of(:check(checked.at))
  }
}

test "every invented respondent takes the paper's path through what applies, even after going back" {
  for sample in small_surveys(500) + List.filled_by(300, seed => optional_survey(u64(seed))) {
    form = Form(sample)
    on_paper = read_paper(paper.text_of(form))

    // One walk serves them all, so an answer that outlived going back would mislead a later one.
    var walk = Walk(form)
    for answers in all_respondents(form.survey) {
      for answer in answers {
        expect walk.current == answer.question
        if answer.ticked.is_empty() and form.questions[answer.question].answering is not none {
          walk.leave_blank(form)
        } else {
          walk.answer(form, answer.ticked)
        }
      }

      expect walk.current is none and walk.asked() == answers.map(answer => answer.question)
      expect walk.trail.map(step => name_of(form, step)) == fill_in(on_paper, answers)
      for answer in answers.reversed() { expect walk.go_back(form) == answer.ticked }
      expect walk.go_back(form) is none
    }
  }
}
