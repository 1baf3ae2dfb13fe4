// What the tests of the printed form share.
import unicode
import ./form { Form }
import ./model { all_respondents }
import ./outline { Outline }
import ./paper { text_of }
import ./respondent { fill_in, read_paper }
import ./survey { Item, Question, Survey }
import ./wording { Wording }

pub fn send_everyone_through(survey: Survey) {
  steps = read_paper(text_of(Form(survey)))
  for answers in all_respondents(survey) { _ = fill_in(steps, answers) }
}

pub fn without_spaces(text: Str) -> Text { unicode.words(text).join("") }

// Returns the survey with this typed into each place that's printed, where its form could still be
// saved.
pub fn typed_everywhere(take survey: Survey, typed: Wording) -> Survey {
  change_if_savable(edit survey, survey.with_title(typed))
  for at, item in copy survey.items {
    var attempts: List<Item> = [:heading(typed)]
    if item is :question(question) {
      attempts = [:question(Question { ..question, wording: typed })]
      for index in 0..question.choices.size {
        var relabeled = question
        relabeled.choices[index].label = typed
        attempts.push(:question(relabeled))
      }
    }

    for attempt in attempts {
      change_if_savable(edit survey, survey.with_replaced(at, attempt) catch _ { continue })
    }
  }

  change_if_savable(edit survey, survey.with_inserted(0, :heading(typed)))
  survey
}

fn change_if_savable(edit survey: Survey, take changed: Survey) {
  if Outline(changed).form_refusal() is none { survey = changed }
}
