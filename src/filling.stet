// What it means for a respondent to keep to the form's rules. Only claims use this.
part of survey

// Whether these could be one respondent's ticks once they've finished. They've ticked a box at each
// multiple-choice question that applies to them, unless it's optional and they left it blank, and
// at no other. They've only ticked several where it says to tick all that apply, and then none that
// stands alone.
pub spec fn is_filled_in(questions: [Question], ticks: Ticks) -> Bool {
  every question in questions { question.is_filled_in(ticks) }
}

pub spec fn Question.is_filled_in(self, ticks: Ticks) -> Bool {
  if @applies(ticks) and not @choices.is_empty() and (@answering is none or ticks.has(@id)) {
    (any at in 0..@choices.size { @is_ticked(at, ticks) }) and every at in 0..@choices.size {
      every other in 0..@choices.size {
        if other != at and @is_ticked(at, ticks) and @is_ticked(other, ticks) {
          @kind is some(:tick_all_that_apply) and not @choices[at].stands_alone
        }
      }
    }
  } else {
    not ticks.has(@id)
  }
}

pub spec fn Question.is_ticked(self, at: Int, ticks: Ticks) -> Bool {
  0 <= at < @choices.size and has_tick(ticks, @id, @choices[at].id)
}

// The exit by which she leaves a question that she's asked.
pub spec fn Question.exit_taken(self, ticks: Ticks) -> Exit {
  if @answering is some(:optional) and @choices.size > 0 and not ticks.has(@id) { return :blank }
  box = @choices.find_where(choice => @is_ticked_alone(choice) and has_tick(ticks, @id, choice.id))
    else return :below
  :beside(box)
}
