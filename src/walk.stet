// An invented respondent's way through the form. It follows the skips just as a real one would, so
// that the designer sees what the paper does, and not only what she meant.
import ./exits { Exit, exit_after }
import ./form { Form }
import ./skips { Target }
import ./survey { Ticks }

// `at` is a question's position.
pub type Step = answered(Answered) | checked(Checked)
pub data Answered { at: Size, ticked: List<Size>, exit: Exit, is_blank: Bool = false }
pub data Checked { at: Size, applies: Bool, target: Target }

// Each method has to be given the form that the walk began with.
pub type Walk {
  // The question that's waiting for an answer, or none at the end.
  pub readonly current: Size?,
  pub readonly trail: List<Step> = [],
  ticks: Ticks = Map(),
}

pub fn Walk.new(form: Form) -> Walk {
  Walk { current: if form.questions.is_empty() { none } else { 0 } }
}

// `ticked` has the positions of the choices, and is empty for a written answer.
pub fn Walk.answer(edit self, form: Form, take ticked: List<Size>) {
  at = @current else panic("only a question can be answered")
  question = form.questions[at]
  if not ticked.is_empty() {
    @ticks[question.id] = ticked.map(box => question.choices[box].id)
  }

  @go_on(form, Answered { at, exit: exit_after(question, ticked), ticked })
}

pub fn Walk.leave_blank(edit self, form: Form) {
  at = @current else panic("only a question can be left blank")
  question = form.questions[at]
  if not question.is_optional() { panic("only an optional question can be left blank") }
  @go_on(form, Answered { at, ticked: [], exit: exit_after(question, []), is_blank: true })
}

fn Walk.go_on(edit self, form: Form, take answered: Answered) {
  var target =
    form.skips[answered.at].exits.get(answered.exit) else panic("every answer has an exit")
  @trail.push(:answered(answered))
  while target is :check(checked) {
    applies = form.questions[checked].applies(@ticks)
    exit_if_not =
      form.skips[checked].check_exit else panic("a go-to names a check-back that exists")
    next = if applies { Target.question(checked) } else { exit_if_not }
    @trail.push(:checked(Checked { at: checked, applies, target: next }))
    target = next
  }

  @current = if target is :question(next) { next } else { none }
}

// Takes back the last answer, and returns what was ticked.
pub fn Walk.go_back(edit self, form: Form) -> List<Size>? {
  loop {
    :answered(last) = (try @trail.pop()) else continue
    _ = @ticks.swap_remove(form.questions[last.at].id)
    @current = last.at
    return last.ticked
  }
}

// Returns the positions of the questions that have been answered or left blank.
pub fn Walk.asked(self) -> List<Size> {
  @trail.filter_map(step => if step is :answered(answered) { answered.at } else { none })
}
