// What it means for a form's skips to be right. Only claims use this.
import ./exits { ByExit, Exit, has_exit }
import ./skips { Skips, Target }
import ./survey { Question, Ticks, is_filled_in }

// All that a form needs of its skips.
pub spec fn are_right(questions: [Question], all_skips: [Skips]) -> Bool {
  all_skips.size == questions.size
    and asks_what_applies(questions, all_skips)
    and (every at, skips in all_skips { all_go_forward(skips, at, questions.size) })
    and (every at, skips in all_skips { skips_fit(skips, questions, at) })
    and (all_skips.is_empty() or all_skips[0].check_exit is none)
}

// Every respondent answers just the questions that apply to them, in order, and reaches the end.
pub spec fn asks_what_applies(questions: [Question], all_skips: [Skips]) -> Bool {
  every ticks: Ticks {
    if is_filled_in(questions, ticks) {
      follow(questions, all_skips, ticks).asked == applying(questions, ticks, questions.size)
        and follow(questions, all_skips, ticks).target == :end
    }
  }
}

pub spec fn is_forward(target: Target, from: Int, question_count: Int) -> Bool {
  match target {
    :question(at) | :check(at) => from < at < question_count
    :end => true
  }
}

pub spec fn all_go_forward(skips: Skips, from: Int, question_count: Int) -> Bool {
  (if skips.check_exit is some(target) { is_forward(target, from, question_count) })
    and every exit: Exit {
      if skips.exits.get(exit) is some(target) { is_forward(target, from, question_count) }
    }
}

// Whether there's a value for each exit that the question has, and for no other.
pub spec fn has_exits_of<T: Plain>(by_exit: ByExit<T>, question: Question) -> Bool {
  by_exit.beside.size == question.choices.size
    and every exit: Exit { (by_exit.get(exit) is not none) == has_exit(question, exit) }
}

// The question has just its own exits, and nobody is asked a question that's flagged as never
// asked.
pub spec fn skips_fit(skips: Skips, questions: [Question], at: Int) -> Bool {
  0 <= at < questions.size and has_exits_of(skips.exits, questions[at]) and every ticks: Ticks {
    if skips.is_never_asked and is_filled_in(questions, ticks) { not questions[at].applies(ticks) }
  }
}

// The questions that a respondent has answered, and where they've been told to go. That's none if
// they were sent to something that isn't there.
pub spec data Progress { asked: List<Int>, target: Target? }

// Reads down the form as far as these skips go, as a respondent who obeys them would.
pub spec fn follow(questions: [Question], all_skips: [Skips], ticks: Ticks) -> Progress {
  skips = all_skips.last() else return Progress {
    asked: [],
    target: if questions.is_empty() { :end } else { :question(0) },
  }

  at = all_skips.size - 1
  before = follow(questions, all_skips[..at], ticks)
  question = questions.get(at) else return before
  is_at_check = before.target is some(:check(place)) and place == at
  is_at_question = before.target is some(:question(place)) and place == at
  if is_at_question or (is_at_check and skips.check_exit is not none and question.applies(ticks)) {
    Progress { asked: before.asked + [at], target: skips.exits.get(question.exit_taken(ticks)) }
  } else if is_at_check {
    Progress { asked: before.asked, target: skips.check_exit }
  } else {
    before
  }
}

// The questions before `end` that apply to a respondent.
pub spec fn applying(questions: [Question], ticks: Ticks, end: Int) -> [Int] {
  claim every at in result { 0 <= at < questions.size and questions[at].applies(ticks) }

  if end <= 0 or end > questions.size { return [] }
  before = applying(questions, ticks, end - 1)
  if questions[end - 1].applies(ticks) { before + [end - 1] } else { before }
}
