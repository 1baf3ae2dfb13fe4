// What a question's conditions mean, in the README's words. Only claims use this. The definitions
// call none of the program's functions, so that they can't share their mistakes.
import ./survey { ChoiceId, Condition, Question, QuestionId, Survey, Ticks }

pub spec fn has_tick(ticks: Ticks, question: QuestionId, choice: ChoiceId) -> Bool {
  ticks.get(question) is some(ticked) and ticked.has(choice)
}

// She has to have answered the question, without ticking a box that's ruled out. If any boxes are
// picked, she has to have ticked one of them, or all if the condition says so.
pub spec fn meets(ticks: Ticks, condition: Condition) -> Bool {
  ticks.has(condition.question)
    and (every choice in condition.ruled_out { not has_tick(ticks, condition.question, choice) })
    and if condition.needs_all {
      every choice in condition.choices { has_tick(ticks, condition.question, choice) }
    } else {
      condition.choices.size == 0
        or any choice in condition.choices { has_tick(ticks, condition.question, choice) }
    }
}

// A question with no groups is for everyone. Otherwise a respondent has to be in some group, by
// meeting each of its conditions.
pub spec fn is_meant_for(question: Question, ticks: Ticks) -> Bool {
  question.audience.size == 0 or any group in question.audience {
    every condition in group.conditions { meets(ticks, condition) }
  }
}

pub spec fn has_condition_on(question: Question, id: QuestionId) -> Bool {
  any group in question.audience {
    any condition in group.conditions { condition.question == id }
  }
}

// Nobody is asked a follow-up without having answered something that it follows up.
pub proof fn skipping_its_deciders_skips_it(question: Question, ticks: Ticks) {
  require not question.audience.is_empty()
  require every id: QuestionId {
    if question.depends_on(id) { not ticks.has(id) }
  }

  claim not question.applies(ticks)
}

// What's proved of every respondent is proved of one who leaves an optional question blank.
pub proof fn a_blank_is_allowed(question: Question, ticks: Ticks) {
  require question.answering is some(:optional) and not ticks.has(question.id)

  claim question.is_filled_in(ticks)
}

// A respondent never needs an answer that she hasn't given yet. Two who gave the same answers above
// a question are both asked it, or neither is.
pub proof fn earlier_answers_settle_it(survey: Survey, at: Size, one: Ticks, other: Ticks) {
  require at < survey.questions().size
  require every above in survey.questions()[..at] { one.get(above.id) == other.get(above.id) }

  claim survey.questions()[at].applies(one) == survey.questions()[at].applies(other)

  prove every id: QuestionId {
    if survey.questions()[at].depends_on(id) { one.get(id) == other.get(id) }
  }
}
