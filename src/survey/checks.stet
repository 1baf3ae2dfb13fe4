// Which lists of items can be a survey, and why any other is refused.
part of survey

// Why a list of items can't be a survey.
pub type Fault =
  | repeated_id(Question)
  | single_choice(Question)
  | repeated_choice(Question)
  // The first question has a condition on the second, which isn't above it.
  | decider_not_above(Question, QuestionId)
  // The first question has a condition on a choice that the second doesn't have.
  | missing_choice(Question, QuestionId)
  // The first question needs several boxes of the second or rules one out, but that takes one tick.
  | decider_takes_one_tick(Question, QuestionId)

// Every list of items comes through here, so no edit and no file can get past these checks.
pub fn Survey.new(take title: Wording, take items: List<Item>) -> Survey {
  claim if succeeds { result.title == title and result.items == items }

  // The question that's blamed really does decide the other, and isn't above it.
  claim if fails Fault(:decider_not_above(question, decider)) {
    question.depends_on(decider) and lacks_above(questions_in(items), question, decider)
  }

  // The title and the headings are never at fault, whatever they say.
  claim if fails Fault(fault) and fault is not :decider_not_above(_, _) {
    not (has_unique_ids(questions_in(items)) and is_consistent(questions_in(items)))
  }

  questions = questions_in(items)
  for at, question in questions {
    invariant is_in_order(questions[..at]) and has_unique_ids(questions[..at])
    invariant every done in 0..at {
      questions[done].is_clear()
        and every earlier in 0..done { questions[done].fits(questions[earlier]) }
    }

    if question.fault_below(questions[..at]) is some(fault) { fail fault }
  }

  Survey { title, items }
}

// Returns the reason why this question can't follow these, if there is one.
fn Question.fault_below(self, above: [Question]) -> Fault? {
  claim if result is none { @can_follow(above) and @is_clear() }
  claim if result is none and has_unique_ids(above) {
    every earlier in above { @fits(earlier) }
  }

  claim if result is some(fault) and fault is not :decider_not_above(_, _) {
    has_id(above, @id) or not @is_clear() or any earlier in above { not @fits(earlier) }
  }

  claim if result is some(:decider_not_above(question, decider)) {
    question == self and @depends_on(decider) and not has_id(above, decider)
  }

  if above.any(earlier => earlier.id == @id) { return :repeated_id(self) }
  if @own_fault() is some(fault) { return fault }
  for group in @audience {
    for condition in group.conditions {
      decider = above.first_where(earlier => earlier.id == condition.question)
        else return :decider_not_above(self, condition.question)

      // No other question has this id, so the decider is the only one that the condition has to
      // fit.
      prove every other in above {
        if has_unique_ids(above) and other.id == condition.question { other == decider }
      }

      if not (decider.offers_all(condition.choices) and decider.offers_all(condition.ruled_out)) {
        return :missing_choice(self, condition.question)
      }

      if condition.is_for_tick_all() and not decider.is_tick_all() {
        return :decider_takes_one_tick(self, condition.question)
      }
    }
  }

  none
}

// Returns what's wrong with this question wherever it stands, if anything is.
fn Question.own_fault(self) -> Fault? {
  claim result is not some(:decider_not_above(_, _))

  if @choices.size == 1 { return :single_choice(self) }
  if has_look_alike_choices(self) { return :repeated_choice(self) }
  none
}

fn Question.offers(self, id: ChoiceId) -> Bool { @choices.any(choice => choice.id == id) }

fn Question.offers_all(self, ids: [ChoiceId]) -> Bool { ids.all(id => @offers(id)) }

fn Condition.is_for_tick_all(self) -> Bool { @needs_all or not @ruled_out.is_empty() }

// Each question has its own id, and comes after every question that decides whether it's asked.
spec fn is_in_order(questions: [Question]) -> Bool {
  every at, question in questions { question.can_follow(questions[..at]) }
}

spec fn Question.can_follow(self, above: [Question]) -> Bool {
  not has_id(above, @id) and every id: QuestionId {
    if @depends_on(id) { has_id(above, id) }
  }
}

// The rules that don't depend on the order, so no move can break them.
spec fn is_consistent(questions: [Question]) -> Bool {
  every question in questions {
    question.is_clear() and every other in questions { question.fits(other) }
  }
}

// Any condition on the other question is on choices that it has, and suits its kind.
spec fn Question.fits(self, other: Question) -> Bool {
  every group in @audience {
    every condition in group.conditions {
      if condition.question == other.id { condition.fits(other) }
    }
  }
}

spec fn Condition.fits(self, decider: Question) -> Bool {
  (every id in @choices {
    any choice in decider.choices { choice.id == id }
  })
    and (every id in @ruled_out {
      any choice in decider.choices { choice.id == id }
    })
    and if decider.kind is none { not @needs_all and @ruled_out.size == 0 }
}

// With `returns`, the proofs don't have to assume that the text functions end.
spec fn Question.is_clear(self) -> Bool { @own_fault() returns _ and @own_fault() is none }

spec fn has_id(questions: [Question], id: QuestionId) -> Bool {
  any question in questions { question.id == id }
}
