// Why a move is refused just when it would put a question above its decider.
part of survey

spec fn has_unique_ids(questions: [Question]) -> Bool {
  every later in 0..questions.size {
    every earlier in 0..later { questions[earlier].id != questions[later].id }
  }
}

// Whether the question is in the list, with nothing above it that has this id.
spec fn lacks_above(questions: [Question], question: Question, id: QuestionId) -> Bool {
  any at in 0..questions.size {
    questions[at] == question and not has_id(questions[..at], id)
  }
}

proof fn order_makes_ids_unique(questions: [Question]) {
  require is_in_order(questions)

  claim has_unique_ids(questions)
}

proof fn deciders_are_above(questions: [Question], at: Int, other: Int) {
  require is_in_order(questions) and 0 <= at <= other < questions.size

  claim not questions[at].depends_on(questions[other].id)

  order_makes_ids_unique(questions)
}

proof fn fitting_those_above_is_enough(questions: [Question]) {
  require is_in_order(questions)
  require every at in 0..questions.size {
    questions[at].is_clear() and every earlier in 0..at { questions[at].fits(questions[earlier]) }
  }

  claim is_consistent(questions)

  prove every at in 0..questions.size {
    every other in at..questions.size { questions[at].fits(questions[other]) }
  } by {
    deciders_are_above(questions, at, other)
  }
}

proof fn swapping(above: [Question], upper: [Question], lower: [Question], below: [Question]) {
  spec before = above + upper + lower + below
  spec after = above + lower + upper + below

  require is_in_order(before) and is_consistent(before)

  claim has_unique_ids(after)
  claim is_consistent(after)
  claim every question: Question, id: QuestionId {
    if question.depends_on(id) and lacks_above(after, question, id) {
      lower.has(question) and has_id(upper, id)
    }
  }

  claim every question in lower {
    every passed in upper {
      if question.depends_on(passed.id) { not is_in_order(after) }
    }
  }

  order_makes_ids_unique(before)
}

proof fn swapping_items(items: List<Item>, swap: Swap) {
  require swap.start <= swap.middle <= swap.end <= items.size
  require is_in_order(questions_in(items)) and is_consistent(questions_in(items))

  spec after = questions_in(swap.applied_to(items))
  claim has_unique_ids(after) and is_consistent(after)
  claim every question: Question, id: QuestionId {
    if question.depends_on(id) and lacks_above(after, question, id) {
      swap.lifts(items, question, id)
    }
  }

  claim if swap.lifts_a_follow_up(items) { not is_in_order(after) }

  spec above = questions_in(items[..swap.start])
  spec upper = questions_in(items[swap.start..swap.middle])
  spec lower = questions_in(items[swap.middle..swap.end])
  spec below = questions_in(items[swap.end..])
  prove items
    == items[..swap.start]
      + items[swap.start..swap.middle]
      + items[swap.middle..swap.end]
      + items[swap.end..]
  prove questions_in(items) == above + upper + lower + below
  prove after == above + lower + upper + below
  swapping(above, upper, lower, below)
  prove every question: Question, decider: QuestionId {
    if swap.lifts(items, question, decider) { not is_in_order(after) }
  } by {
    prove lower.has(question)
    prove has_id(upper, decider)
    prove question.depends_on(decider)
  }
}
