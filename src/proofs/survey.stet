// Why a move is refused just when it would put a question above its decider.
part of survey

spec fn has_unique_ids(questions: [Question]) -> Bool {
  every later in 0..questions.size {
    every earlier in 0..later { questions[earlier].id != questions[later].id }
  }
}

// Whether the question is in the list, with nothing above it that has this id.
spec fn lacks_above(questions: [Question], question: Question, id: QuestionId) -> Bool {
  any at in 0..questions.size {
    questions[at] == question and not has_id(questions[..at], id)
  }
}

proof fn swapping(above: [Question], upper: [Question], lower: [Question], below: [Question]) {
  spec before = above + upper + lower + below
  spec after = above + lower + upper + below

  require is_in_order(before) and is_consistent(before)

  claim has_unique_ids(after)
  claim is_consistent(after)
  claim every question: Question, id: QuestionId {
    if question.depends_on(id) and lacks_above(after, question, id) {
      lower.has(question) and has_id(upper, id)
    }
  }

  claim every question in lower {
    every passed in upper {
      if question.depends_on(passed.id) { not is_in_order(after) }
    }
  }
}

proof fn swapping_items(items: List<Item>, swap: Swap) {
  require swap.start <= swap.middle <= swap.end <= items.size
  require is_in_order(questions_in(items)) and is_consistent(questions_in(items))

  spec after = questions_in(swap.applied_to(items))
  claim has_unique_ids(after) and is_consistent(after)
  claim every question: Question, id: QuestionId {
    if question.depends_on(id) and lacks_above(after, question, id) {
      swap.lifts(items, question, id)
    }
  }

  claim if swap.lifts_a_follow_up(items) { not is_in_order(after) }

  spec above = questions_in(items[..swap.start])
  spec upper = questions_in(items[swap.start..swap.middle])
  spec lower = questions_in(items[swap.middle..swap.end])
  spec below = questions_in(items[swap.end..])
  prove questions_in(items) == above + upper + lower + below
  prove after == above + lower + upper + below
  swapping(above, upper, lower, below)
}
