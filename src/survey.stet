// A survey as its designer records it: headings and questions in order, and who should answer each
// question. It has no numbers and no go-tos, since those are derived.
part proofs/survey

import json { Json }
import ./exits { Exit }
import ./meaning { has_condition_on, has_tick, is_meant_for }
import ./moving { Swap }
import ./question_words { has_look_alike_choices }
import ./wording { Wording }

// Ids stay the same when a question is moved or reworded. A ChoiceId is unique within its question.
pub type QuestionId = distinct Int
pub type ChoiceId = distinct Int

// A choice that stands alone, such as "None of these", can't be ticked along with another.
pub data Choice { id: ChoiceId, label: Wording, stands_alone: Bool = false }

pub Choice is Json { omits_defaults = true }

pub type Kind = tick_all_that_apply
pub type Answering = optional

// A respondent meets this if they ticked any of `choices`, or all of them if it `needs_all`, and
// none that's ruled out. With no `choices`, any other answer will do. Someone who skipped the
// question, or left it blank, doesn't meet it.
pub data Condition {
  question: QuestionId,
  choices: List<ChoiceId>,
  needs_all: Bool = false,
  ruled_out: List<ChoiceId> = [],
}
  where not (choices.is_empty() and ruled_out.is_empty()), "needs a choice",
    not needs_all or choices.any(id => id != choices[0]),
    "can only need all of two or more choices",
    not ruled_out.any(id => choices.has(id)), "can't both pick a choice and rule it out"

pub Condition is Json { omits_defaults = true }

// The respondents who meet all of these conditions.
pub data Group { conditions: List<Condition> }
  where not conditions.is_empty(), "needs a condition",
    is_one_for_each_question(conditions), "can't have two conditions on one question"

// A question with no choices has a written answer. It's asked of everyone who is in any group of
// its audience, or of everyone if there are no groups.
pub data Question {
  id: QuestionId,
  wording: Wording,
  // This is none for one tick or a written answer, and is then left out of the file.
  kind: Kind? = none,
  // This is none if an answer is needed, and is then left out of the file too.
  answering: Answering? = none,
  choices: List<Choice> = [],
  audience: List<Group> = [],
}
  where has_distinct_ids(choices), "can't have two choices with one id",
    kind is none or not choices.is_empty(), "needs choices to tick",
    kind is not none or choices.all(choice => not choice.stands_alone),
    "can't have a choice that stands alone unless it's tick_all_that_apply"

// A section is a heading and the questions between it and the next heading.
pub type Item = heading(Wording) | question(Question)

pub Item is Json

// The boxes that one respondent ticked at each multiple-choice question that they were asked. One
// that they left blank isn't in it.
pub type Ticks = Map<QuestionId, List<ChoiceId>>

// Why a list of items can't be a survey.
pub type Fault =
  | repeated_id(Question)
  | single_choice(Question)
  | repeated_choice(Question)
  // The first question has a condition on the second, which isn't above it.
  | decider_not_above(Question, QuestionId)
  // The first question has a condition on a choice that the second doesn't have.
  | missing_choice(Question, QuestionId)
  // The first question needs several boxes of the second or rules one out, but that takes one tick.
  | decider_takes_one_tick(Question, QuestionId)

pub type Direction = up | down

// There's nothing on that side for the item to change places with.
pub data NowhereToGo {}

pub type Survey { pub readonly title: Wording, pub readonly items: List<Item> }
  claim is_in_order(questions_in(@items)) and is_consistent(questions_in(@items))

// Each question has its own id, and comes after every question that decides whether it's asked.
spec fn is_in_order(questions: [Question]) -> Bool {
  every at, question in questions { question.can_follow(questions[..at]) }
}

spec fn Question.can_follow(self, above: [Question]) -> Bool {
  not has_id(above, @id) and every id: QuestionId {
    if @depends_on(id) { has_id(above, id) }
  }
}

// The rules that don't depend on the order, so no move can break them.
spec fn is_consistent(questions: [Question]) -> Bool {
  every question in questions {
    question.is_clear() and every other in questions { question.fits(other) }
  }
}

// Any condition on the other question is on choices that it has, and suits its kind.
spec fn Question.fits(self, other: Question) -> Bool {
  every group in @audience {
    every condition in group.conditions {
      if condition.question == other.id { condition.fits(other) }
    }
  }
}

spec fn Condition.fits(self, decider: Question) -> Bool {
  (every id in @choices {
    any choice in decider.choices { choice.id == id }
  })
    and (every id in @ruled_out {
      any choice in decider.choices { choice.id == id }
    })
    and if decider.kind is none { not @needs_all and @ruled_out.size == 0 }
}

// With `returns`, the proofs don't have to assume that the text functions end.
spec fn Question.is_clear(self) -> Bool { @own_fault() returns _ and @own_fault() is none }

spec fn has_id(questions: [Question], id: QuestionId) -> Bool {
  any question in questions { question.id == id }
}

fn is_one_for_each_question(conditions: [Condition]) -> Bool {
  Set.of(conditions.map(condition => condition.question)).size == conditions.size
}

fn has_distinct_ids(choices: [Choice]) -> Bool {
  every later in 0..choices.size {
    every earlier in 0..later { choices[earlier].id != choices[later].id }
  }
}

pub fn Condition.is_met(self, ticks: Ticks) -> Bool {
  ticked = ticks.get(@question) else return false
  if @ruled_out.any(id => ticked.has(id)) { return false }
  if @needs_all { return @choices.all(id => ticked.has(id)) }
  @choices.is_empty() or @choices.any(id => ticked.has(id))
}

fn Condition.is_for_tick_all(self) -> Bool { @needs_all or not @ruled_out.is_empty() }

pub fn Group.includes(self, ticks: Ticks) -> Bool {
  @conditions.all(condition => condition.is_met(ticks))
}

pub fn Question.applies(self, ticks: Ticks) -> Bool {
  claim result == is_meant_for(self, ticks)

  @audience.is_empty() or @audience.any(group => group.includes(ticks))
}

// Whether these could be one respondent's ticks once they've finished. They've ticked a box at each
// multiple-choice question that applies to them, unless it's optional and they left it blank, and
// at no other. They've only ticked several where it says to tick all that apply, and then none that
// stands alone.
pub spec fn is_filled_in(questions: [Question], ticks: Ticks) -> Bool {
  every question in questions { question.is_filled_in(ticks) }
}

pub spec fn Question.is_filled_in(self, ticks: Ticks) -> Bool {
  if @applies(ticks) and not @choices.is_empty() and (@answering is none or ticks.has(@id)) {
    (any at in 0..@choices.size { @is_ticked(at, ticks) }) and every at in 0..@choices.size {
      every other in 0..@choices.size {
        if other != at and @is_ticked(at, ticks) and @is_ticked(other, ticks) {
          @kind is some(:tick_all_that_apply) and not @choices[at].stands_alone
        }
      }
    }
  } else {
    not ticks.has(@id)
  }
}

pub spec fn Question.is_ticked(self, at: Int, ticks: Ticks) -> Bool {
  0 <= at < @choices.size and has_tick(ticks, @id, @choices[at].id)
}

pub fn Question.is_tick_all(self) -> Bool { @kind is some(:tick_all_that_apply) }

pub fn Question.is_optional(self) -> Bool { @answering is some(:optional) }

// Whether someone who ticks this choice ticks no other.
pub fn Question.is_ticked_alone(self, choice: Choice) -> Bool {
  choice.stands_alone or not @is_tick_all()
}

pub spec fn Question.exit_taken(self, ticks: Ticks) -> Exit {
  if @answering is some(:optional) and @choices.size > 0 and not ticks.has(@id) { return :blank }
  box = @choices.find_where(choice => @is_ticked_alone(choice) and has_tick(ticks, @id, choice.id))
    else return :below
  :beside(box)
}

pub fn Question.depends_on(self, id: QuestionId) -> Bool {
  claim result == has_condition_on(self, id)

  @audience.any(group => group.conditions.any(condition => condition.question == id))
}

pub fn Question.offers(self, id: ChoiceId) -> Bool { @choices.any(choice => choice.id == id) }

fn Question.offers_all(self, ids: [ChoiceId]) -> Bool { ids.all(id => @offers(id)) }

// Returns what's wrong with this question wherever it stands, if anything is.
fn Question.own_fault(self) -> Fault? {
  claim result is not some(:decider_not_above(_, _))

  if @choices.size == 1 { return :single_choice(self) }
  if has_look_alike_choices(self) { return :repeated_choice(self) }
  none
}

// Returns the reason why this question can't follow these, if there is one.
fn Question.fault_below(self, above: [Question]) -> Fault? {
  claim if result is none { @can_follow(above) and @is_clear() }
  claim if result is none and has_unique_ids(above) {
    every earlier in above { @fits(earlier) }
  }

  claim if result is some(fault) and fault is not :decider_not_above(_, _) {
    has_id(above, @id) or not @is_clear() or any earlier in above { not @fits(earlier) }
  }

  claim if result is some(:decider_not_above(question, decider)) {
    question == self and @depends_on(decider) and not has_id(above, decider)
  }

  if above.any(earlier => earlier.id == @id) { return :repeated_id(self) }
  if @own_fault() is some(fault) { return fault }
  for group in @audience {
    for condition in group.conditions {
      decider = above.first_where(earlier => earlier.id == condition.question)
        else return :decider_not_above(self, condition.question)

      // No other question has this id, so the decider is the only one that the condition has to
      // fit.
      prove every other in above {
        if has_unique_ids(above) and other.id == condition.question { other == decider }
      }

      if not (decider.offers_all(condition.choices) and decider.offers_all(condition.ruled_out)) {
        return :missing_choice(self, condition.question)
      }

      if condition.is_for_tick_all() and not decider.is_tick_all() {
        return :decider_takes_one_tick(self, condition.question)
      }
    }
  }

  none
}

fn questions_in(items: [Item]) -> List<Question> {
  claim result.map(question => Item.question(question))
    == items.filter(item => item is :question(_))

  items.filter_map(item => if item is :question(question) { question } else { none })
}

// Every list of items comes through here, so no edit and no file can get past these checks.
pub fn Survey.new(take title: Wording, take items: List<Item>) -> Survey {
  claim if succeeds { result.title == title and result.items == items }

  // The question that's blamed really does decide the other, and isn't above it.
  claim if fails Fault(:decider_not_above(question, decider)) {
    question.depends_on(decider) and lacks_above(questions_in(items), question, decider)
  }

  // The title and the headings are never at fault, whatever they say.
  claim if fails Fault(fault) and fault is not :decider_not_above(_, _) {
    not (has_unique_ids(questions_in(items)) and is_consistent(questions_in(items)))
  }

  questions = questions_in(items)
  for at, question in questions {
    invariant is_in_order(questions[..at]) and has_unique_ids(questions[..at])
    invariant every done in 0..at {
      questions[done].is_clear()
        and every earlier in 0..done { questions[done].fits(questions[earlier]) }
    }

    if question.fault_below(questions[..at]) is some(fault) { fail fault }
  }

  Survey { title, items }
}

pub fn Survey.blank() -> Survey {
  Survey("Untitled survey", []) catch _ { panic("there's nothing in it to be at fault") }
}

// Question 1 is at position 0.
pub fn Survey.questions(self) -> List<Question> { questions_in(@items) }

// Each edit returns a new survey, so one that's refused has changed nothing.
pub fn Survey.with_title(self, take title: Wording) -> Survey { Survey { title, items: @items } }

pub fn Survey.with_inserted(self, at: Size, take item: Item) -> Survey {
  require at <= @items.size
  claim if succeeds {
    result.title == @title and result.items == @items[..at] + [item] + @items[at..]
  }

  var items = @items
  items.insert(at, item)
  Survey(@title, items)
}

pub fn Survey.with_replaced(self, at: Size, take item: Item) -> Survey {
  require at < @items.size
  claim if succeeds {
    result.title == @title and result.items == @items.with_item_at(at, item)
  }

  var items = @items
  items[at] = item
  Survey(@title, items)
}

// Removing a heading leaves its questions, which join the section above.
pub fn Survey.without(self, at: Size) -> Survey {
  require at < @items.size
  claim if succeeds {
    result.title == @title and result.items == @items.without(at)
  }

  Survey(@title, @items[..at] + @items[at + 1..])
}

// Moves a question past the next item, or a whole section past the next section. Also returns the
// item's new position.
pub fn Survey.with_moved(self, at: Size, direction: Direction) -> (Survey, Size) {
  require at < @items.size

  // A move keeps every question as it was, along with who should answer it.
  claim if succeeds { is_permutation(result.0.items, @items) }
  claim if succeeds { result.0.items.get(result.1) == @items[at] }

  // It's the move that was asked for, and it's only refused for good reason.
  claim fails NowhereToGo == every swap: Swap { not swap.is_move(@items, at, direction) }
  claim every swap: Swap {
    if swap.is_move(@items, at, direction) {
      if swap.lifts_a_follow_up(@items) {
        fails Fault(:decider_not_above(question, decider)) and swap.lifts(@items, question, decider)
      } else {
        succeeds and result.0.items == swap.applied_to(@items) and result.0.title == @title
      }
    }
  }

  end = if @items[at] is :heading(_) { @section_end(at) } else { at + 1 }
  match direction {
    :up => {
      start = @neighbor_start(at) else fail NowhereToGo {}
      (@with_swapped(start, at, end), start)
    }
    :down => {
      if end == @items.size { fail NowhereToGo {} }
      neighbor_end = if @items[at] is :heading(_) { @section_end(end) } else { end + 1 }
      (@with_swapped(at, end, neighbor_end), at + neighbor_end - end)
    }
  }
}

fn Survey.section_end(self, heading: Size) -> Size {
  require heading < @items.size

  length = @items[heading + 1..].find_where(item => item is :heading(_)) else return @items.size
  heading + 1 + length
}

// A section can't pass the questions that come before the first heading, since they would join it.
fn Survey.neighbor_start(self, at: Size) -> Size? {
  require at < @items.size

  if @items[at] is :heading(_) {
    return @items[..at].find_last_where(item => item is :heading(_))
  }

  Size.of(at - 1)
}

// The items in start..middle change places with those in middle..end.
fn Survey.with_swapped(self, start: Size, middle: Size, end: Size) -> Survey {
  require start <= middle <= end <= @items.size
  spec swap = Swap { start, middle, end }
  claim if succeeds {
    result.items == swap.applied_to(@items) and result.title == @title
  }

  claim if succeeds { not swap.lifts_a_follow_up(@items) }
  claim if fails Fault(fault) {
    fault is :decider_not_above(question, decider) and swap.lifts(@items, question, decider)
  }

  proof swapping_items(@items, swap)
  Survey(@title, @items[..start] + @items[middle..end] + @items[start..middle] + @items[end..])
}
