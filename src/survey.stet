// A survey as its designer records it: headings and questions in order, and who should answer each
// question. It has no numbers and no go-tos, since those are derived.
//
// This file has the data. The parts in survey/ check it, edit it and move its items.
part survey/checks, survey/edits, survey/moves, filling, proofs/survey

import json { Json }
import ./exits { Exit }
import ./meaning { has_condition_on, has_tick, is_meant_for }
import ./moving { Swap }
import ./question_words { has_look_alike_choices }
import ./wording { Wording }

// Ids stay the same when a question is moved or reworded. A ChoiceId is unique within its question.
pub type QuestionId = distinct Int
pub type ChoiceId = distinct Int

// A choice that stands alone, such as "None of these", can't be ticked along with another.
pub data Choice { id: ChoiceId, label: Wording, stands_alone: Bool = false }

pub Choice is Json { omits_defaults = true }

pub type Kind = tick_all_that_apply
pub type Answering = optional

// A respondent meets this if they ticked any of `choices`, or all of them if it `needs_all`, and
// none that's ruled out. With no `choices`, any other answer will do. Someone who skipped the
// question, or left it blank, doesn't meet it.
pub data Condition {
  question: QuestionId,
  choices: List<ChoiceId>,
  needs_all: Bool = false,
  ruled_out: List<ChoiceId> = [],
}
  where not (choices.is_empty() and ruled_out.is_empty()), "needs a choice",
    not needs_all or choices.any(id => id != choices[0]),
    "can only need all of two or more choices",
    not ruled_out.any(id => choices.has(id)), "can't both pick a choice and rule it out"

pub Condition is Json { omits_defaults = true }

// The respondents who meet all of these conditions.
pub data Group { conditions: List<Condition> }
  where not conditions.is_empty(), "needs a condition",
    is_one_for_each_question(conditions), "can't have two conditions on one question"

fn is_one_for_each_question(conditions: [Condition]) -> Bool {
  Set.of(conditions.map(condition => condition.question)).size == conditions.size
}

// A question with no choices has a written answer. It's asked of everyone who is in any group of
// its audience, or of everyone if there are no groups.
pub data Question {
  id: QuestionId,
  wording: Wording,
  // This is none for one tick or a written answer, and is then left out of the file.
  kind: Kind? = none,
  // This is none if an answer is needed, and is then left out of the file too.
  answering: Answering? = none,
  choices: List<Choice> = [],
  audience: List<Group> = [],
}
  where has_distinct_ids(choices), "can't have two choices with one id",
    kind is none or not choices.is_empty(), "needs choices to tick",
    kind is not none or choices.all(choice => not choice.stands_alone),
    "can't have a choice that stands alone unless it's tick_all_that_apply"

fn has_distinct_ids(choices: [Choice]) -> Bool {
  every later in 0..choices.size {
    every earlier in 0..later { choices[earlier].id != choices[later].id }
  }
}

// A section is a heading and the questions between it and the next heading.
pub type Item = heading(Wording) | question(Question)

pub Item is Json

// The boxes that one respondent ticked at each multiple-choice question that they were asked. One
// that they left blank isn't in it.
pub type Ticks = Map<QuestionId, List<ChoiceId>>

pub fn Condition.is_met(self, ticks: Ticks) -> Bool {
  ticked = ticks.get(@question) else return false
  if @ruled_out.any(id => ticked.has(id)) { return false }
  if @needs_all { return @choices.all(id => ticked.has(id)) }
  @choices.is_empty() or @choices.any(id => ticked.has(id))
}

pub fn Group.includes(self, ticks: Ticks) -> Bool {
  @conditions.all(condition => condition.is_met(ticks))
}

pub fn Question.applies(self, ticks: Ticks) -> Bool {
  claim result == is_meant_for(self, ticks)

  @audience.is_empty() or @audience.any(group => group.includes(ticks))
}

pub fn Question.is_tick_all(self) -> Bool { @kind is some(:tick_all_that_apply) }

pub fn Question.is_optional(self) -> Bool { @answering is some(:optional) }

// Whether someone who ticks this choice ticks no other.
pub fn Question.is_ticked_alone(self, choice: Choice) -> Bool {
  choice.stands_alone or not @is_tick_all()
}

pub fn Question.depends_on(self, id: QuestionId) -> Bool {
  claim result == has_condition_on(self, id)

  @audience.any(group => group.conditions.any(condition => condition.question == id))
}

// Its items have passed the checks in survey/checks.stet.
pub type Survey { pub readonly title: Wording, pub readonly items: List<Item> }
  claim is_in_order(questions_in(@items)) and is_consistent(questions_in(@items))

fn questions_in(items: [Item]) -> List<Question> {
  claim result.map(question => Item.question(question))
    == items.filter(item => item is :question(_))

  items.filter_map(item => if item is :question(question) { question } else { none })
}

pub fn Survey.blank() -> Survey {
  Survey("Untitled survey", []) catch _ { panic("there's nothing in it to be at fault") }
}

// Question 1 is at position 0.
pub fn Survey.questions(self) -> List<Question> { questions_in(@items) }
