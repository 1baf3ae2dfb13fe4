// A survey with its numbers and skips, and the words for those that the screen and the paper share.
part reading, proofs/reading

import ./following { all_go_forward, applying, asks_what_applies, follow, skips_fit }
import ./meaning { is_meant_for }
import ./skips { Skips, Target, count_checks }
import ./survey { Condition, Group, Question, QuestionId, Survey, Ticks, is_filled_in }

// `questions` and `skips` have the same positions, and position 0 is question 1.
pub type Form {
  pub readonly survey: Survey,
  pub readonly questions: List<Question>,
  pub readonly skips: List<Skips>,
}
  claim @questions == @survey.questions() and @skips.size == @questions.size
  claim asks_what_applies(@questions, @skips)
  claim every at, skips in @skips { all_go_forward(skips, at, @questions.size) }
  claim every at, skips in @skips { skips_fit(skips, @questions, at) }
  claim @skips.is_empty() or @skips[0].check_exit is none

pub fn Form.new(take survey: Survey) -> Form {
  claim result.survey == survey

  questions = survey.questions()
  Form { survey, skips: skips.derive(questions), questions }
}

pub fn Form.position_of(self, id: QuestionId) -> Size {
  @questions.find_where(question => question.id == id) else panic("the id is from this survey")
}

pub fn Form.check_count(self) -> Size { count_checks(@skips) }

// Returns the go-to that's printed at one of a question's exits. There's none if no respondent ever
// leaves there, or if she would get there by reading on. But she can't read on past a go-to that's
// below the boxes.
pub fn Form.go_to(self, at: Size, exit: Size) -> Target? {
  require at < @questions.size
  claim never panics
  claim terminates

  question = @questions[at]
  target = try @skips[at].exits.get(exit)
  if @skips[at].is_never_asked { return none }
  if question.choices.get(exit) is some(choice) and not question.is_ticked_alone(choice) {
    return none
  }

  next = @printed_after(at)
  exits_below = @skips[at].exits[question.choices.size..]
  if target == next and exits_below.all(below => below == next) { none } else { target }
}

// Returns the go-to for a written answer, or for all who tick boxes that don't stand alone.
pub fn Form.go_to_below(self, at: Size) -> Target? {
  require at < @questions.size
  claim never panics
  claim terminates

  question = @questions[at]
  if question.has_exit_below() { @go_to(at, question.choices.size) } else { none }
}

// Returns the go-to for those who leave an optional question's boxes blank.
pub fn Form.go_to_if_blank(self, at: Size) -> Target? {
  require at < @questions.size
  claim never panics
  claim terminates

  question = @questions[at]
  if question.has_exit_if_blank() { @go_to(at, question.exit_if_blank()) } else { none }
}

fn Form.printed_after(self, at: Size) -> Target {
  next = @skips.get(at + 1) else return :end
  if next.check_exit is none { :question(at + 1) } else { :check(at + 1) }
}

// Check-backs have letters, so that nobody takes one for the question with the same number.
pub fn Form.check_letter(self, at: Size) -> Text { letters(count_checks(@skips[..at])) }

// A to Z, and then AA, AB and so on.
fn letters(position: Size) -> Text {
  claim number_spelled(result) == position + 1

  last = "{Char(u8('A' + position % 26))}"
  if position < 26 { last } else { letters(position / 26 - 1) + last }
}

// Reads letters back, with A as 1 and AA as 27.
spec fn number_spelled(text: [u8]) -> Int {
  last = text.last() else return 0
  26 * number_spelled(text[..text.size - 1]) + last - 'A' + 1
}

// Returns what follows "go to".
pub fn Form.name_of(self, target: Target) -> Text {
  match target {
    :question(at) => "question {at + 1}"
    :check(at) => "check {@check_letter(at)}"
    :end => "the end"
  }
}

// One line of what a check-back asks. An item of a list has a `bullet`, with its indent.
pub data CheckLine { bullet: Text = "", words: Text }

pub fn Form.check_lines(self, at: Size) -> List<CheckLine> {
  audience = @questions[at].audience
  has_clauses = audience.any(group => needs_clauses(group))
  if audience is [group] {
    if not has_clauses {
      return [CheckLine { words: "Did you tick {@describe(group)}?" }]
    }

    return [CheckLine { words: "Are all of these true?" }] + @clauses(group, "- ")
  }

  var lines: List<CheckLine> = [CheckLine { words: "Is at least one of these true?" }]
  for group in audience {
    if has_clauses and group.conditions.size > 1 {
      lines.push(CheckLine { bullet: "- ", words: "All of these are true:" })
      lines.append(@clauses(group, "  * "))
    } else {
      lines.push(CheckLine { bullet: "- ", words: "You ticked {@describe(group)}." })
    }
  }

  lines
}

// Whether each condition needs a verb of its own. In "without ticking “Car” there, and “Yes” at
// question 2", the “Yes” could be taken for another box that's ruled out.
pub fn needs_clauses(group: Group) -> Bool { group.conditions.size > 1 and group.rules_out() }

fn Form.clauses(self, group: Group, bullet: Str) -> List<CheckLine> {
  @describe_each(group).map(answers => CheckLine { bullet, words: "You ticked {answers}." })
}

// Returns what follows "those who ticked", as in: “Yes” at question 1, and “Bus” at question 3.
pub fn Form.describe(self, group: Group) -> Text {
  @describe_each(group).join(if needs_clauses(group) { ", and who also ticked " } else { ", and " })
}

fn Form.describe_each(self, group: Group) -> List<Text> {
  in_order = group.conditions.sorted_by(condition => @position_of(condition.question))
  in_order.map(condition => @describe_condition(condition))
}

fn Form.describe_condition(self, condition: Condition) -> Text {
  at = @position_of(condition.question)
  question = @questions[at]
  picked = question.quoted_labels(condition.choices)
  ruled_out = question.quoted_labels(condition.ruled_out)

  // There's always a tick to look for, so someone who skipped the question can only say no.
  wanted: Text = if picked.is_empty() {
    "at least one box"
  } else if condition.needs_all {
    "all of {picked.join(" and ")}"
  } else if question.is_tick_all() and picked.size > 1 {
    "any of {picked.join(" or ")}"
  } else {
    picked.join(" or ")
  }

  // "At least one box but not “Car”" could be read as any box besides that one.
  unwanted: Text = match ruled_out {
    [] => ""
    [only] if picked.is_empty() => " without ticking {only} there"
    [only] => " but not {only} there"
    else => " but none of {ruled_out.join(" or ")} there"
  }

  "{wanted} at question {at + 1}{unwanted}"
}

expect [0, 25, 26, 27, 701, 702].map(position => letters(position)).join(" ") == "A Z AA AB ZZ AAA"
