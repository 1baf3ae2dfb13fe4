// Puts into words who is asked a question: in a check-back, on paper and in the walk-through, and
// in the outline and the `w` screen.
import ./form { Form }
import ./question_words { quoted_labels }
import ./survey { Condition, Group }

// One line of what a check-back asks. An item of a list has a `bullet`, with its indent.
pub data CheckLine { bullet: Text = "", words: Text }

// What a check-back asks in the walk-through. A sentence follows "Check A: ", so it has no capital.
pub type BriefCheck = sentence(Text) | list(List<CheckLine>)

// Returns what the check-back before this question asks on paper.
pub fn check_lines(form: Form, at: Size) -> List<CheckLine> {
  audience = form.questions[at].audience
  has_clauses = audience.any(group => needs_clauses(group))
  if audience is [group] {
    if not has_clauses {
      return [CheckLine { words: "Did you tick {describe(form, group)}?" }]
    }

    return [CheckLine { words: "Are all of these true?" }] + clauses(form, group, "- ")
  }

  var lines: List<CheckLine> = [CheckLine { words: "Is at least one of these true?" }]
  for group in audience {
    if has_clauses and group.conditions.size > 1 {
      lines.push(CheckLine { bullet: "- ", words: "All of these are true:" })
      lines.append(clauses(form, group, "  * "))
    } else {
      lines.push(CheckLine { bullet: "- ", words: "You ticked {describe(form, group)}." })
    }
  }

  lines
}

// The walk-through puts all of the groups in one sentence if it can, and otherwise lists them as
// the paper does.
pub fn brief_check(form: Form, at: Size) -> BriefCheck {
  audience = form.questions[at].audience
  if needs_list(audience) { return :list(check_lines(form, at)) }
  :sentence("did you tick {audience.map(group => describe(form, group)).join("; or ")}?")
}

// Whether each condition needs a verb of its own. In "without ticking “Car” there, and “Yes” at
// question 2", the “Yes” could be taken for another box that's ruled out.
fn needs_clauses(group: Group) -> Bool { group.conditions.size > 1 and rules_out(group) }

// Whether one sentence could be misread like that. It also could if it went on to another group, so
// only the last may rule a box out.
fn needs_list(audience: [Group]) -> Bool {
  any at, group in audience {
    needs_clauses(group) or (rules_out(group) and at < audience.size - 1)
  }
}

fn rules_out(group: Group) -> Bool {
  group.conditions.any(condition => not condition.ruled_out.is_empty())
}

fn clauses(form: Form, group: Group, bullet: Str) -> List<CheckLine> {
  describe_each(form, group).map(answers => CheckLine { bullet, words: "You ticked {answers}." })
}

// Returns a group's answers, as in: “Yes” at question 1, and “Bus” at question 3. They complete
// "Did you tick" and "You ticked" in a check-back, and "those who ticked" in the outline and the
// `w` screen. Only that last one suits a group that `needs_clauses`, so a check-back lists those.
pub fn describe(form: Form, group: Group) -> Text {
  joint = if needs_clauses(group) { ", and who also ticked " } else { ", and " }
  describe_each(form, group).join(joint)
}

fn describe_each(form: Form, group: Group) -> List<Text> {
  in_order = group.conditions.sorted_by(condition => form.position_of(condition.question))
  in_order.map(condition => describe_condition(form, condition))
}

fn describe_condition(form: Form, condition: Condition) -> Text {
  at = form.position_of(condition.question)
  question = form.questions[at]
  picked = quoted_labels(question, condition.choices)
  ruled_out = quoted_labels(question, condition.ruled_out)

  // There's always a tick to look for, so someone who skipped the question can only say no.
  wanted: Text = if picked.is_empty() {
    "at least one box"
  } else if condition.needs_all {
    "all of {picked.join(" and ")}"
  } else if question.is_tick_all() and picked.size > 1 {
    "any of {picked.join(" or ")}"
  } else {
    picked.join(" or ")
  }

  // "At least one box but not “Car”" could be read as any box besides that one.
  unwanted: Text = match ruled_out {
    [] => ""
    [only] if picked.is_empty() => " without ticking {only} there"
    [only] => " but not {only} there"
    else => " but none of {ruled_out.join(" or ")} there"
  }

  "{wanted} at question {at + 1}{unwanted}"
}
