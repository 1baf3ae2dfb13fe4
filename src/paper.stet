// Lays a form out as plain text, for printing.
import unicode
import ./audience_words { check_lines }
import ./exits { exit_after }
import ./form { Form }
import ./paragraphs { page_width, paragraph, paragraph_ending_by }
import ./question_words { notes_of, printed, quoted }
import ./skips { Target }
import ./survey { Question }

const margin = "     "
const box = "     [ ] "

const instructions =
  "Answer the questions in order, unless an arrow at your answer says where to go next. "
    + "Where there are boxes, tick just one."

const instructions_with_tick_all =
  "Answer the questions in order, unless an arrow at your answer, or below its boxes, says where "
    + "to go next. Where there are boxes, tick one, unless the question says to tick all that apply."

const instructions_if_blank =
  "If you leave a question blank, read on, unless an arrow below it is meant for you."

pub fn text_of(form: Form) -> Text {
  var blocks: List<Text> = [underlined(form.survey.title, "="), paragraph("", opening(form))]
  var at: Size = 0
  for item in form.survey.items {
    match item {
      :heading(title) => blocks.push(underlined(title, "-"))
      :question(question) => {
        if form.skips[at].check_exit is some(exit) { blocks.push(check_back(form, at, exit)) }
        blocks.push(numbered(form, at, question))
        at += 1
      }
    }
  }

  blocks.push("This is the end. Thank you.")
  blocks.join("\n\n") + "\n"
}

fn opening(form: Form) -> Text {
  has_tick_all = form.questions.any(question => question.is_tick_all())
  usual = if has_tick_all { instructions_with_tick_all } else { instructions }
  if has_go_to_for_a_blank(form) { "{usual} {instructions_if_blank}" } else { usual }
}

// The go-to below an optional written answer counts, since it's also for those who write nothing.
fn has_go_to_for_a_blank(form: Form) -> Bool {
  any at, question in form.questions {
    question.is_optional() and form.go_to(at, exit_after(question, ticked: [])) is not none
  }
}

fn numbered(form: Form, at: Size, question: Question) -> Text {
  asking = paragraph("{at + 1}. ".pad_start(margin.size), question.wording)
  var lines: List<Text> = [asking]
  for note in notes_of(question) { lines.push("{margin}{note}") }
  if question.choices.is_empty() {
    lines.push("\n{margin}{"_".repeat(page_width - margin.size)}")
  }

  labels = question.choices.map(choice => printed(choice))
  widest = labels.map(label => unicode.display_width(label)).max() else 0
  for position, label in labels {
    lines.push(tick_box(form, label, widest, form.go_to(at, :beside(position))))
  }

  if form.go_to(at, :below) is some(target) {
    if question.is_tick_all() {
      lines.push(paragraph(margin, who_leaves_below(question)))
    } else if question.is_optional() {
      lines.push("{margin}Whether or not you answered:")
    }

    lines.push("{margin}{arrow(form, target)}")
  }

  if form.go_to(at, :blank) is some(target) {
    lines.push("{margin}If you left this question blank:")
    lines.push("{margin}{arrow(form, target)}")
  }

  lines.join("\n")
}

// Without these words, the go-to could be taken for the last box's.
fn who_leaves_below(question: Question) -> Text {
  alone = question.choices.filter(choice => choice.stands_alone).map(choice => quoted(choice))
  if alone.is_empty() { return "Whichever boxes you ticked:" }
  "If you ticked any of the other boxes (not {alone.join(" or ")}):"
}

fn check_back(form: Form, at: Size, exit: Target) -> Text {
  var lines: List<Text> = ["CHECK {form.check_letter(at)}. Look back at your answers."]
  for line in check_lines(form, at) { lines.push(paragraph("{margin}{line.bullet}", line.words)) }
  lines.push(tick_box(form, "Yes", "Yes".size, :question(at)))
  lines.push(tick_box(form, "No", "Yes".size, exit))
  lines.join("\n")
}

// A question's arrows line up after its widest label, where there's room. An arrow never has a line
// to itself, since it would then read as a go-to below the boxes.
fn tick_box(form: Form, label: Str, widest: Int, go_to: Target?) -> Text {
  target = go_to else return paragraph(box, label)
  ending = "  {arrow(form, target)}"
  lined_up = "{box}{unicode.pad_end(label, widest)}{ending}"
  if unicode.display_width(lined_up) <= page_width { return lined_up }
  paragraph_ending_by(page_width - unicode.display_width(ending), box, label) + ending
}

fn arrow(form: Form, target: Target) -> Text { "→ Go to {form.name_of(target)}" }

fn underlined(title: Str, stroke: Str) -> Text {
  "{paragraph("", title)}\n{stroke.repeat(min(unicode.display_width(title), page_width))}"
}
