// A respondent who has nothing but the words in front of her. This calls none of the program's
// functions, so that it can't share their mistakes.
import unicode
import ./model { Answer }

// A numbered question or a check-back, named as a go-to would name it. `go_tos` is by box, and one
// that's below them all comes next. `words_below` say who that one is for. One that says it's for
// those who left the question blank is kept apart.
pub data Step {
  name: Text,
  words: Text = "",
  boxes: List<Text> = [],
  words_below: Text = "",
  go_tos: Map<Size, Text> = Map(),
  go_to_if_blank: Text? = none,
}

const by_itself = " (tick this by itself)"
const if_blank = "     If you left this question blank:"
const may_be_blank = " You may leave this blank."

pub fn Step.is_optional(self) -> Bool { @words.ends_with(may_be_blank) }

pub fn Step.is_tick_all(self) -> Bool {
  @words.trim_suffix(may_be_blank).ends_with("Tick all that apply.")
}

pub fn Step.stands_alone(self, box: Size) -> Bool { as_seen(@boxes[box]).ends_with(by_itself) }

pub fn Step.label(self, box: Size) -> Text { as_seen(@boxes[box]).trim_suffix(by_itself) }

// Expects the words to allow these ticks, and to send her one way at most.
fn Step.go_to_for(self, boxes: [Size]) -> Text? {
  if boxes.is_empty() and not @boxes.is_empty() {
    expect @is_optional()
    return @go_to_if_blank
  }

  // Someone who writes nothing has no answer for an arrow to be at.
  if @boxes.is_empty() and @is_optional() and @go_tos.has(0) {
    expect @words_below.trim() == "Whether or not you answered:"
  }

  if boxes.size > 1 {
    expect @is_tick_all() and not boxes.any(box => @stands_alone(box))
  }

  var go_tos = boxes.filter_map(box => @go_tos.get(box))
  if @go_tos.get(@boxes.size) is some(below) {
    (_, excepted) = without_labels(@words_below)
    if not boxes.any(box => excepted.has(@label(box))) { go_tos.push(below) }
  }

  expect go_tos.size <= 1
  go_tos.first()
}

// She knows a label when it's quoted, even if it has been wrapped or its own quotes have changed.
fn as_seen(label: Str) -> Text {
  plain = label.replace("\u{200b}", "").replace("“", "‘").replace("”", "’")
  unicode.nfc(unicode.words(plain).join(" "))
}

fn is_underlined(block: Str) -> Bool {
  block.lines().last() is some(line) and line.chars.all(char => char is '-' | '=')
}

pub fn read_paper(text: Str) -> List<Step> {
  var steps = List<Step>(), previous = "", is_below_line = false
  blocks = text.split_text("\n\n").filter(block => not is_underlined(block))
  for line in blocks.flat_map(block => block.lines()) {
    if not line.starts_with("     ") {
      if name_in_margin(line) is some(name) { steps.push(Step { name }) }
      is_below_line = false
      continue
    }

    edit step = steps[steps.size - 1]
    (said, go_to) = line.cut_text("→ Go to ")
    var place = step.boxes.size
    if replace(edit previous, line) == if_blank {
      step.go_to_if_blank = go_to else panic("no go-to follows: {if_blank}")
      continue
    }

    if line.starts_with("     _____") { is_below_line = true }
    if line == if_blank or line.starts_with("     _____") { continue }
    if said.strip_prefix("     [ ] ") is some(label) {
      step.boxes.push(label)
    } else if step.boxes.is_empty() and not is_below_line {
      // The "2." of "question 2." mustn't begin a line, where it would look like that question.
      expect not (step.name.starts_with("check") and said.ends_with(" question"))
      step.words.add(" {said.trim()}")
    } else if line.starts_with("         ") and (go_to is none or not as_seen(said).is_empty()) {
      // An arrow with no words beside it is below the boxes, however far it's indented.
      place -= 1
      step.boxes[place].add(said)
    } else {
      step.words_below.add(" {said.trim()}")
    }

    if go_to is some(name) {
      // One that's below boxes has to say who it's for.
      expect place < step.boxes.size or step.boxes.is_empty() or not step.words_below.is_blank()
      step.go_tos[place] = name
    }
  }

  steps
}

fn name_in_margin(line: Str) -> Text? {
  (first, _) = line.trim().cut('.')
  if first.to_int() is some(number) { return "question {number}" }
  if first.strip_prefix("CHECK ") is some(letter) { return "check {letter}" }
  if first == "This is the end" { "the end" } else { none }
}

// Returns the words with <0>, <1> and so on in place of the labels that they quote, and the labels.
pub fn without_labels(words: Str) -> (Text, List<Text>) {
  parts = words.split_text("“").list()
  var outside: Text = parts[0], labels = List<Text>()
  for part in parts[1..] {
    (label, some(rest)) = part.cut_text("”") else panic("a quote isn't closed: {words}")
    outside.add("<{labels.size}>{rest}")
    labels.push(as_seen(label))
  }

  (outside, labels)
}

// Beside a box that's ruled out, a condition with no verb of its own could be read as one more
// thing that she mustn't have ticked. One that has been closed with a semicolon before then
// couldn't.
pub fn expect_one_meaning(words: Str) {
  for sentence in without_labels(words).0.split('.') {
    (before, some(after)) = sentence.cut_text("> there") else continue
    leads = "{before.cut_last(';').1 else before}{after}".split_text(" at question ").list()
    expect leads[1..leads.size - 1].all(lead => lead.contains(" ticked "))
  }
}

// Answers a check-back from the labels that have been ticked so far, by question number.
fn looks_back(words: Str, ticked: Map<Int, List<Text>>) -> Bool {
  expect_one_meaning(words)
  (outside, labels) = without_labels(words)
  parts = outside.split_text("- ").list()
  (asking, items) = (parts[0], parts[1..])
  match asking.trim() {
    "Is at least one of these true?" => items.any(item => is_true(item, labels, ticked))
    "Are all of these true?" => items.all(item => is_true(item, labels, ticked))
    else => {
      expect items.is_empty()
      is_true(asking, labels, ticked)
    }
  }
}

fn is_true(statement: Str, labels: [Text], ticked: Map<Int, List<Text>>) -> Bool {
  conditions = if statement.strip_prefix("All of these are true: * ") is some(list) {
    list.split_text("* ").list()
  } else {
    statement.split_text(", and ").list()
  }

  conditions.all(condition => is_true_of(condition, labels, ticked))
}

// She takes the words literally. So if they only said what she mustn't have ticked, they would be
// true of someone who skipped the question.
fn is_true_of(condition: Str, labels: [Text], ticked: Map<Int, List<Text>>) -> Bool {
  (wanted, some(rest)) = condition.cut_text(" at question ") else panic("no question: {condition}")
  (digits, after) = rest.trim().trim_suffix("?").trim_suffix(".").cut(' ')
  hers = ticked.get(digits.to_int() else panic("no number: {rest}")) else []
  if after is some(unwanted) {
    expect ["but not <", "but none of <", "without ticking <"].any(
      lead => unwanted.starts_with(lead)
    )
    if quoted_in(unwanted, labels).any(label => hers.has(label)) { return false }
  }

  if wanted.ends_with("at least one box") { return not hers.is_empty() }
  named = quoted_in(wanted, labels)
  if wanted.contains("all of <") { return named.all(label => hers.has(label)) }

  // With several ticks, a bare "or" could mean just one of them.
  if hers.size > 1 and named.size > 1 { expect wanted.contains("any of <") }
  named.any(label => hers.has(label))
}

fn quoted_in(words: Str, labels: [Text]) -> List<Text> {
  var quoted = List<Text>()
  for at, label in labels {
    if words.contains("<{at}>") { quoted.push(label) }
  }

  quoted
}

// Returns the path of someone who gives these answers in turn, as in "1, A, 3".
pub fn path_of(text: Str, answers: [(Int, List<Size>)]) -> Text {
  given = answers.map(((number, ticked)) => Answer { question: number - 1, ticked })
  fill_in(read_paper(text), given).map(name => name.cut(' ').1 else name).join(", ")
}

// Fills in the form, and expects to be led forward, to just the questions in `answers`. Returns the
// names of the questions and check-backs on the way.
pub fn fill_in(steps: [Step], answers: [Answer]) -> List<Text> {
  var at: Size = 0, done: Size = 0, ticked = Map<Int, List<Text>>(), path = List<Text>()
  while steps[at].name != "the end" {
    step = steps[at]
    path.push(step.name)
    var boxes = List<Size>()
    if step.name.starts_with("check") {
      reply = if looks_back(step.words, ticked) { "Yes" } else { "No" }
      boxes = [
        step.boxes.find_where(label => label.trim() == reply)
          else panic("a check-back has both boxes"),
      ]
    } else {
      expect done < answers.size and step.name == "question {answers[done].question + 1}"
      boxes = answers[done].ticked
      ticked[answers[done].question + 1] = boxes.map(box => step.label(box))
      done += 1
    }

    name = step.go_to_for(boxes) else steps[at + 1].name
    next = steps.find_where(other => other.name == name) else panic("the form has no {name}")
    expect next > at and steps.count(other => other.name == name) == 1
    at = next
  }

  expect done == answers.size
  path
}
