// A respondent who has nothing but the words in front of her. This calls none of the program's
// functions, so that it can't share their mistakes.
import unicode
import ./model { Answer }

// A numbered question or a check-back, named as a go-to would name it. `go_tos` is by box, or has
// a written answer's at 0.
pub data Step {
  name: Text,
  words: Text = "",
  boxes: List<Text> = [],
  go_tos: Map<Size, Text> = Map(),
}

// She knows a label when it's quoted, even if it has been wrapped or its own quotes have changed.
pub fn as_seen(label: Str) -> Text {
  plain = label.replace("\u{200b}", "").replace("“", "‘").replace("”", "’")
  unicode.nfc(unicode.words(plain).join(" "))
}

fn is_underlined(block: Str) -> Bool {
  block.lines().last() is some(line) and line.chars.all(char => char is '-' | '=')
}

pub fn read_paper(text: Str) -> List<Step> {
  var steps = List<Step>()
  blocks = text.split_text("\n\n").filter(block => not is_underlined(block))
  for line in blocks.flat_map(block => block.lines()) {
    if not line.starts_with("     ") {
      if name_in_margin(line) is some(name) { steps.push(Step { name }) }
      continue
    }

    edit step = steps[steps.size - 1]
    (said, go_to) = line.cut_text("→ Go to ")
    if said.strip_prefix("     [ ] ") is some(label) {
      step.boxes.push(label)
    } else if step.boxes.is_empty() {
      // The "2." of "question 2." mustn't begin a line, where it would look like that question.
      expect not (step.name.starts_with("check") and said.ends_with(" question"))
      step.words.add(" {said.trim()}")
    } else {
      step.boxes[step.boxes.size - 1].add(said)
    }

    if go_to is some(name) { step.go_tos[max(step.boxes.size - 1, 0)] = name }
  }

  steps
}

fn name_in_margin(line: Str) -> Text? {
  (first, _) = line.trim().cut('.')
  if first.to_int() is some(number) { return "question {number}" }
  if first.strip_prefix("CHECK ") is some(letter) { return "check {letter}" }
  if first == "This is the end" { "the end" } else { none }
}

// Returns the words with <0>, <1> and so on in place of the labels that they quote, and the labels.
pub fn without_labels(words: Str) -> (Text, List<Text>) {
  parts = words.split_text("“").list()
  var outside: Text = parts[0], labels = List<Text>()
  for part in parts[1..] {
    (label, some(rest)) = part.cut_text("”") else panic("a quote isn't closed: {words}")
    outside.add("<{labels.size}>{rest}")
    labels.push(as_seen(label))
  }

  (outside, labels)
}

// Answers a check-back from the labels that have been ticked so far, by question number.
fn looks_back(words: Str, ticked: Map<Int, List<Text>>) -> Bool {
  (outside, labels) = without_labels(words)
  outside.split_text("- You ticked").any(group => {
    group.split_text(", and ").all(condition => {
      (named, some(rest)) = condition.cut_text(" at question ") else return false
      number =
        rest.trim().trim_suffix("?").trim_suffix(".").to_int() else panic("no number: {rest}")
      hers = ticked.get(number) else return false
      any at, label in labels { named.contains("<{at}>") and hers.has(label) }
    })
  })
}

// Fills in the form, and expects to be led forward, to just the questions in `answers`. Returns the
// names of the questions and check-backs on the way.
pub fn fill_in(steps: [Step], answers: [Answer]) -> List<Text> {
  var at: Size = 0, done: Size = 0, ticked = Map<Int, List<Text>>(), path = List<Text>()
  while steps[at].name != "the end" {
    step = steps[at]
    path.push(step.name)
    var choice: Size = 0
    if step.name.starts_with("check") {
      reply = if looks_back(step.words, ticked) { "Yes" } else { "No" }
      choice = step.boxes.find_where(label => label.trim() == reply)
        else panic("a check-back has both boxes")
    } else {
      expect done < answers.size and step.name == "question {answers[done].question + 1}"
      choice = answers[done].ticked.first() else 0
      ticked[answers[done].question + 1] = answers[done].ticked.map(box => as_seen(step.boxes[box]))
      done += 1
    }

    name = step.go_tos.get(choice) else steps[at + 1].name
    next = steps.find_where(other => other.name == name) else panic("the form has no {name}")
    expect next > at and steps.count(other => other.name == name) == 1
    at = next
  }

  expect done == answers.size
  path
}
