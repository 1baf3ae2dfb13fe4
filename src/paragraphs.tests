import ./form { Form }
import ./paper { text_of }
import ./printing { typed_everywhere, without_spaces }
import ./respondent { path_of, read_paper }
import ./samples { ask, commute, only_if, services, survey_of, tick_all, yes_or_no }
import ./wording { Wording, wording_of }

test "long wording wraps, and a go-to stays in one piece" {
  long = "très long ".repeat(9).trim()
  text =
    text_of(Form(survey_of([ask(1, long, ["Yes", long]), ask(2, "Why?", [], only_if(1, [1]))])))
  expect text.lines().all(line => unicode.display_width(line) <= page_width)
  expect text.contains("\n         long très long très long  → Go to the end\n")
}

fn lines_with_arrows(text: Str) -> List<Text> {
  text.lines().filter(line => line.contains("→")).map(line => "{line}")
}

test "the last box's arrow is beside its words, so that nobody takes it for everyone's" {
  (second, last) = each(
    ("Pool", "I don't use any of these services"),
    ("Advice on housing, benefits, debt or immigration", "None of these"),
  )
  text = text_of(Form(services(second, last)))
  [line] = lines_with_arrows(text) else panic("it has one go-to")
  expect line.ends_with("(tick this by itself)  → Go to question 3")
  expect path_of(text, [(1, [0]), (2, []), (3, [])]) == "1, 2, 3"
  expect path_of(text, [(1, [2]), (3, [])]) == "1, 3"
}

fn paid_work(no: Str) -> Text {
  text_of(Form(survey_of([
    ask(1, "Are you in paid work?", ["Yes, whether full time, part time or self-employed", no]),
    ask(2, "Where?", [], only_if(1, [1])),
    ask(3, "Any comments?"),
  ])))
}

test "a short label keeps its arrow when another is long, and a long one has it at its end" {
  expect lines_with_arrows(paid_work("No")) == ["     [ ] No  → Go to question 3"]
  expect paid_work(
    "No, I am retired, a student, looking after the home or family, or out of work for some other reason"
  )
    .contains("""
           [ ] No, I am retired, a student, looking after the home or family, or
               out of work for some other reason  → Go to question 3
      """)
}

test "wording in a language that has no spaces wraps too" {
  long =
    "過去一年間に、あなたまたはご家族が通勤や通学のために公共交通機関を利用したことはありますか。"
  text = text_of(Form(survey_of([ask(1, long)])))
  expect text.lines().all(line => unicode.display_width(line) <= page_width)
}

const scraps: List<Text> = [
  "word",
  " ",
  "\u{a0}",
  "question ",
  " [ ]",
  "公共交通機関を、",
  "การเดินทาง",
  "https://example.org/a-long-path",
  "e\u{301}",
  "👩‍👩‍👧",
]

fn scrap_wording(runs: [(u8, u8)]) -> Wording {
  pieces =
    runs.first_items(8).map(((scrap, count)) => scraps[scrap % scraps.size].repeat(count % 24))
  wording_of("Q{pieces.join("")}") else panic("it isn't blank")
}

test "any wording fits the page, and none of it is lost" (runs: List<(u8, u8)>) {
  typed = scrap_wording(runs)
  text = text_of(Form(typed_everywhere(commute(), typed)))
  expect text.lines().all(line => unicode.display_width(line) <= page_width)

  // That's the title, a heading, a written question and a label of each of the other three.
  expect without_spaces(text).count(without_spaces(typed)) >= 6
  expect read_paper(text).map(step => step.boxes.size) == [2, 2, 2, 2, 0, 0]
}

// Gives the first two boxes these labels and an arrow each, and expects each arrow to be on the
// line where its label ends, with a whole word if that's of any ordinary length.
fn expect_arrows_beside(first: Str, second: Str, stand_alone: Bool) {
  labels = [first, second, "Other"]
  text = text_of(Form(survey_of([
    if stand_alone { tick_all(1, "Which?", labels, [1, 2]) } else { ask(1, "Which?", labels) },
    ask(2, "What else?", [], only_if(1, [3])),
    ask(3, "Why?", [], only_if(1, [1])),
  ])))
  expect text.lines().all(line => unicode.display_width(line) <= page_width)
  step = read_paper(text)[0]
  expect step.boxes.size == 3 and step.go_tos.get(0) == "question 3"
  expect step.go_tos.get(1) == "the end"
  for box, line in lines_with_arrows(text)[..2] {
    label = appearance_of(labels[box] + if stand_alone { " (tick this by itself)" } else { "" })
    expect without_spaces(appearance_of(step.boxes[box])) == without_spaces(label)
    beside = appearance_of(line.trim_prefix("     [ ]").cut_text("→").0)
    expect not beside.is_empty() and without_spaces(label).ends_with(without_spaces(beside))
    last_word = label.cut_last(' ').1 else label
    if last_word.size <= 20 { expect beside.ends_with(last_word) }
  }
}

test "every arrow shares a line with the last words of its label, whatever its length" {
  label = "A {each("word ", "x", "電", "question ").repeat(each(0..150))}end".trim()
  ending = each("", " \u{200b}", "\u{a0}".repeat(70))
  expect_arrows_beside(label + ending, "No", each(false, true))
}

test "every arrow shares a line with the last words of its label, whatever it says" (
  first: List<(u8, u8)>,
  second: List<(u8, u8)>,
  stand_alone: Bool,
) {
  expect_arrows_beside(scrap_wording(first), "B{scrap_wording(second)}", stand_alone)
}

test "a box in the wording never begins a line, where it would look like a choice" {
  wording = "{"x".repeat(each(60..75))} [ ] here"
  expect read_paper(text_of(Form(survey_of([yes_or_no(1, wording)]))))[0].boxes == ["Yes", "No"]
}
