import random
import ./form { Form }
import ./paper { text_of }
import ./printing { typed_everywhere }
import ./samples { travel }
import ./wording { Wording, wording_of }

test "these are typed skips" {
  expect has_typed_skip(
    each(
      "If no, go to question twelve",
      "SKIP TO Q12",
      "No (skip to q 7)",
      "Go to questions 5 and 6",
      "No -> Go to the end",
      "No → Go to question 1",
      "No →go\u{a0}to the end",
      "No: go to question3",
      "Skip to Q4b",
      "go to go to question",
      "いいえの方はgo to Q４へ",
    )
  )
}

test "nothing else is" {
  expect not has_typed_skip(
    each(
      "Do you go to work by bus?",
      "Do you go to Quebec often?",
      "Did you go to questionnaire training?",
      "Was the cargo to Q4 depots late?",
      "Thinking of question 3, why?",
      "Did you go to Q&A sessions?",
      "Did you go to Québec?",
      "Will you go togo to question them?",
      "Is it up to Diégo to question them?",
      "No -> skip to the end",
      "Jump to question 3",
      "Go to 3",
      "Go to work?",
      "Home → work",
      "Work → Gotō",
      "Gotō → Goto",
      "go to Q",
    )
  )
}

const invisibles = [
  "\u{ad}",
  "\u{61c}",
  "\u{200b}",
  "\u{200e}",
  "\u{202a}",
  "\u{2060}",
  "\u{2066}",
  "\u{feff}",
]

// Changes the capitals and the spacing, and scatters invisible characters.
fn disguised(text: Str, seed: u64) -> Text {
  var rng = random.new(seed), changed = ""
  for char in text.chars {
    if rng.below(6) == 0 { changed.add(invisibles[rng.below(invisibles.size)]) }

    if char == ' ' {
      changed.add([" ", "   ", "\u{a0}", "\u{3000}", " \u{200b} "][rng.below(5)])
    } else {
      changed.push_char(if rng.below(2) == 0 { unicode.upper_char(char) } else { char })
    }
  }

  changed
}

// Each list has the parts that make a skip, and then the near misses.
const openings: List<List<Text>> = [["", "if no, ", "(", "no—"], ["car", "é", "if no"]]
const verbs: List<List<Text>> = [["go to ", "skip to "], ["go ", "to ", "skips to ", "go, to "]]

const places: List<List<Text>> = [
  ["question", "question 3", "questions 5 and 6", "question)", "q12", "q 7."],
  ["questioning", "questionsé", "quest 3", "q", "q twelve", "q.7", "qq7", "the question", "7"],
]

test "a skip needs each of its parts, and capitals, spacing and invisible characters don't count" (
  seed: u64,
) {
  var rng = random.new(seed)
  for near_miss in 0..=3 {
    var typed = ""
    for at, parts in [openings, verbs, places] {
      options = parts[if at == near_miss { 1 } else { 0 }]
      typed.add(options[rng.below(options.size)])
    }

    pasted = disguised(typed, seed)
    expect has_typed_skip(pasted) == (near_miss == 3)
    expect wording_of(pasted) is some(tidied) and has_typed_skip(tidied) == (near_miss == 3)
  }
}

test "the only go-tos on a saved form are those that were worked out, wherever one is typed" {
  arrow = each("→", "->", "-->", "—>", "=>", ">>", "⇒", "➔", "➡\u{fe0f}", "⟶", "►", "⮕", "🡆")
  go_to = "{each("Go to", "GO TO", "go\u{a0}to")} {each("question 9", "the end")}"
  typed = "No {arrow}{each("", " ", "\u{a0}")}{go_to}"
  expect text_of(Form(typed_everywhere(travel(), typed))) == text_of(Form(travel()))
}

test "words that only resemble a go-to are printed, wherever they're typed" {
  typed: Wording =
    each("Home -> work", "Go to work", "Menu > Go to page", "Ill -> go tomorrow", "⬜ Go to bed")

  // The title, three headings, two written questions, and one label of each of the other three.
  expect text_of(Form(typed_everywhere(travel(), typed))).count(typed) == 9
}
